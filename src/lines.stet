// The syntax of one line of a register, such as |C170|1|RICE|9,90|. Lines stay as bytes, since
// registers are usually in Latin-1 and have to be copied exactly.

// A record code: four digits or capital letters.
pub type Code = distinct [u8; 4]

// A block is named by the first character of its records' codes.
pub type Block = u8

pub const header_code = Code(['0', '0', '0', '0'])

// What a person wouldn't see at the ends of a field.
pub const padding = ascii_set(" \t")

pub fn Code.read(text: [u8]) -> Code? {
  [a, b, c, d] = text else return none
  if not text.all(byte => byte is '0'..='9' | 'A'..='Z') { return none }
  Code([a, b, c, d])
}

pub Code is Shown {
  fn text(self) -> Text { @value.utf8_lossy() }
}

pub fn Code.block(self) -> Block { @value[0] }

pub fn opener_of(block: Block) -> Code { Code([block, '0', '0', '1']) }

pub fn closer_of(block: Block) -> Code { Code([block, '9', '9', '0']) }

pub spec fn Code.is_header_or_opener_by_rule(self) -> Bool {
  @value is ['0', '0', '0', '0'] | [_, '0', '0', '1']
}

// These are the only records that are under no other.
pub fn Code.is_header_or_opener(self) -> Bool {
  claim result == @is_header_or_opener_by_rule()

  self == header_code or self == opener_of(@block())
}

pub spec fn has_code(line: [u8], code: Code) -> Bool {
  line.size >= 6
    and line[0] == '|'
    and line[5] == '|'
    and code == Code([line[1], line[2], line[3], line[4]])
}

// A record starts with a code between pipes, and ends with a pipe.
pub spec fn is_record(line: [u8]) -> Bool {
  line is ['|', _, _, _, _, '|', ..]
    and line[line.size - 1] == '|'
    and every byte in line[1..5] { byte is '0'..='9' | 'A'..='Z' }
}

// Whether a line is a record, or has one joined on to its end.
pub spec fn holds_record(line: [u8]) -> Bool {
  any at in 0..line.size { is_record(line[at..]) }
}

pub fn code_of(line: [u8]) -> Code? {
  claim (result is not none) == is_record(line)
  claim if result is some(code) { has_code(line, code) }

  if line.size < 6 or line[0] != '|' or line[5] != '|' or not line.ends_with("|") { return none }
  Code.read(line[1..5])
}

// Begins a line. Each field is then added with a pipe after it.
pub fn start(code: Code) -> List<u8> { concat(["|", code.value, "|"]) }

// A line whose only field is a number, as an opener or a closer is.
pub fn with_number(code: Code, number: Int) -> List<u8> {
  claim is_numbered(result, code, number)

  concat([start(code), "{number}|"])
}

pub spec fn is_numbered(line: [u8], code: Code, number: Int) -> Bool {
  has_code(line, code) and line[6..] == signed_decimal(number) + ['|']
}

// The code doesn't count as a field.
pub fn field_count(line: [u8]) -> Int { line.count(byte => byte == '|') - 2 }

// Field 0 is the first one after the code.
pub spec fn field_of(line: [u8], index: Int) -> [u8] { line.parts('|').get(index + 2) else [] }

// The line has to have that field.
pub fn field(line: [u8], index: Size) -> [u8] {
  claim result == field_of(line, index)

  line.split('|').get(index + 2) else panic("a line's fields are counted when it's read")
}

pub fn is_digits(text: [u8]) -> Bool { not text.is_empty() and text.all(byte => byte.is_digit()) }

// Returns the bytes that a register may have for this text: its UTF-8, and any Latin-1.
pub fn spellings(text: Str) -> List<List<u8>> {
  var found: List<List<u8>> = [copy text.bytes], latin1 = List<u8>()
  for char in text.chars { latin1.push(u8.of(Int(char)) else return found) }
  found.push_unique(latin1)
  found
}

// Returns a field's text for a message, reading it as Latin-1 unless it's UTF-8.
pub fn quoted(bytes: [u8]) -> Text {
  if bytes.utf8() is some(text) { return "\"{text}\"" }
  var text = "\""
  for byte in bytes { text.push_char(Char(byte)) }
  text + "\""
}
