// Checks a register a line at a time: its frame of blocks, each record's fields and nesting, and
// the counts that it gives of itself.
import ./census
import ./layout { Layout }
import ./lines { Block, Code }

pub data BadRegister { line_number: Int, message: Text }

// A fault has the same words whether it refuses a run or is only warned of.
pub fn BadRegister.describe(self, file_name: Str) -> Text {
  "{file_name}:{@line_number}: {@message}"
}

type Stage =
  | before_header
  | after_header
  | in_block(Block)
  | between_blocks
  | in_census
  | before_file_total
  | finished
  | in_signature

// The tax authority's signing program appends binary data that starts like this.
const signature_start = "SBRCAAEPDR"

pub type Checker {
  ignores_counts: Bool,
  pub readonly line_number: Int = 0,
  stage: Stage = :before_header,
  open_records: List<Code> = [],  // From the block's opener down to the latest record.
  block_lines: Int = 0,
  counted: Map<Code, Int> = Map(),
  // What the register's own census says, or none if it's no count.
  listed: Map<Code, Int?> = Map(),
  pub readonly miscounts: List<BadRegister> = [],  // The faults that were ignored.
}

pub fn Checker.new(ignores_counts: Bool) -> Checker { Checker { ignores_counts } }

// Whether 9999 has been read.
pub spec fn Checker.has_ended(self) -> Bool { @stage is :finished | :in_signature }

pub spec fn is_closer_or_census(line: [u8]) -> Bool {
  line is ['|', '9', ..] | ['|', _, '9', '9', '0', '|', ..]
}

// Returns the line's code if it's one of the layout's kinds, and none if it only closes or counts.
pub fn Checker.check(edit self, layout: Layout, line: [u8]) -> Code? {
  claim if succeeds and result is some(code) { lines.has_code(line, code) }

  // No record is passed over, wherever it is.
  claim if succeeds and result is none {
    if (old self).has_ended() { not lines.holds_record(line) } else { is_closer_or_census(line) }
  }

  @line_number += 1
  if @stage is :finished | :in_signature {
    @check_trailer(line)
    return none
  }

  code = lines.code_of(line) else fail @error("expected a record, such as |C100|...|")
  @counted.increment(code)
  @block_lines += 1
  @stage = @stage_after(code)
  if code.block() == '9' {
    @check_census_line(code, line)
    return none
  }

  if @stage is :between_blocks {
    @check_total(code, line, @block_lines)
    @block_lines = 0
    return none
  }

  kind = layout.kinds.get(code) else fail @error("the layout has no record {code}")
  @check_field_count(code, line, kind.fields.size)
  if kind.ancestors.last() is some(parent) and @open_records.get(kind.depth() - 1) != parent {
    fail @error("{code} has to be under a {parent}")
  }

  @open_records.truncate(kind.depth())
  @open_records.push(code)
  code
}

// Call this after the last line.
pub fn Checker.finish(self) {
  if @stage is not :finished | :in_signature {
    fail BadRegister { line_number: @line_number + 1, message: "the register ends before its 9999" }
  }
}

fn Checker.error(self, message: Str) -> BadRegister {
  BadRegister { line_number: @line_number, message }
}

// Fails if a line with this code can't come next.
fn Checker.stage_after(self, code: Code) -> Stage {
  block = code.block()
  if code.is_header_or_opener() and @counted[code] > 1 { fail @error("this is a second {code}") }

  match @stage {
    :before_header if code == lines.header_code => :after_header
    :before_header => fail @error("expected 0000, but found {code}")
    :after_header if code == lines.opener_of('0') => :in_block('0')
    :after_header => fail @error("expected 0001, but found {code}")
    :in_block(open) if code == lines.closer_of(open) => :between_blocks
    :in_block(open) if block == open => :in_block(open)
    :in_block(open) => fail @error("expected {lines.closer_of(open)} before {code}")
    :between_blocks if code == census.opener_code => :in_census
    :between_blocks if code == lines.opener_of(block) => :in_block(block)
    :between_blocks => fail @error("expected a block's opener, but found {code}")
    :in_census if code == census.count_code => :in_census
    :in_census if code == census.block_total_code => :before_file_total
    :in_census => fail @error("expected 9900 or 9990, but found {code}")
    :before_file_total if code == census.file_total_code => :finished
    :before_file_total => fail @error("expected 9999, but found {code}")
    :finished | :in_signature => panic("what follows 9999 isn't read as records")
  }
}

// A signature is for the whole register, so it's skipped. Anything else might be records that would
// be missed, as when two registers have been joined. A signature needn't end with a line break, so
// a record that follows one may start anywhere in a line.
fn Checker.check_trailer(edit self, line: [u8]) {
  claim if succeeds { not lines.holds_record(line) }

  if line.starts_with(signature_start) { @stage = :in_signature }
  if @stage is :finished and not line.trim().is_empty() { fail @error("there's more after 9999") }
  for at in 0..line.size {
    if lines.code_of(line[at..]) is not none { fail @error("there's more after 9999") }
  }
}

fn Checker.check_census_line(edit self, code: Code, line: [u8]) {
  if code == census.opener_code {
    @check_field_count(code, line, 1)
  } else if code == census.count_code {
    @check_field_count(code, line, 2)
    @note_listed_count(line)
  } else if code == census.block_total_code {
    @check_total(code, line, @block_lines + 1)  // It counts the 9999 that's still to come.
  } else {
    @check_total(code, line, @line_number)
    @compare_counts()
  }
}

// If a code is listed twice, the first line is the one that's compared.
fn Checker.note_listed_count(edit self, line: [u8]) {
  name = lines.field(line, 0)
  named = Code.read(name)
  if named is none { @miscount("{lines.quoted(name)} isn't a record code") }
  count = @read_count(lines.field(line, 1))
  code = named else return
  if @listed.has(code) { @miscount("the census lists {code} twice") } else { @listed[code] = count }
}

fn Checker.compare_counts(edit self) {
  for code in Set.of(@counted.keys() + @listed.keys()) {
    listed = if @listed.get(code) is some(count) { count else continue } else { 0 }
    counted = @counted.get(code) else 0
    if listed != counted {
      @miscount("the census counts {listed} of {code}, but the register has {counted}")
    }
  }
}

fn Checker.check_total(edit self, code: Code, line: [u8], counted: Int) {
  @check_field_count(code, line, 1)
  total = @read_count(lines.field(line, 0)) else return
  if total != counted {
    @miscount("{code} counts {total} lines, but there are {counted}")
  }
}

fn Checker.read_count(edit self, text: [u8]) -> Int? {
  count = text.parse_digits(10)
  if count is none { @miscount("{lines.quoted(text)} isn't a count") }
  count
}

// Nothing else asks whether counts are ignored, so what's warned of is just what would be refused.
fn Checker.miscount(edit self, message: Str) {
  fault = @error(message)
  if not @ignores_counts { fail fault }
  @miscounts.push(fault)
}

fn Checker.check_field_count(self, code: Code, line: [u8], expected: Int) {
  found = lines.field_count(line)
  if found != expected {
    fail @error("{code} should have {expected.with_noun("field", "fields")}, but has {found}")
  }
}
