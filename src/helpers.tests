import ./checker { BadRegister }
import ./extraction { Extraction }
import ./layout { Layout }
import ./layout_file
import ./lines
import ./omitting { CantOmit, Omitted }
import ./report { Report }
import ./selection { UnknownStore }
import ./warnings

// Tests pack records with spaces or newlines between them, without their outer pipes, and with _
// for a space in a field. This gives each a line of its own.
pub fn unpacked(records: Str) -> Text {
  packed = records.replace("\n", " ").split(' ').filter(record => not record.is_empty())
  packed.map(record => "|{record.replace("_", " ")}|\n").join("")
}

// Puts a frame around packed records. Its counts are wrong.
pub fn register_of(records: Str) -> List<Text> {
  var register: List<Text> = ["|0000|", "|0001|0|"], block: u8 = '0'
  for line in unpacked(records).lines() {
    if line[1] != block {
      register.push("|{lines.closer_of(block)}|0|")
      block = line[1]
      register.push("|{lines.opener_of(block)}|0|")
    }

    register.push(line)
  }

  register + ["|{lines.closer_of(block)}|0|", "|9001|0|", "|9990|0|", "|9999|0|"]
}

// Returns a register with the closers and the census that its other lines call for.
pub fn recounted(register: Str) -> Text {
  var body = List<Text>(), codes = List<Text>()
  for line in register.lines().filter(line => not line.starts_with("|9")) {
    if line[2..5] == "990" {
      body.push("{line[..6]}{body.count(earlier => earlier[1] == line[1]) + 1}|")
    } else {
      body.push(line)
    }

    codes.push_unique(line[1..5])
  }

  census = codes.map(code => "|9900|{code}|{body.count(line => line[1..5] == code)}|")
  "{body.join("\n")}\n|9001|0|\n{census.join("\n")}\n"
    + "|9900|9001|1|\n|9900|9900|{codes.size + 4}|\n|9900|9990|1|\n|9900|9999|1|\n"
    + "|9990|{codes.size + 7}|\n|9999|{body.size + codes.size + 7}|\n"
}

fn layout_of(text: Str) -> Layout { layout_file.parse("record 0000 has\n{text}") }

fn extraction_of(layout: Layout, register: [Text], stores: Str, omit: Str) -> Extraction {
  var omitted = Omitted()
  for code in omit.words() { omitted.add(layout, code) }
  var extraction = Extraction(layout, omitted, stores.words().map(store => copy store.bytes), true)
  for line in register { extraction.add(line) }
  extraction
}

// Extracts stores from packed records. The answer is packed too, or says why it failed.
pub fn extracted(layout: Str, records: Str, stores: Str, omit: Str = "") -> Text {
  register = register_of(records)
  extraction = extraction_of(layout_of(layout), register, stores, omit)
  kept = extraction.finish() catch e {
    return match e {
      BadRegister(bad) => "{register[bad.line_number - 1]}: {bad.message}"
      CantOmit(bad) => "can't omit {bad.name.utf8_lossy()}: {bad.reason}"
      UnknownStore(store) => "no store {lines.quoted(store.name)}"
    }
  }

  kept.records
    .filter(record => not record.code.is_header_or_opener())
    .map(record => record.text[1..record.text.size - 1].utf8_lossy())
    .join(" ")
}

// Returns the report's lines of differences, and then what's said of uncompared summaries.
pub fn reported(layout: Str, records: Str, stores: Str, omit: Str = "") -> List<Text> {
  kept = extraction_of(layout_of(layout), register_of(records), stores, omit).finish()
  whole = Report.of(kept.comparison, kept.records).lines.map(line => line.utf8_lossy())
  whole[1..whole.size - 1] + warnings.of_uncompared(kept.comparison)
}

pub fn money(cents: Int) -> Text {
  "{if cents < 0 { "-" } else { "" }}{cents.abs() / 100},{(cents.abs() % 100).zero_pad(2)}"
}

// A register may be in either encoding.
pub type Encoding = utf8 | latin1

pub fn Encoding.encode(self, text: Str) -> List<u8> {
  if self is :utf8 { copy text.bytes } else { text.char_list().map(char => u8(Int(char))) }
}

pub fn Encoding.decode(self, bytes: [u8]) -> Text {
  if self is :utf8 { bytes.utf8_lossy() } else { Text.from_latin1(bytes) }
}
