import ./checker { BadRegister }
import ./extraction { Extraction }
import ./layout_file
import ./lines
import ./selection { UnknownStore }

// Extracts stores from a register that's given as records with spaces or newlines between them, and
// without their outer pipes, closers or census. The answer has the same form, or says why it
// failed.
pub fn extracted(layout: Str, records: Str, stores: Str) -> Text {
  var register: List<Text> = ["|0000|", "|0001|0|"], block: u8 = '0'
  for record in records.words() {
    if record[0] != block {
      register.push("|{lines.closer_of(block)}|0|")
      block = record[0]
      register.push("|{lines.opener_of(block)}|0|")
    }

    register.push("|{record}|")
  }

  register.append(["|{lines.closer_of(block)}|0|", "|9001|0|", "|9990|0|", "|9999|0|"])

  parsed = layout_file.parse("record 0000 has\n{layout}")
  var extraction = Extraction(parsed, stores.words().map(store => copy store.bytes), true)
  for line in register { extraction.add(line) }
  kept = extraction.finish() catch e {
    return match e {
      BadRegister(bad) => "{register[bad.line_number - 1]}: {bad.message}"
      UnknownStore(store) => "no store {lines.quoted(store.name)}"
    }
  }

  kept.records
    .filter(record => parsed.kinds[record.code].depth() > 0)
    .map(record => record.text[1..record.text.size - 1].utf8_lossy())
    .join(" ")
}

// A register may be in either encoding.
pub type Encoding = utf8 | latin1

pub fn Encoding.encode(self, text: Str) -> List<u8> {
  if self is :utf8 { copy text.bytes } else { text.char_list().map(char => u8(Int(char))) }
}

pub fn Encoding.decode(self, bytes: [u8]) -> Text {
  if self is :utf8 { bytes.utf8_lossy() } else { Text.from_latin1(bytes) }
}
