import ./layout_file

const layout_text = """
  record 0000 has NAME
  record C100 has NUMBER
  record C170 under C100 has PRODUCT
  record C400 has
  """

const register = """
  |0000|Chain|
  |0001|1|
  |0990|3|
  |C001|0|
  |C100|1|
  |C170|RICE|
  |C990|4|
  |9001|0|
  |9900|0000|1|
  |9900|0001|1|
  |9900|0990|1|
  |9900|C001|1|
  |9900|C100|1|
  |9900|C170|1|
  |9900|C990|1|
  |9900|9001|1|
  |9900|9900|11|
  |9900|9990|1|
  |9900|9999|1|
  |9990|14|
  |9999|21|
  """

// Returns the codes of the layout's records, or why the register is refused.
fn outcome(text: Str, ignores_counts: Bool = false) -> Text {
  layout = layout_file.parse(layout_text)
  var checker = Checker(ignores_counts), codes = List<Text>()
  for line in text.lines() {
    found = checker.check(layout, line) catch e { return "{e.line_number}: {e.message}" }
    if found is some(code) { codes.push("{code}") }
  }

  checker.finish() catch e { return "{e.line_number}: {e.message}" }
  codes.join(" ")
}

fn with_change(from: Str, to: Str) -> Text { outcome(register.replace(from, to)) }

const accepted = "0000 0001 C001 C100 C170"

test "only blank lines or a signature may follow the census" {
  expect outcome(register + each("", "\n\n \n", "\nSBRCAAEPDR\u{1}\n|x")) == accepted
  expect outcome(register + "\n" + register) == "22: there's more after 9999"
  expect outcome(register + "\n|C170|SBRCAAEPDR|") == "22: there's more after 9999"
}

test "a signature may hold pipes, but no record" {
  signed = register + "\nSBRCAAEPDR"
  expect outcome(signed + each("|", "||||||", "|c170|", "|C170|RICE", "\n|C17|")) == accepted
  expect outcome(signed + each("|C170|RICE|", "x|9999|21|")) == "22: there's more after 9999"
  expect outcome(signed + "\n|C400|\nx") == "23: there's more after 9999"
}

test "a register that's cut short anywhere is refused" {
  size = each(0..register.size)
  expect outcome(register[..size], ignores_counts: each(false, true)) != accepted
  expect outcome("") == "1: the register ends before its 9999"
}

test "records have to match the layout" {
  expect with_change("|C100|1|\n|C170", "\n|C170") == "5: expected a record, such as |C100|...|"
  expect with_change("|C170|RICE|", "|C171|RICE|") == "6: the layout has no record C171"
  expect with_change("RICE", "RI|CE") == "6: C170 should have 1 field, but has 2"
  expect with_change("|C170|RICE|", "|C400|\n|C170|RICE|") == "7: C170 has to be under a C100"
  expect with_change("|C100|1|\n|C170", "|C170") == "5: C170 has to be under a C100"
}

test "blocks have to be opened and closed, once each" {
  expect with_change("|0000|Chain|\n", "") == "1: expected 0000, but found 0001"
  expect with_change("|0001|1|\n|0990|3|\n", "") == "2: expected 0001, but found C001"
  expect with_change("|0990|3|", "|0000|Chain|") == "3: this is a second 0000"
  expect with_change("|0990|3|\n", "") == "3: expected 0990 before C001"
  expect with_change("|C001|0|\n", "") == "4: expected a block's opener, but found C100"
  expect with_change("|9001|0|", "|C001|0|") == "8: this is a second C001"
  expect with_change("|9990|14|\n", "") == "20: expected 9900 or 9990, but found 9999"
  expect with_change("|9999|21|", "|9900|9999|1|") == "21: expected 9999, but found 9900"
}

test "the register's own counts have to be right" {
  expect with_change("|C170|RICE|\n", "") == "6: C990 counts 4 lines, but there are 3"
  expect with_change("|9990|14|", "|9990|13|") == "20: 9990 counts 13 lines, but there are 14"
  expect with_change("|9999|21|", "|9999|20|") == "21: 9999 counts 20 lines, but there are 21"
  expect with_change("|9999|21|", "|9999|-1|") == `21: "-1" isn't a count`
  expect with_change("|9900|C170|", "|9900|C100|") == "14: the census lists C100 twice"
  expect with_change("|9900|C170|", "|9900|C1|") == `14: "C1" isn't a record code`
  expect with_change("|C170|RICE|", "|C400|")
    == "21: the census counts 0 of C400, but the register has 1"
}

test "a census that counts more lines than the register has is refused" {
  expect with_change("|9900|C170|1|", "|9900|C170|2|")
    == "21: the census counts 2 of C170, but the register has 1"
  longer = register.replace("|9900|9900|11|", "|9900|9900|12|\n|9900|C400|1|")
  expect outcome(longer.replace("|9990|14|\n|9999|21|", "|9990|15|\n|9999|22|"))
    == "22: the census counts 1 of C400, but the register has 0"
}

test "closers and the census have their own numbers of fields, even if counts are ignored" {
  ignores_counts = each(false, true)
  (line, message) = each(
    ("|C990|4|", "7: C990 should have 1 field, but has 2"),
    ("|9001|0|", "8: 9001 should have 1 field, but has 2"),
    ("|9900|C170|1|", "14: 9900 should have 2 fields, but has 3"),
  )

  expect outcome(register.replace(line, "{line}x|"), ignores_counts) == message
}

test "wrong counts can be ignored" {
  expect outcome(register.replace("|C170|RICE|\n", ""), ignores_counts: true)
    == "0000 0001 C001 C100"
}
