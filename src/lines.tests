test "a line starts with a code between pipes" {
  expect code_of("|C170|1|RICE|") is some(code) and "{code}" == "C170" and code.block() == 'C'
  expect code_of("|0000|") == header_code
}

test "other lines have no code" {
  line = each("", "|", "C170|1|", "|C170", "|C170|1", "|c170|1|", "|C17|1|", "|C1700|", "|C170|1| ")
  expect code_of(line) is none
}

test "a code has a pipe on each side" {
  other = each(" ", "~")
  expect code_of("{other}C170|1|") is none and code_of("|C170{other}1|") is none
}

test "fields are counted and found, including empty ones" {
  line = "|C170|1||9,90|"
  expect field_count(line) == 3 and field_count("|C170|") == 0
  expect field(line, 0) == "1".bytes and field(line, 1).is_empty()
  expect field(line, 2) == "9,90".bytes
}

test "messages show both UTF-8 and Latin-1" {
  expect quoted("pão") == `"pão"`
  expect quoted(['p', 0xe3, 'o']) == `"pão"`
}
