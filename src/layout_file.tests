import ./helpers { Encoding }
import ./samples { layout_with }
import ./statuses { is_canceled }

const header = "record 0000 has NAME\n"

fn code(text: Str) -> Code { Code.read(text) else panic("that's a code") }

// Returns why a layout is refused. The header comes first, so `text` starts at line 2.
fn refusal(text: Str) -> Text {
  _ = parse(header + text) catch e { return "{e.line_number}: {e.message}" }
  "accepted"
}

test "records nest under their parents, or else under their block's opener" {
  layout = parse(
    header + """
      record C100 has NUMBER TOTAL  # a receipt

      # an item
      record C170 under C100 has
      """
  )

  expect layout.kinds[code("C100")].fields == ["NUMBER", "TOTAL"]
  expect layout.kinds[code("C170")].ancestors == [code("C001"), code("C100")]
  expect layout.kinds[code("0000")].depth() == 0
}

test "a layout may be saved by a Windows editor" {
  expect parse("\u{feff}record 0000 has NAME\r\n").kinds[code("0000")].fields == ["NAME"]
}

test "just the header and the openers are under no other record" {
  for _, kind in parse(header + layout_with([])).kinds {
    expect kind.code.is_header_or_opener() == kind.ancestors.is_empty()
  }
}

test "a layout needs a header, which stands alone" {
  expect parse("") fails BadLayout { message: "the layout has to declare record 0000", .. }
  expect parse("record 0000 under 0001 has") fails BadLayout { line_number: 1, .. }
  expect refusal("record 0100 under 0000 has") == "2: nothing can be under 0000"
}

test "mistakes in a record's line are refused" {
  expect refusal("record C100 A") == "2: expected `record CODE [under CODE] has FIELD...`"
  expect refusal("record c100 has") == "2: c100 isn't four digits or capital letters"
  expect refusal("record C100 has\nrecord C100 has") == "3: C100 is declared twice"
  expect refusal("record C100 has A A") == "2: two fields are named A"
  expect refusal("record C100 has VL_2") == "accepted"
  expect refusal("record C100 has A,") == "2: the field name A, may only have letters, digits and _"
  expect refusal("record C170 under C170 has")
    == "2: C170 has to be declared before what's under it"
  expect refusal("record C100 has\nrecord D170 under C100 has")
    == "3: D170 and C100 are in different blocks"
  expect refusal("record D100 has\nrecord C170 under D100 has")
    == "3: C170 and D100 are in different blocks"
}

test "the records that frame a register can't be declared" {
  name = each("C001", "C990", "9900", "9100")
  expect refusal("record {name} has") == "2: {name} is built in, and can't be declared"
}

test "mistakes in a `store` rule are refused" {
  expect parse("store A") fails BadLayout { line_number: 1, .. }
  expect refusal("store NAME") == "2: 0000 can only have `refers` rules"
  expect refusal("record C010 has A\nstore B") == "3: C010 has no field B"
  expect refusal("record C010 has A\nshop A").starts_with("3: expected `store FIELD`")
  expect refusal("record C010 has A B\nstore A\nstore B")
    == "4: a record can only have one `store` rule"
  expect refusal("record C010 has A\nstore A\nrecord C100 under C010 has A\nstore A")
    == "5: C100 is already under a store's record"
}

test "mistakes in definitions and references are refused" {
  product = "record 0200 has A\ndefines A\n"
  expect refusal("refers NAME to 0200\n{product}") == "accepted"
  expect refusal("refers NAME to 0200") == "2: 0200 isn't declared"
  expect refusal("refers NAME to 0200\nrecord 0200 has A") == "2: 0200 has no `defines` rule"
  expect refusal("{product}store A") == "4: 0200 is a definition, so it can't have a `store` rule"
  expect refusal("{product}canceled when A is 02")
    == "4: 0200 is a definition, so it can't have a `canceled` rule"
  expect refusal("{product}record 0210 under 0200 has A\n{each("defines", "store")} A")
    == "5: 0210 is under a definition, so it can only have `refers` rules"
}

test "stores and definitions don't nest, however many levels are between them" {
  (rule, message) = each(
    ("store", "6: C111 is already under a store's record"),
    ("defines", "6: C111 is under a definition, so it can only have `refers` rules"),
  )

  between_them = "record C110 under C100 has"
  expect refusal(
    "record C100 has A\n{rule} A\n{between_them}\nrecord C111 under C110 has A\n{rule} A"
  ) == message
}

test "a record of the whole chain can't refer to a store's own definition" {
  expect refusal("""
    refers NAME to 0200
    record 0140 has A
    store A
    record 0200 under 0140 has A
    defines A
    """)
    == "2: each store has its own 0200, but 0000 belongs to no store"
}

const receipts = """
  record C100 has KIND
  record C170 under C100 has RATE TAX
  record C190 under C100 has A

  """

test "a summary has a column for each field" {
  layout = parse(
    header + receipts + """
      record E110 has A B C D E
        summarizes C170 as C100.KIND number(RATE) sum(TAX) "" "0,00"
      """
  )

  expect layout.kinds[code("E110")].summary == Summary {
    source: code("C170"),
    columns: [
      :group_by_text(FieldAt { depth: 1, field: 0 }),
      :group_by_number(FieldAt { depth: 2, field: 0 }),
      :sum(1),
      :constant(""),
      :constant("0,00"),
    ],
  }
}

fn summary_refusal(rest: Str) -> Text { refusal("{receipts}summarizes {rest}") }

test "mistakes in a summary's columns are refused" {
  expect summary_refusal("C170 as RATE TAX") == "5: C190 needs one column for each of its fields"
  expect summary_refusal("C170 as") == "5: C190 needs one column for each of its fields"
  expect summary_refusal("C170 as C190.A") == "5: C170 isn't under C190"
  expect summary_refusal(`C170 as "|"`) == "5: a field can't hold a |"

  // This would count a receipt's field once for each of its items.
  expect summary_refusal("C170 as sum(C100.KIND)") == "5: C170 has no field C100.KIND"
}

test "fixed text is accepted just if it's the same in either of a register's encodings" {
  (start, end) = each(("", ""), ("", "b"), ("a", "b"), ("a", ""))
  for byte in 0..=0xff {
    char = Char(u8(byte))
    if char is ' ' | '\t' | '\n' | '\u{c}' | '\r' | '#' | '|' { continue }  // These end a field.
    text = "{start}{char}{end}"
    is_same = Encoding.utf8.encode(text) == Encoding.latin1.encode(text)
    expect summary_refusal("C170 as \"{text}\"  # Operação")
      == if is_same { "accepted" } else { "5: a summary's fixed text has to be ASCII" }
  }

  expect summary_refusal("C170 as \"{start}€{end}\"") == "5: a summary's fixed text has to be ASCII"
}

test "a summary that couldn't be rebuilt is refused" {
  expect summary_refusal(
    each("C190 as A", "0000 as NAME", "0200 as A\nrecord 0200 has A\ndefines A")
  ) == "5: a summary can't be made from a header, a definition or another summary"
  expect summary_refusal("C100 as KIND")
    == "5: C190 has to be under a record that C100 is under too"
  expect summary_refusal("C170 as RATE\nstore A")
    == "5: C190 is a summary, so its other rules can only be `refers`"
  expect summary_refusal("C170 as RATE\nrecord C191 under C190 has")
    == "5: C190 is a summary, so nothing can be under it"
  expect refusal(
    "{receipts}record E010 has A\nstore A\nrecord E110 under E010 has\nsummarizes C170 as"
  ) == "8: each store has its own E110, but C170 belongs to no store"
}

test "a `canceled` rule that would never match is refused" {
  expect refusal("record C100 has A\ncanceled when A is").starts_with("3: expected `store FIELD`")
  expect refusal("record C100 has A\ncanceled when A is {each("02, 03", `"02"`, "02|03")}")
    == "3: a status has only letters and digits, with spaces between statuses, as in `is 02 03`"
  expect summary_refusal("C170 as RATE\ncanceled when A is 02")
    == "5: C190 is a summary, so its other rules can only be `refers`"
}

// Whether this is a letter or a digit, for the characters that these tests try.
fn is_alphanumeric(char: Char) -> Bool {
  char is '0'..='9' | 'A'..='Z' | 'a'..='z' | 'ª' | 'µ' | 'º' | 'À'..='Ö' | 'Ø'..='ö' | 'ø'..='ſ'
}

// The `canceled` rule is on line 3.
fn status_refusal(statuses: Str) -> Text {
  refusal("record C100 has A\ncanceled when A is {statuses}")
}

test "a status is accepted just if it has only letters and digits" {
  (start, end) =
    each(("", ""), ("", "02"), ("02", "03"), ("02", ""), ("02 ", " 03"), ("02 03 ", ""))

  // These are Latin-1, the Latin letters that follow it, and Unicode's spaces, dashes and quotes.
  for (first, last) in [(0, 0x17f), (0x2000, 0x206f)] {
    for number in first..=last {
      char = Char.of(u32(number)) else panic("that's a character")
      if char is ' ' | '\t' | '\n' | '\u{c}' | '\r' | '#' { continue }  // These end a word.
      answer = status_refusal("{start}{char}{end}")
      expect answer.starts_with(if is_alphanumeric(char) { "accepted" } else { "3: " })
    }
  }
}

test "an accent may be typed as a character of its own, after its letter" {
  expect status_refusal("NA\u{303}O") == "accepted"
  expect status_refusal("0\u{303}2").starts_with("3: ")
}

test "`not` isn't a status, wherever it is and whatever its capitals" {
  word = "{each("n", "N")}{each("o", "O")}{each("t", "T")}"
  expect status_refusal(each("{word}", "{word} 00", "02 {word} 00", "02 {word}")).starts_with("3: ")
  expect status_refusal("{word}A k{word} {word}00 no") == "accepted"
}

test "a status cancels just if it's the layout's text, whichever the register's encoding" {
  encoding = each(Encoding.all)
  var statuses = List<Text>()
  for number in 0xa1..=0xff { statuses.push("A{Char(u8(number))}") }

  // Ā is U+0100, the first character that Latin-1 lacks.
  for value in statuses.filter(status => status.char_list().all(is_alphanumeric)) + ["AĀ"] {
    kind = parse(header + "record C100 has A\ncanceled when A is {value}").kinds[code("C100")]
    expect is_canceled(kind, "|C100|{value}|")
    for status in statuses + ["A", "A?", "A\u{0}"] {
      expect is_canceled(kind, encoding.encode("|C100|{status}|")) == (status == value)
    }
  }
}
