import ./layout { FieldAt }

const source = FieldAt { depth: 0, field: 0 }

// A row has a text, a number, two sums and some fixed text.
const sample_columns: List<Column> = [
  :group_by_text(source),
  :group_by_number(source),
  :sum(0),
  :sum(1),
  :constant("X"),
]

// Rows are given without their code or outer pipes, and with spaces between them.
fn compared(filed: Str, rebuilt: Str) -> List<Text> {
  filed_rows = filed.words().map(row => "|C190|{row}|")
  rebuilt_rows = rebuilt.words().map(row => "|C190|{row}|")
  found = differences(
    sample_columns,
    filed_rows.map(row => row.bytes),
    rebuilt_rows.map(row => row.bytes),
  )

  found.map(each => {
    was = match each.filed {
      :total(total) => amounts.format_total(total)
      :not_amount(text) => lines.quoted(text)
    }

    name = "{each.figure.group.utf8_lossy()} {each.figure.field}"
    "{name}: {was} to {amounts.format_total(each.rebuilt)}"
  })
}

test "rows agree by value, however they're ordered, split or spelled" {
  rebuilt = "a|7,00|22,00|1,54|X b|18,00|0,00|2,32|X"
  expect compared("b|18||2,320|X a|7|14|0,98|X a|07,000|8,00|0,56|X", rebuilt).is_empty()
}

test "a millionth is a difference" {
  expect compared("a|7|1|2,000001|X", "a|7,00|1,00|2,00|X") == ["a|7,00|||X| 3: 2,000001 to 2,00"]
}

test "a row that one side lacks counts as zeros" {
  expect compared("a|7|0|1|X b|7||-0|X", "c|7,00|2,00|0,00|X")
    == ["c|7,00|||X| 2: 0,00 to 2,00", "a|7,00|||X| 3: 1,00 to 0,00"]
}

test "text, fixed text, and numbers that are empty or unreadable match byte for byte" {
  (row, group) = each(
    ("07|0|1||X", "07|0,00|||X|"),
    ("7|0|1||x", "7|0,00|||x|"),
    ("7||1||X", "7||||X|"),
    ("7|0.0|1||X", "7|0.0|||X|"),
  )

  expect compared(row, "7|0,00|1,00|0,00|X")
    == ["7|0,00|||X| 2: 0,00 to 1,00", "{group} 2: 1,00 to 0,00"]
}

test "a sum that isn't an amount differs, and is shown by its group's first such text" {
  text = each("0.00", "zero", "0,0000001", "9223372036855")
  expect compared("a||1|1|X a||{text}|1|X a||later|1|X a||-1|1|X", "a||0,00|4,00|X")
    == ["a||||X| 2: \"{text}\" to 0,00"]
}

test "a filed total may be larger than any amount, even on the way" {
  large = "a||9000000000000|9000000000000|X"
  expect compared("{large} {large} a||1|-9000000000000|X", "a||0,00|9000000000000,00|X")
    == ["a||||X| 2: 18000000000001,00 to 0,00"]
}
