import ./layout_file

const layout_text = """
  record 0000 has
  record C010 has STORE
    store STORE
  record C100 under C010 has
  record C170 under C100 has
  record H005 has
  record H010 under H005 has
  record H011 under H010 has
  record H500 has
  """

fn omitted_by(names: [Str]) -> Text {
  layout = layout_file.parse(layout_text)
  var omitted = Omitted()
  for name in names { omitted.add(layout, name) }
  omitted.codes.keys().map(code => "{code}").join(" ")
}

test "a code is omitted with all that's under it, however often it's given" {
  expect omitted_by([]) == ""
  expect omitted_by(["H005"]) == "H005 H010 H011"
  expect omitted_by(["H010", "H500", "H010", "H011"]) == "H010 H011 H500"
}

test "a code is matched byte for byte" {
  name = each("h005", "H005 ", " H005", "H05", "H005,H500", "")
  expect omitted_by([name]) fails CantOmit { reason: "it isn't a record code", .. }
}

test "the frame, a store's records and undeclared codes can't be omitted" {
  expect omitted_by([each("H006", "H990", "9001", "9900", "9990", "9999")]) fails CantOmit {
    reason: "the layout doesn't declare it",
    ..,
  }

  expect omitted_by([each("0000", "0001", "H001", "K001")]) fails CantOmit {
    reason: "it's part of the register's frame",
    ..,
  }

  expect omitted_by(["H500", each("C010", "C100", "C170")]) fails CantOmit {
    reason: "it belongs to a store",
    ..,
  }
}
