import ./checker { BadRegister }
import ./helpers { extracted }

const sections = """
  record 0100 has ACCOUNTANT
  record C010 has STORE
    store STORE
  record C100 under C010 has NUMBER
  record C170 under C100 has PRODUCT
  record C900 has NOTE
  """

const register = "0100|Ana C010|1 C100|a C170|x C010|11 C100|b C170|y C900|n C010|2 C010|1 C100|c"

test "a store's records are kept with all that's under them, and so are the chain's" {
  expect extracted(sections, register, "1") == "0100|Ana C010|1 C100|a C170|x C900|n C010|1 C100|c"
  expect extracted(sections, register, "2 11 2") == "0100|Ana C010|11 C100|b C170|y C900|n C010|2"
}

test "each receipt may name its own store" {
  layout = "record C100 has NUMBER SHOP\nstore SHOP\nrecord C170 under C100 has PRODUCT"
  expect extracted(layout, "C100|a|1 C170|x C100|b|2 C170|y C100|c|1", "1")
    == "C100|a|1 C170|x C100|c|1"
}

test "every chosen store has to be in the register" {
  expect extracted(sections, register, "1 01") == `no store "01"`
}

test "a record that names no store is refused, since it may be a chosen store's" {
  expect extracted(sections, "C010|1 C010| C100|a", "1") fails BadRegister {
    message: "C010 has no store in STORE",
    ..,
  }
}

// A store's name is a stem, with any padding at each end.
table Stem   | text: Str {
  with_zeros | "003"
  number     | "3"
  two_words  | "0 03"
}

table End | text: Str {
  nothing | ""
  space   | " "
  tab     | "\t"
  both    | " \t "
}

data Name { start: End, stem: Stem, end: End }

fn Name.text(self) -> Text { "{@start.text}{@stem.text}{@end.text}" }

// Returns the line that's refused, if a register has a C010 for each of these stores.
fn refused_line(stores: [Text], chosen: [Text]) -> Int? {
  kind = Kind { code: lines.header_code, fields: ["STORE"], store_field: 0 }
  var selection = Selection(chosen.map(name => copy name.bytes))
  for at, store in stores {
    _ = selection.owner_of(kind, "|C010|{store}|", at + 1) catch e { return e.line_number }
  }

  none
}

test "the first store that's a chosen one but for its padding is refused, and no other" (
  stores: List<Name>,
  chosen: List<Name>,
) {
  first = stores.find_where(store => {
    not chosen.has(store) and chosen.any(name => name.stem == store.stem)
  })

  expect refused_line(stores.map(name => name.text()), chosen.map(name => name.text()))
    == first.map(at => at + 1)
}

test "only spaces and tabs are padding" {
  other = each("\r", "\u{b}", "\u{c}", "\u{a0}", "\u{0}", "0", "_")
  expect refused_line(["003{other}", "{other}003", " 003{other} "], ["003"]) is none
}

test "an omitted record goes with all that's under it, and the records around it stay" {
  layout = "{sections}\nrecord H005 has DAY\nrecord H010 under H005 has VALUE"
  records = "0100|Ana C010|1 C100|a C900|n C010|1 H005|1 H010|5 H005|2 H010|6"
  expect extracted(layout, records, "1", omit: "H005 C900") == "0100|Ana C010|1 C100|a C010|1"
  expect extracted(layout, records, "1", omit: "H010 0100")
    == "C010|1 C100|a C900|n C010|1 H005|1 H005|2"
}

test "an omitted line is still checked for its nesting and its fields" {
  layout = "{sections}\nrecord H005 has DAY\nrecord H010 under H005 has VALUE"
  expect extracted(layout, "C010|1 H010|5", "1", omit: "H005") fails BadRegister {
    message: "H010 has to be under a H005",
    ..,
  }

  expect extracted(layout, "C010|1 H005|1 H010", "1", omit: "H005") fails BadRegister {
    message: "H010 should have 1 field, but has 0",
    ..,
  }
}

test "a record can't be omitted if a chosen store's is under it" {
  layout = """
    record C010 has STORE
      store STORE
    record H005 has DAY
    record H006 under H005 has
    record H010 under H006 has STORE
      store STORE
    record H011 under H010 has VALUE
    """

  records = "C010|1 C010|2 H005|1 H006 H010|2 H011|5"
  code = each("H005", "H006")
  expect extracted(layout, records, "1 2", omit: code)
    == "can't omit {code}: the H010 of store \"2\" on line 11 is under it"
  expect extracted(layout, records, "1", omit: "H005") == "C010|1"
}
