import ./helpers { extracted }

const shared_catalog = """
  record 0150 has CODE
    defines CODE
  record 0190 has CODE
    defines CODE
  record 0200 has CODE UNIT
    defines CODE
    refers UNIT to 0190
  record 0210 under 0200 has INGREDIENT
    refers INGREDIENT to 0200
  record C100 has STORE SUPPLIER
    store STORE
    refers SUPPLIER to 0150
  record C170 under C100 has PRODUCT
    refers PRODUCT to 0200
  """

fn store_1(records: Str) -> Text { extracted(shared_catalog, records, "1") }

test "definitions are kept if they're needed directly, or by what's in or under a needed one" {
  units = "0190|KG 0190|UN 0190|L"
  products = "0200|flour|KG 0200|bread|UN 0210|flour 0200|soup|L 0210|bread"
  expect store_1("0150|a 0150|b {units} {products} C100|1|b C170|bread C100|2|a C170|soup")
    == "0150|b 0190|KG 0190|UN 0200|flour|KG 0200|bread|UN 0210|flour C100|1|b C170|bread"
}

test "definitions that need each other are kept or dropped together" {
  cycle = "0200|a| 0210|b 0200|b| 0210|a 0210|b"
  expect store_1("{cycle} C100|1| C170|b") == "{cycle} C100|1| C170|b"
  expect store_1("{cycle} C100|1|") == "C100|1|"
}

test "records at any depth under a definition are kept or dropped with it, and so are their needs" {
  layout = shared_catalog + """

    record 0211 under 0210 has UNIT
      refers UNIT to 0190
    record 0212 under 0211 has SUPPLIER
      refers SUPPLIER to 0150
    """

  cake = "0200|cake| 0210| 0211|KG 0212|a"
  soup = "0200|soup| 0210| 0211|L 0212|b"
  catalog = "0150|a 0150|b 0190|KG 0190|L {cake} {soup}"
  expect extracted(layout, "{catalog} C100|1| C170|cake", "1")
    == "0150|a 0190|KG {cake} C100|1| C170|cake"
  expect extracted(layout, "{catalog} C100|1|", "1") == "C100|1|"
}

test "the same key in another kind of definition isn't needed" {
  expect store_1("0150|7 0190|7 0200|7| C100|1|7") == "0150|7 C100|1|7"
}

test "a definition that's needed has to be there, once" {
  expect store_1("C100|1| C170|x") == `|C170|x|: C170 needs the 0200 "x", which isn't defined`
  expect store_1("0200|x|KG C100|1| C170|x")
    == `|0200|x|KG|: 0200 needs the 0190 "KG", which isn't defined`
  expect store_1("0150|a 0150|a C100|1|a")
    == `|C100|1|a|: C100 needs the 0150 "a", which is defined on both line 3 and line 4`
}

test "mistakes in definitions that the extract doesn't need don't matter" {
  expect store_1("0150|a 0150|a 0150| 0200|x|KG C100|1| C100|2|gone") == "C100|1|"
}

const own_catalogs = """
  record 0140 has STORE
    store STORE
  record 0200 under 0140 has CODE ACCOUNT
    defines CODE
    refers ACCOUNT to 0500
  record 0500 has CODE
    defines CODE
  record C100 has STORE PRODUCT
    store STORE
    refers PRODUCT to 0200
  """

test "a store's own definitions serve only that store" {
  catalogs = "0140|1 0200|x|a 0140|2 0200|x|b 0200|y| 0500|a 0500|b"
  expect extracted(own_catalogs, "{catalogs} C100|2|x", "1 2")
    == "0140|1 0140|2 0200|x|b 0500|b C100|2|x"
  expect extracted(own_catalogs, "{catalogs} C100|1|y", "1 2")
    == `|C100|1|y|: C100 needs the 0200 "y", which isn't defined for this store`
}

test "a store's own definitions may be at any depth under its record" {
  layout = """
    record 0140 has STORE
      store STORE
    record 0145 under 0140 has AISLE
    record 0200 under 0145 has CODE
      defines CODE
    record C100 has STORE PRODUCT
      store STORE
      refers PRODUCT to 0200
    """

  expect extracted(layout, "0140|1 0145|a 0200|x 0140|2 0145|b 0200|x C100|2|x", "1 2")
    == "0140|1 0145|a 0140|2 0145|b 0200|x C100|2|x"
}

test "an omitted record needs no definitions, even one that's missing" {
  layout = "{shared_catalog}\nrecord H010 has PRODUCT\nrefers PRODUCT to 0200"
  records = "0190|KG 0200|flour|KG 0200|bread| C100|1| C170|bread H010|flour H010|salt"
  expect extracted(layout, records, "1", omit: "H010") == "0200|bread| C100|1| C170|bread"
}

test "a definition is kept without what's omitted under it, or what only that needed" {
  records = "0200|flour| 0200|bread| 0210|flour C100|1| C170|bread"
  expect extracted(shared_catalog, records, "1", omit: "0210") == "0200|bread| C100|1| C170|bread"
}

test "a definition can be omitted only if the extract doesn't need it, even indirectly" {
  records = "0150|a 0190|KG 0200|flour|KG 0200|bread| 0210|flour C100|1| C170|bread C100|2|a"
  expect extracted(shared_catalog, records, "1", omit: "0150") == store_1(records)
  expect extracted(shared_catalog, records, "1", omit: "0200")
    == `can't omit 0200: the C170 on line 11 needs the 0200 "bread"`
  expect extracted(shared_catalog, records, "1", omit: "0190")
    == `can't omit 0190: the 0200 on line 5 needs the 0190 "KG"`
  expect extracted(shared_catalog, records, "1", omit: "0190 0210")
    == "0200|bread| C100|1| C170|bread"
}

test "a record can't be omitted if a needed definition is under it" {
  layout = """
    record 0100 has
    record 0200 under 0100 has CODE
      defines CODE
    record C100 has STORE PRODUCT
      store STORE
      refers PRODUCT to 0200
    """

  records = "0100 0200|a C100|1|a C100|2|"
  expect extracted(layout, records, "1", omit: "0100")
    == `can't omit 0100: the C100 on line 7 needs the 0200 "a"`
  expect extracted(layout, records, "2", omit: "0100") == "C100|2|"
}
