import ./helpers { extracted }

const sales = """
  record C010 has STORE
    store STORE
  record C100 under C010 has KIND
  record C170 under C100 has RATE TAX

  """

const per_receipt = sales + """
  record C190 under C100 has RATE TAX
    summarizes C170 as number(RATE) sum(TAX)
  record C195 under C100 has NOTE
  """

test "old summaries give way to one row for each group, in the layout's place" {
  first = "C010|1 C100|a C170|18|0,10 C170|7|1 C170|18,0|0,20 C170|| C170|0|-2"
  expect extracted(per_receipt, "{first} C190|9|9 C195|n C100|b C100|c C170|7|5", "1")
    == "{first} C190|18,00|0,30 C190|7,00|1,00 C190||0,00 C190|0,00|-2,00 C195|n"
      + " C100|b C100|c C170|7|5 C190|7,00|5,00"
}

test "a summary that's declared before its source goes before it" {
  layout = """
    record C100 has STORE
      store STORE
    record C110 under C100 has NOTE TAX
      summarizes C170 as "all" sum(TAX)
    record C170 under C100 has TAX
    """

  expect extracted(layout, "C100|1 C170|1 C170|2 C100|1", "1")
    == "C100|1 C110|all|3,00 C170|1 C170|2 C100|1 C110|all|0,00"
}

test "a summary never comes between a record and what's under it" {
  layout = per_receipt + "\nrecord C171 under C170 has NOTE"
  kept = "C010|1 C100|a C170|7|1 C171|x C170|7|2 C171|y"
  expect extracted(layout, "{kept} C195|n", "1") == "{kept} C190|7,00|3,00 C195|n"
}

const in_another_block = sales + """
  record E010 has STORE
    store STORE
  record E110 under E010 has KIND TAX
    summarizes C170 as C100.KIND sum(TAX)
  record E900 has TAX
    summarizes C170 as sum(TAX)
  """

test "a summary in another block covers its store, or else all the chosen ones" {
  kept = "C010|1 C100|in C170||1 C010|2 C100|in C170||2 C010|1 C100|out C170||4 C100|in C170||8"
  expect extracted(in_another_block, "{kept} C010|3 C100|in C170||16 E010|2 E010|3 E010|1", "1 2")
    == "{kept} E010|2 E110|in|2,00 E010|1 E110|in|9,00 E110|out|4,00 E900|15,00"
}

test "a store's sales can't be reported twice" {
  expect extracted(in_another_block, "C010|1 C100|a C170||1 E010|1 E010|1", "1")
    == "|E010|1|: a second E010 would count the same C170 records again"
}

test "only rebuilt summaries need definitions" {
  layout = sales + """
    record 0300 has RATE
      defines RATE
    record C800 under C010 has RATE
      summarizes C170 as RATE
      refers RATE to 0300
    """

  expect extracted(layout, "0300|old 0300|new C010|1 C100|a C170|new| C800|old", "1")
    == "0300|new C010|1 C100|a C170|new| C800|new"
}

test "an amount that can't be added exactly is refused" {
  expect extracted(per_receipt, "C010|1 C100|a C170|7|1.50", "1")
    == `|C170|7|1.50|: "1.50" isn't an amount like 1234,56, or is out of range`
  expect extracted(per_receipt, "C010|1 C100|a C170||9000000000000 C170||900000000000", "1")
    == "|C170||900000000000|: a sum in C190 is too large"
}

const with_cancellations = """
  record 0200 has CODE
    defines CODE
  record C100 has STORE STATUS TOTAL
    store STORE
    canceled when STATUS is 02 03
  record C170 under C100 has PRODUCT STATUS TOTAL
    refers PRODUCT to 0200
    canceled when STATUS is S
  record C190 under C100 has PRODUCT TOTAL
    summarizes C170 as PRODUCT sum(TOTAL)
  record C800 has RECEIPTS
    summarizes C100 as sum(TOTAL)
  record C810 has ITEMS
    summarizes C170 as sum(TOTAL)
  """

test "a canceled receipt stays listed, with its items and their definitions, but adds nothing" {
  kept = "0200|x C100|1|02|5 C170|x||5 C100|1|03|void C170|x||void C100|1|20|7 C170|||7"
  expect extracted(with_cancellations, kept, "1") == "{kept} C190||7,00 C800|7,00 C810|7,00"
}

test "one item of a receipt may be canceled" {
  kept = "C100|1|00|3 C170||S|1 C170||N|3"
  expect extracted(with_cancellations, kept, "1") == "{kept} C190||3,00 C800|3,00 C810|3,00"
}

test "a cancellation reaches every level under it, and no further" {
  layout = """
    record C100 has STORE STATUS
      store STORE
      canceled when STATUS is 02
    record C170 under C100 has STATUS
      canceled when STATUS is S
    record C171 under C170 has TAX
    record C172 under C171 has TAX
    record C800 has TAX
      summarizes C171 as sum(TAX)
    record C810 has TAX
      summarizes C172 as sum(TAX)
    """

  kept = "C100|1|02 C170|N C171|1 C172|10 C100|1|00 C170|S C171|2 C172|20 C170|N C171|4 C172|40"
  expect extracted(layout, kept, "1") == "{kept} C800|4,00 C810|40,00"
}

test "a status that's only like a canceled one doesn't cancel" {
  kept = "C100|1|{each("021", "102", "0", "20", "", "0203")}|5 C170||{each("SN", "NS", "s")}|5"
  expect extracted(with_cancellations, kept, "1") == "{kept} C190||5,00 C800|5,00 C810|5,00"
}

test "an omitted summary isn't worked out, so it can't refuse the extract" {
  layout = """
    record C100 has STORE TAX
      store STORE
    record E100 has
    record E200 under E100 has TAX
      summarizes C100 as sum(TAX)
    """

  expect extracted(layout, "C100|1|five E100 E200|5 E100", "1", omit: "E200")
    == "C100|1|five E100 E100"
  expect extracted(layout, "C100|1|five E100 E200|5 E100", "1", omit: "E100") == "C100|1|five"
}

test "a summary of omitted records has nothing to add up" {
  layout = """
    record C010 has STORE
      store STORE
    record H010 has PLACE VALUE
    record H020 has PLACE VALUE
      summarizes H010 as PLACE sum(VALUE)
    record K010 has VALUE
      summarizes H010 as sum(VALUE)
    """

  expect extracted(layout, "C010|1 H010|a|5 H010|b|six H020|a|5 K010|11", "1", omit: "H010")
    == "C010|1 K010|0,00"
}
