import ./helpers { reported }

const receipts = """
  record C100 has STORE STATUS
    store STORE
    canceled when STATUS is 02
  record C170 under C100 has RATE TAX
  record C195 under C100 has TAX
    summarizes C170 as sum(TAX)
  record C190 under C100 has TAX RATE
    summarizes C170 as sum(TAX) number(RATE)

  """

test "each parent has its own filed rows, wherever they are among their siblings" {
  first = "C100|1|00 C190|1|7 C170|7|3 C195|3 C190|2|7"
  expect reported(receipts, "{first} C100|2|00 C195|9 C100|1|00 C100|1|00 C195|4", "1")
    == ["|13|1|C195||TAX|4,00|0,00|-4,00|C100|1|00|"]
}

test "lines are in the order of parents, summaries and groups, even for a canceled receipt" {
  first = "C100|2|00 C190|1|9 C190|1|8 C170|18|2 C170|7|3 C190|1|7"
  expect reported(receipts, "{first} C100|1|02 C170|7|5 C195|5", "1 2") == [
    "|5|2|C195||TAX|0,00|5,00|5,00|C100|2|00|",
    "|5|2|C190|RATE=18,00|TAX|0,00|2,00|2,00|C100|2|00|",
    "|5|2|C190|RATE=7,00|TAX|1,00|3,00|2,00|C100|2|00|",
    "|5|2|C190|RATE=9,00|TAX|1,00|0,00|-1,00|C100|2|00|",
    "|5|2|C190|RATE=8,00|TAX|1,00|0,00|-1,00|C100|2|00|",
    "|11|1|C195||TAX|5,00|0,00|-5,00|C100|1|02|",
  ]
}

test "a difference may be larger than any amount" {
  sale = "C100|1|00 C170|7|9000000000000 C190|9000000000000|7"
  expect reported(receipts, "{sale} C195|-9000000000000", "1")
    == ["|5|1|C195||TAX|-9000000000000,00|9000000000000,00|18000000000000,00|C100|1|00|"]
}

const totals = """
  record 0140 has STORE
    store STORE
  record C100 has STORE TAX
    store STORE
  record C900 has TAX
    summarizes C100 as sum(TAX)
  record E100 has LABEL TAX
    summarizes C100 as "ALL" sum(TAX)
  record H010 has VALUE
  record H020 has VALUE
    summarizes H010 as sum(VALUE)
  """

test "the whole chain's summaries are compared only with every store, even one with no sales" {
  register = "0140|2 C100|1|5 C900|6 E100|ALL|x H010|1"
  of_no_store = "|12||H020||VALUE|0,00|1,00|1,00|H001|0|"
  expect reported(totals, register, "1 2") == [
    "|5||C900||TAX|6,00|5,00|-1,00|C001|0|",
    "|9||E100|LABEL=ALL|TAX|x|5,00||E001|0|",
    of_no_store,
  ]

  why = "wasn't compared, since it covers the whole chain and some stores weren't chosen"
  expect reported(totals, register, "1") == [of_no_store, "C900 {why}", "E100 {why}"]
}

test "a plain total's row of zeros is a rebuilt group, and so comes first" {
  expect reported(totals, "0140|1 E100|OLD|1 E100|ALL|2", "1") == [
    "|5||E100|LABEL=ALL|TAX|2,00|0,00|-2,00|E001|0|",
    "|5||E100|LABEL=OLD|TAX|1,00|0,00|-1,00|E001|0|",
  ]
}

test "the lowest and the highest sums that an extract can have are compared" {
  sum = each("-9223372036854,775808", "9223372036854,775807")
  expect reported(totals, "C100|1|{sum}", "1") == ["|4||C900||TAX|0,00|{sum}|{sum}|C001|0|"]
}

test "an omitted summary isn't compared or mentioned, and lines keep the register's numbers" {
  register = "0140|2 C100|1|5 C900|6 E100|ALL|x H010|1"
  expect reported(totals, register, each("1", "1 2"), omit: "C900 E100")
    == ["|12||H020||VALUE|0,00|1,00|1,00|H001|0|"]
}

test "a summary of omitted records is compared as the extract has it" {
  expect reported(totals, "C100|1|0 H010|1 H020|1", "1", omit: "H010")
    == ["|7||H020||VALUE|1,00|0,00|-1,00|H001|0|"]
}
