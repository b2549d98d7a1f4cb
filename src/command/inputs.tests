// The layouts and registers that the command's tests share.
import ../helpers { unpacked }

pub const small_layout = """
  record 0000 has NAME
  record C010 has STORE
    store STORE
  """

pub const small_register = """
  |0000|Chain|
  |0001|1|
  |0990|3|
  |C001|0|
  |C010|north|
  |C990|3|
  |9001|0|
  |9900|0000|1|
  |9900|0001|1|
  |9900|0990|1|
  |9900|C001|1|
  |9900|C010|1|
  |9900|C990|1|
  |9900|9001|1|
  |9900|9900|10|
  |9900|9990|1|
  |9900|9999|1|
  |9990|13|
  |9999|19|

  """

// Its extract is the whole of the small register.
pub const extract_north = "in -l layout -s north"

pub const example_layout: Str = embed "../../examples/chain.layout"
pub const example_register: Str = embed "../../examples/december.txt"
pub const example_extract: Str = embed "../../examples/december-001-003.txt"

// Replaces each piece of a text, which has to have it.
pub fn edited(original: Str, edits: [(Str, Str)]) -> Text {
  var text = Text(original)
  for (before, after) in edits {
    expect text.contains(before)
    text = text.replace(before, after)
  }

  text
}

// It leaves the counts as they were, so pass it to `recounted` unless they're meant to be wrong.
pub fn example_with(edits: [(Str, Str)]) -> Text { edited(example_register, edits) }

// E200 is then no summary, but an ordinary record of no store.
pub fn layout_without_e200s_rule() -> Text {
  edited(example_layout, [("  summarizes C170 as C100.OPERATION sum(AMOUNT) sum(TAX)\n", "")])
}

// These lines of the example are store 003's only item, and all that it has in block E.
pub const item_of_003 = "|C170|SABAO|2|25,80|5102|18|4,64|\n"
pub const taxes_of_003 = "|E010|003|\n|E110|1|18,00|25,80|4,64|\n"

// Several of its records belong to no store.
pub const head_office_layout = """
  record 0000 has COMPANY
  record 0100 has ACCOUNTANT
  record 0200 has CODE DESCRIPTION
    defines CODE
  record C010 has STORE
    store STORE
  record C100 under C010 has NUMBER
  record C170 under C100 has PRODUCT AMOUNT
    refers PRODUCT to 0200
  record C190 under C100 has AMOUNT
    summarizes C170 as sum(AMOUNT)
  record E100 has MONTH
  record E200 under E100 has AMOUNT
    summarizes C170 as sum(AMOUNT)
  record E500 has TURNOVER
  record H005 has DAY TOTAL
  record H010 under H005 has WAREHOUSE VALUE
  record H500 has REMARK
  """

pub const head_office_register = unpacked("""
  0000|Bom_Dia
  0001|0 0100|Contabil_Sul 0200|ARROZ|Arroz_branco 0200|LEITE|Leite_integral 0990|6
  C001|0 C010|001 C100|1001 C170|ARROZ|14,00 C190|14,00 C010|002 C100|2001 C170|LEITE|6,00 C190|6,00
  C990|10
  E001|0 E100|122026 E200|20,00 E500|987654,32 E990|5
  H001|0 H005|31122026|800,00 H010|Norte|300,00 H010|Sul|500,00 H990|5
  9001|0 9900|0000|1 9900|0001|1 9900|0100|1 9900|0200|2 9900|0990|1 9900|C001|1 9900|C010|2
  9900|C100|2 9900|C170|2 9900|C190|2 9900|C990|1 9900|E001|1 9900|E100|1 9900|E200|1 9900|E500|1
  9900|E990|1 9900|H001|1 9900|H005|1 9900|H010|2 9900|H990|1 9900|9001|1 9900|9900|24 9900|9990|1
  9900|9999|1 9990|27 9999|53
  """)
