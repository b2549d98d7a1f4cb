// A register in which each store defines its own products, from units that the stores share.
import server/scenarios { CommandResult, run_command }
import ../helpers { recounted, unpacked }
import ../main { with_files }
import ./inputs { edited }
import ./messages { differs, heading, miscounted, of_no_store, refused }

const layout = """
  record 0000 has COMPANY
  record 0140 has STORE
    store STORE
  record 0200 under 0140 has CODE UNIT
    defines CODE
    refers UNIT to 0300
  record 0210 under 0200 has PRODUCT
    refers PRODUCT to 0200
  record 0300 has CODE
    defines CODE
  record C010 has STORE
    store STORE
  record C170 under C010 has PRODUCT TAX
    refers PRODUCT to 0200
  record E010 has STORE
    store STORE
  record E110 under E010 has TAX
    summarizes C170 as sum(TAX)
  record H010 has VALUE
  record H020 has VALUE
    summarizes H010 as sum(VALUE)
  """

// Store 001 has two cycles of products, and sells from one. Nothing that's sold needs the unit L,
// which is defined twice.
const register = recounted(unpacked("""
  0000|Bom_Dia
  0001|0 0140|001 0200|PAO|UN 0210|FERMENTO 0200|FERMENTO|KG 0210|PAO
  0200|SOPA|L 0210|CALDO 0200|CALDO|L 0210|SOPA 0140|002 0200|PAO|CX 0200|SOPA|L
  0300|CX 0300|KG 0300|L 0300|L 0300|UN 0990|20
  C001|0 C010|001 C170|PAO|1,25 C170|PAO|-0,000001 C010|002 C170|PAO|2,00 C990|7
  E001|0 E010|001 E110|1,249999 E010|002 E110|2,00 E990|6
  H001|0 H010|70,00 H020|70,00 H990|4
  """))

const extract_of_002 = recounted(unpacked("""
  0000|Bom_Dia
  0001|0 0140|002 0200|PAO|CX 0300|CX 0990|6
  C001|0 C010|002 C170|PAO|2,00 C990|4
  E001|0 E010|002 E110|2,00 E990|4
  H001|0 H010|70,00 H020|70,00 H990|4
  """))

// Replaces packed records with others, and counts the lines again.
fn changed(original: Str, edits: [(Str, Str)]) -> Text {
  var text = Text(original)
  for (before, after) in edits { text = edited(text, [(unpacked(before), unpacked(after))]) }
  recounted(text)
}

test "each store keeps just the products that it needs, and their units" with scenarios {
  unneeded = [
    ("0200|SOPA|L 0210|CALDO 0200|CALDO|L 0210|SOPA", ""),
    ("0200|SOPA|L", ""),
    ("0300|L", ""),
  ]

  with_files(layout, register, () => {
    expect run_command("in -l layout -s 001 -s 002")
      == CommandResult { stdout: changed(register, unneeded) }
  })
}

test "a store can't sell a product that only another store defines" with scenarios {
  with_files(layout, changed(register, [("C990|7", "C170|FERMENTO|0 C990|8")]), () => {
    expect run_command("in -l layout -s 002")
      == refused(1, `in:27: C170 needs the 0200 "FERMENTO", which isn't defined for this store`)
  })
}

test "the units can't be omitted while a store's product needs one" with scenarios {
  with_files(layout, register, () => {
    expect run_command("in -l layout -s 002 --omit 0300")
      == refused(2, `can't omit "0300": the 0200 on line 13 needs the 0300 "CX"`)
  })
}

test "a total whose source is omitted says zero, and is warned of" with scenarios {
  stdout = changed(extract_of_002, [("H010|70,00 H020|70,00", "H020|0,00")])
  with_files(layout, register, () => {
    expect run_command("in -l layout -s 002 --omit H010")
      == CommandResult { stdout, stderr: differs("H020", "1 sum") }
  })
}

test "a store can't have a second parent for its summary" with scenarios {
  with_files(layout, changed(register, [("E990|6", "E010|001 E990|7")]), () => {
    expect run_command("in -l layout -s 001")
      == refused(1, "in:33: a second E010 would count the same C170 records again")
  })
}

test "a byte-order mark and a signature are dropped, and CR LF is kept" with scenarios {
  signed = "\u{feff}{register}\nSBRCAAEPDR0|x\nend".replace("\n", "\r\n")
  with_files(layout, signed, () => {
    expect run_command("in -l layout -s 002")
      == CommandResult { stdout: extract_of_002.replace("\n", "\r\n"), stderr: of_no_store("H010") }
  })
}

test "a sum that's a millionth too large is refused" with scenarios {
  sales = "C170|PAO|1,25 C170|PAO|-0,000001 C010|002 C170|PAO|2,00"
  input = changed(register, [(sales, "C170|PAO|9223372036854,775807 C170|PAO|0,000001")])
  with_files(layout, input, () => {
    expect run_command("in -l layout -s 001") == refused(1, "in:24: a sum in E110 is too large")
  })
}

test "a report has its difference, though the census lists a code twice" with scenarios {
  input = edited(register, [("|E110|2,00|", "|E110|2,01|"), ("|9900|H020|", "|9900|H010|")])
  with_files(layout, input, () => {
    expect run_command("in -l layout --compare --ignore-counts") == CommandResult {
      exit_code: 4,
      stdout: "{heading}|31|002|E110||TAX|2,01|2,00|-0,01|E010|002|\n|END|1|\n",
      stderr: miscounted([
        "56: the census lists H010 twice",
        "63: the census counts 0 of H020, but the register has 1",
      ]),
    }
  })
}
