// These tests run the real main on a simulated machine.
import server/scenarios { CommandResult, check_all_or_nothing, read_file, read_file_bytes }
import server/scenarios { run_command, write_file }
import ./command/inputs { edited, example_extract, example_layout, example_register, example_with }
import ./command/inputs { extract_north, layout_without_e200s_rule, small_layout, small_register }
import ./command/inputs { taxes_of_003 }
import ./command/messages { differs, e200_uncompared, miscounted, missing_parent, no_differences }
import ./command/messages { of_no_store, refused }
import ./helpers { Encoding, recounted, register_of, unpacked }
import ./samples { Rule, Sample, accepted_rules, layout_with, sample_records }

// The layout is in the file `layout`, and the register in `in`.
pub fn with_files(layout: [u8], register: [u8], scene: fn()) {
  scenarios.run(main, autostart: false, files: [("layout", layout), ("in", register)], scene)
}

test "the extract is printed or saved" with scenarios {
  with_files(small_layout, small_register, () => {
    expect run_command(extract_north) == CommandResult { stdout: small_register }
    expect run_command("{extract_north} -o out") == CommandResult {}
    expect read_file("out") == small_register
  })
}

test "the stores have to be named, and to exist" with scenarios {
  with_files(small_layout, small_register, () => {
    expect run_command("{extract_north} --store south") == refused(1, `in has no store "south"`)
    expect run_command("in -l layout")
      == refused(2, "--store: has to be given at least once (see --help)")
  })
}

test "Latin-1 and CR LF are kept, however long the first line is" with scenarios {
  name = concat(["S", [u8(0xe3)], "o".repeat(each(1, 4086, 4087, 4088, 70_000))])
  windows = small_register.replace("\n", "\r\n").bytes.replace("Chain", name)
  with_files(small_layout, windows, () => {
    expect run_command("{extract_north} -o out") == CommandResult {}
    expect read_file_bytes("out") == windows
  })
}

test "a CR inside the first line doesn't change how lines end" with scenarios {
  odd = small_register.replace("Chain", "Ch\rain")
  with_files(small_layout, odd, () => {
    expect run_command(extract_north) == CommandResult { stdout: odd }
  })
}

test "a register that ends within its first line is refused" with scenarios {
  with_files(small_layout, "", () => {
    expect run_command(extract_north) == refused(1, "in:1: the register ends before its 9999")
    write_file("in", "|0000|Chain|")
    expect run_command(extract_north) == refused(1, "in:2: the register ends before its 9999")
  })
}

test "openers, closers and the census are rebuilt" with scenarios {
  stale = small_register.replace("|C001|0|", "|C001|1|").replace("|C990|3|", "|C990|7|")
  with_files(small_layout, stale.replace("|9900|C010|1|\n", ""), () => {
    expect run_command(extract_north) == refused(1, "in:6: C990 counts 7 lines, but there are 3")
    stderr = miscounted([
      "6: C990 counts 7 lines, but there are 3",
      "17: 9990 counts 13 lines, but there are 12",
      "18: 9999 counts 19 lines, but there are 18",
      "18: the census counts 0 of C010, but the register has 1",
      "18: the census counts 10 of 9900, but the register has 9",
    ])

    expect run_command("{extract_north} --ignore-counts")
      == CommandResult { stdout: small_register, stderr }
  })
}

test "a bad register leaves the output as it was" with scenarios {
  with_files(small_layout, small_register.replace("|9999|19|\n", ""), () => {
    write_file("out", "earlier")
    expect run_command("{extract_north} -o out")
      == refused(1, "in:19: the register ends before its 9999")
    expect read_file("out") == "earlier"
  })
}

test "a second register isn't taken for part of the first one's signature" with scenarios {
  with_files(small_layout, small_register, () => {
    signature = concat(["SBRCAAEPDR", [u8(0x30), 0x82, '\n', 0xff, 0]])
    write_file("in", concat([small_register, signature]))
    expect run_command(extract_north) == CommandResult { stdout: small_register }
    write_file("in", concat([small_register, signature, small_register]))
    expect run_command(extract_north) == refused(1, "in:21: there's more after 9999")
  })
}

test "the output can't replace an input" with scenarios {
  with_files(small_layout, small_register, () => {
    expect run_command("{extract_north} -o {each("in", "./in", "layout")} {each("", "--compare")}")
      == refused(2, "--out names one of the input files")
    expect read_file("in") == small_register and read_file("layout") == small_layout
  })
}

test "files that can't be used are reported" with scenarios {
  with_files(small_layout, small_register, () => {
    expect run_command("{extract_north} -o nowhere/out")
      == refused(3, `couldn't write the extract: "nowhere/out": no such file or folder`)
    write_file("layout", "record 0000 has\nrecord 0000 has")
    expect run_command(extract_north) == refused(2, "layout:2: 0000 is declared twice")
    io.remove("layout")
    expect run_command(extract_north) == refused(2, `"layout": no such file or folder`)
  })
}

test "whatever fails, the saved extract or report is whole or absent" with scenarios {
  save = "{extract_north} -o out {each("", "--compare")}"
  with_files(small_layout, small_register, () => check_all_or_nothing(save))
}

test "the example in README.md" with scenarios {
  with_files(example_layout, example_register, () => {
    expect run_command("in --layout layout --store 001 --store 003")
      == CommandResult { stdout: example_extract }
    expect run_command("in --layout layout -s 001 -s 002 -s 003")
      == CommandResult { stdout: example_register }
  })
}

test "a status with an accent cancels a receipt in a Latin-1 register" with scenarios {
  layout = edited(example_layout, [("is 02 03", "is NÃO")])
  status = ("|02|1002|", "|NÃO|1002|")
  with_files(layout, Encoding.latin1.encode(example_with([status])), () => {
    expect run_command("in -l layout -s 001 -s 003 -o out") == CommandResult {}
    expect read_file_bytes("out") == Encoding.latin1.encode(edited(example_extract, [status]))
  })
}

test "a layout whose statuses would cancel the wrong receipts is refused" with scenarios {
  statuses = each("'02'", "02;03", "02-05", "not 00", "<> 00")
  with_files(edited(example_layout, [("is 02 03", "is {statuses}")]), example_register, () => {
    ran = run_command("in -l layout -s 001")
    expect ran.exit_code == 2 and ran.stdout == ""
    expect ran.stderr.starts_with("store-extract: layout:23: ")
  })
}

test "receipts under a padded store name aren't left out in silence" with scenarios {
  with_files(example_layout, example_with([("|C010|003|", "|C010|003 |")]), () => {
    expect run_command("in -l layout -s 003 {each("", "--ignore-counts", "-o out")}") == refused(
      1,
      `in:39: store "003 " wasn't chosen, but differs from "003" only by spaces or tabs at the ends`,
    )
    expect read_file("out") is none
  })
}

test "both spellings of a store may be chosen, and are then two stores" with scenarios {
  padded = example_with([("|C010|003|", "|C010|003 |"), ("|E010|003|", "|E010|003 |")])
  with_files(example_layout, padded, () => {
    expect run_command("in -l layout -s 001 -s 002 -s 003 -s '003 '")
      == CommandResult { stdout: padded }
  })
}

test "a store whose sales have nowhere to be summarized is warned of" with scenarios {
  input = recounted(example_with([(taxes_of_003, "")]))
  extract = recounted(edited(example_extract, [(taxes_of_003, "")]))
  stderr = missing_parent(`store "003"`, "E010", "E110")
  with_files(example_layout, input, () => {
    expect run_command("in -l layout -s 001 -s 003") == CommandResult { stdout: extract, stderr }
    expect run_command("in -l layout -s 001 -s 003 -o out") == CommandResult { stderr }
    expect read_file("out") == extract
  })
}

// There's a summary in its source's block. In another, the stores and the chain each have one at
// the top and one a level further down.
const summaries_layout = """
  record 0000 has
  record C100 has STORE STATUS
    store STORE
    canceled when STATUS is 02
  record C170 under C100 has TAX
  record C190 under C100 has TAX
    summarizes C170 as sum(TAX)
  record E010 has STORE
    store STORE
  record E110 under E010 has TAX
    summarizes C170 as sum(TAX)
  record E120 under E010 has
  record E121 under E120 has STATUS TAX
    summarizes C170 as C100.STATUS sum(TAX)
  record E200 has TAX
    summarizes C170 as sum(TAX)
  record E300 has
  record E310 under E300 has TAX
    summarizes C170 as sum(TAX)
  """

data Receipt { is_canceled: Bool, taxes: List<u8> }
data Store { is_chosen: Bool, receipts: List<Receipt>, has_e010: Bool, has_e120: Bool }
data Chain { stores: [Store; 3], has_block_e: Bool, has_e300: Bool }

fn Store.counted_taxes(self) -> List<u8> {
  @receipts.filter(receipt => not receipt.is_canceled).flat_map(receipt => receipt.taxes)
}

// A store is named by its position, and has at least an empty receipt.
fn Chain.register(self) -> Text {
  var text = "|0000|\n|0001|1|\n|0990|0|\n|C001|0|\n"
  for name, store in @stores {
    text.add("|C100|{name}|00|\n")
    for receipt in store.receipts {
      text.add("|C100|{name}|{if receipt.is_canceled { "02" } else { "00" }}|\n")
      for tax in receipt.taxes { text.add("|C170|{tax}|\n") }
    }
  }

  text.add("|C990|0|\n")
  if @has_block_e {
    text.add("|E001|0|\n")
    for name, store in @stores {
      if store.has_e010 { text.add("|E010|{name}|\n") }
      if store.has_e010 and store.has_e120 { text.add("|E120|\n") }
    }

    if @has_e300 { text.add("|E300|\n") }
    text.add("|E990|0|\n")
  }

  recounted(text)
}

// Adds up the last field of an extract's rows, which is a whole number.
fn total_in(extract: Str, code: Str) -> Int {
  rows = extract.lines().filter(line => line.starts_with("|{code}|"))
  rows.sum(row => row.trim_suffix(",00|").split('|').last()?.to_int() else panic("it's a sum"))
}

test "each uncanceled record reaches every summary, or there's a warning that it didn't" (
  chain: Chain,
) with scenarios {
  chosen = [0, 1, 2].filter(name => name == 1 or chain.stores[name].is_chosen)
  sold = chosen.filter(name => not chain.stores[name].counted_taxes().is_empty())
  tax_of = chain.stores.map(store => store.counted_taxes().sum(tax => Int(tax)))
  with_files(summaries_layout, chain.register(), () => {
    options = chosen.map(name => "-s {name}").join(" ")
    ran = run_command("in -l layout {options}")
    expect ran.exit_code == 0

    all_tax = sold.sum(name => tax_of[name])
    expect total_in(ran.stdout, "C190") == all_tax

    // The register has no rows of its own, so each rebuilt sum differs unless it's zero.
    var warnings = "", differing = ""
    if chain.has_block_e and chain.has_e300 and chosen.size < 3 {
      warnings.add(of_no_store("E300"))
    }

    for name in chosen {
      count = chain.stores[name].receipts.count(receipt => {
        not receipt.is_canceled and receipt.taxes.any(tax => tax > 0)
      })

      if count > 0 {
        differing.add(differs("C190 of store \"{name}\"", count.with_noun("sum")))
      }
    }

    for (summary, parent) in [("E110", "E010"), ("E121", "E120")] {
      var reached = 0
      for name in sold {
        store = chain.stores[name]
        if chain.has_block_e and store.has_e010 and (parent == "E010" or store.has_e120) {
          reached += tax_of[name]
          if tax_of[name] > 0 {
            differing.add(differs("{summary} of store \"{name}\"", "1 sum"))
          }
        } else {
          warnings.add(missing_parent("store \"{name}\"", parent, summary))
        }
      }

      expect total_in(ran.stdout, summary) == reached
    }

    for (summary, parent) in [("E200", "block E"), ("E310", "E300")] {
      has_parent = chain.has_block_e and (summary == "E200" or chain.has_e300)
      expect total_in(ran.stdout, summary) == if has_parent { all_tax } else { 0 }
      if not has_parent and not sold.is_empty() {
        warnings.add(missing_parent("the extract", parent, summary))
      }

      if has_parent and chosen.size == 3 and all_tax > 0 {
        differing.add(differs(summary, "1 sum"))
      }
    }

    expect ran.stderr == warnings + differing
  })
}

test "fixed text with an accent is refused, whichever the layout's own encoding" with scenarios {
  layout = edited(example_layout, [("C100.OPERATION sum", `"Operação" sum`)])
  input = Encoding.latin1.encode(example_with([("Pao", "Pão")]))
  with_files(each(Encoding.all).encode(layout), input, () => {
    ran = run_command("in -l layout -s 001 -o out")
    expect ran.exit_code == 2 and ran.stderr.starts_with("store-extract: layout:35: ")
    expect read_file_bytes("out") is none
  })
}

test "a record that the layout forgot to put under its store is copied, with a warning"
    with scenarios {
  till = "|C400|Caixa da Praia|6,00|\n"
  input = recounted(example_with([("|C010|003|", "{till}|C010|003|")]))
  with_files("{example_layout}record C400 has NAME TOTAL", input, () => {
    ran = run_command("in -l layout -s 001")
    expect ran.exit_code == 0 and ran.stdout.contains("{till}|C990|15|\n")
    expect ran.stderr == of_no_store("C400")
    expect run_command("in -l layout -s 001 -s 002 -s 003 -o out") == CommandResult {}
    expect run_command("in -l layout -s 001 --omit C400 -o out") == CommandResult {}
    expect run_command("in -l layout -s 001 --compare").stderr == e200_uncompared
    expect run_command("in -l layout -s 001 -o nowhere/out")
      == refused(3, `couldn't write the extract: "nowhere/out": no such file or folder`)
  })
}

test "a total that the layout doesn't call a summary is copied, with one warning" with scenarios {
  with_files(layout_without_e200s_rule(), example_register, () => {
    ran = run_command("in -l layout -s 001")
    expect ran.exit_code == 0
      and ran.stdout.contains("|E200|0|290,00|24,80|\n|E200|1|66,70|9,22|\n")
    expect ran.stderr == of_no_store("E200")
  })
}

// Whether a rule, its own or one above it, says which of these records belong in an extract.
fn is_accounted_for(sample: Sample, rules: [(Sample, Rule)]) -> Bool {
  rules.any(((owner, rule)) => {
    sample.path().has(owner) and rule is :store | :defines | :summarizes(_, _)
  })
}

test "on any layout, an extract of some stores warns of just the codes that no rule accounts for" (
  proposed: List<(Sample, Rule)>,
  omit: Sample?,
) with scenarios {
  rules = accepted_rules(proposed)
  options = "-l layout -s 1 {if omit is some(sample) { "--omit {sample.code}" } else { "" }}"

  // The warnings follow the layout, so block E comes before block C here.
  blocks = sample_records.lines()
  input = recounted(register_of("{blocks[0]} {blocks[2]} {blocks[1]}").join("\n"))
  with_files("record 0000 has\n{layout_with(rules)}", input, () => {
    ran = run_command("in {options}")
    unaccounted = Sample.all.filter(sample => {
      ran.stdout.contains("\n|{sample.code}|") and not is_accounted_for(sample, rules)
    })

    expect ran.stderr.starts_with(unaccounted.map(sample => of_no_store(sample.code)).join(""))
    expect ran.stderr.count("belongs to no store, so") == unaccounted.size
    for more in ["-s 2", "--compare"] {
      expect not run_command("in {options} {more}").stderr.contains("belongs to no store, so")
    }
  })
}

test "a receipt is canceled however its status is padded, and keeps its bytes" with scenarios {
  status = ("|02|1002|", "|{each("2", "02 ", "002")}|1002|"[..])
  with_files(example_layout, example_with([status]), () => {
    expect run_command("in -l layout -s 001 -s 003")
      == CommandResult { stdout: edited(example_extract, [status]) }
    expect run_command("in -l layout --compare") == CommandResult { stdout: no_differences }
  })
}

test "statuses match by value however long they are, but 20 and an empty one don't" with scenarios {
  added = unpacked("""
    C100|1||2|3002|05122026|10,00 C170|SABAO|1|10,00|5102|10|1,00
    C100|1||02_|3003|05122026|20,00 C170|SABAO|1|20,00|5102|10|2,00
    C100|1||\t003|3004|05122026|40,00 C170|SABAO|1|40,00|5102|10|4,00
    C100|1||20|3005|05122026|80,00 C170|SABAO|1|80,00|5102|10|8,00
    C100|1|||3006|05122026|160,00 C170|SABAO|1|160,00|5102|10|16,00
    C100|1||0000000000000000000000002|3007|05122026|320,00 C170|SABAO|1|320,00|5102|10|32,00
    """)

  summarized = added
    .replace("|10|8,00|\n", "|10|8,00|\n|C190|5102|10,00|80,00|8,00|\n")
    .replace("|10|16,00|\n", "|10|16,00|\n|C190|5102|10,00|160,00|16,00|\n")
  with_files(example_layout, recounted(example_with([("|C990|25|", "{added}|C990|25|")])), () => {
    ran = run_command("in -l layout -s 003")
    expect ran.exit_code == 0 and ran.stdout.contains("{summarized}|C990|20|\n")
    expect ran.stdout.contains("|E110|1|10,00|240,00|24,00|\n|E200|1|265,80|28,64|\n")
  })
}

test "each wrong count that's ignored is warned of, before any other warning" with scenarios {
  faults = miscounted([
    "42: C990 counts 25 lines, but there are 24",
    "81: 9999 counts 82 lines, but there are 81",
    "81: the census counts 3 of C010, but the register has 2",
  ])

  with_files(example_layout, example_with([("|C010|002|\n", "")]), () => {
    ran = run_command("in -l layout -s 001 --ignore-counts")
    expect ran.exit_code == 0 and ran.stdout.contains("|77|") and ran.stdout.contains("|2001|")
    expect ran.stderr == faults + differs(`E110 of store "001"`, "4 sums")

    write_file("layout", layout_without_e200s_rule())
    expect run_command("in -l layout -s 001 --ignore-counts").stderr
      == faults + of_no_store("E200") + differs(`E110 of store "001"`, "4 sums")
  })
}

type Slip = wrong_count | not_a_count | not_a_code | unused_code | repeated | deleted
type LineIndex = Int where 0 <= it <= 18

// Makes each slip in that line of the small register, if it's a line that can have it.
fn with_slips(slips: [(LineIndex, Slip)]) -> List<Text> {
  var rows = small_register.lines().map(line => line.split('|').map(field => Text(field)))
  for (index, slip) in slips {
    at = index % rows.size
    is_listing = rows[at][1] == "9900"
    if not is_listing and not rows[at][1].ends_with("990") and rows[at][1] != "9999" { continue }
    count_at = rows[at].size - 2
    match slip {
      :wrong_count => rows[at][count_at] = "{index / 2}"
      :not_a_count => rows[at][count_at] = ["", "-1", "9999999999999999999"][index % 3]
      :not_a_code if is_listing => rows[at][2] = "C1"
      :unused_code if is_listing => rows[at][2] = "C400"
      :repeated if is_listing => rows.insert(at, copy rows[at])
      :deleted if is_listing => _ = rows.remove(at)
      else => {}
    }
  }

  rows.map(row => row.join("|"))
}

// A plain model of what's wrong with a register's counts.
fn count_faults(input: [Text]) -> List<Text> {
  rows = input.map(line => line.split('|').list())
  var faults = List<Text>(), listed = List<(Str, Int?)>()
  for at, row in rows {
    (code, filed) = (row[1], row[row.size - 2])
    if code != "9900" and code != "9999" and not code.ends_with("990") { continue }
    count = filed.parse_digits(10)
    if code == "9900" and row[2].size != 4 {
      faults.push("{at + 1}: \"{row[2]}\" isn't a record code")
    }

    if count is none { faults.push("{at + 1}: \"{filed}\" isn't a count") }
    if code != "9900" {
      found = rows.count(other => code == "9999" or other[1][0] == code[0])
      if count is some(total) and total != found {
        faults.push("{at + 1}: {code} counts {total} lines, but there are {found}")
      }
    } else if listed.any(earlier => earlier.0 == row[2]) {
      faults.push("{at + 1}: the census lists {row[2]} twice")
    } else if row[2].size == 4 {
      listed.push((row[2], count))
    }
  }

  var codes = List<Str>()
  for code in rows.map(row => row[1]) + listed.map(each => each.0) { codes.push_unique(code) }
  for code in codes {
    found = rows.count(row => row[1] == code)
    count = if listed.first_where(each => each.0 == code) is some(first) {
      first.1
    } else {
      some(0)
    }

    if count is some(total) and total != found {
      faults.push("{rows.size}: the census counts {total} of {code}, but the register has {found}")
    }
  }

  faults
}

test "every fault in the counts is warned of, and without --ignore-counts the first refuses the run" (
  slips: List<(LineIndex, Slip)>,
  compares: Bool,
) with scenarios {
  input = with_slips(slips)
  faults = count_faults(input)
  run = if compares { "{extract_north} --compare" } else { Text(extract_north) }
  with_files(small_layout, small_register, () => {
    sound = run_command(run)
    write_file("in", input.join("\n"))
    expect run_command("{run} --ignore-counts")
      == CommandResult { stdout: sound.stdout, stderr: miscounted(faults.map(fault => fault[..])) }
    expect run_command(run)
      == if faults.first() is some(first) { refused(1, "in:{first}") } else { sound }
  })
}

test "a blank store is refused as an empty one is, whichever stores are chosen" with scenarios {
  (store, line) = each(("003", 39), ("002", 32))
  options = each("-s 003", "-s 001 --ignore-counts", "-s 001 -s ' '", "--compare")
  input = example_with([("|C010|{store}|", "|C010|{each("", " ", "\t ")}|")])
  with_files(example_layout, input, () => {
    expect run_command("in -l layout {options}")
      == refused(1, "in:{line}: C010 has no store in STORE")
  })
}
