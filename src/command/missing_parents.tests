// Sales that have nowhere to be summarized are warned of.
import server/scenarios { CommandResult, read_file, run_command }
import ../helpers { recounted }
import ../main { with_files }
import ./inputs { edited, example_extract, example_layout, example_with, taxes_of_003 }
import ./messages { differs, missing_parent, of_no_store }

test "a store whose sales have nowhere to be summarized is warned of" with scenarios {
  input = recounted(example_with([(taxes_of_003, "")]))
  extract = recounted(edited(example_extract, [(taxes_of_003, "")]))
  stderr = missing_parent(`store "003"`, "E010", "E110")
  with_files(example_layout, input, () => {
    expect run_command("in -l layout -s 001 -s 003") == CommandResult { stdout: extract, stderr }
    expect run_command("in -l layout -s 001 -s 003 -o out") == CommandResult { stderr }
    expect read_file("out") == extract
  })
}

// There's a summary in its source's block. In another, the stores and the chain each have one at
// the top and one a level further down.
const summaries_layout = """
  record 0000 has
  record C100 has STORE STATUS
    store STORE
    canceled when STATUS is 02
  record C170 under C100 has TAX
  record C190 under C100 has TAX
    summarizes C170 as sum(TAX)
  record E010 has STORE
    store STORE
  record E110 under E010 has TAX
    summarizes C170 as sum(TAX)
  record E120 under E010 has
  record E121 under E120 has STATUS TAX
    summarizes C170 as C100.STATUS sum(TAX)
  record E200 has TAX
    summarizes C170 as sum(TAX)
  record E300 has
  record E310 under E300 has TAX
    summarizes C170 as sum(TAX)
  """

data Receipt { is_canceled: Bool, taxes: List<u8> }
data Store { is_chosen: Bool, receipts: List<Receipt>, has_e010: Bool, has_e120: Bool }
data Chain { stores: [Store; 3], has_block_e: Bool, has_e300: Bool }

fn Store.counted_taxes(self) -> List<u8> {
  @receipts.filter(receipt => not receipt.is_canceled).flat_map(receipt => receipt.taxes)
}

// A store is named by its position, and has at least an empty receipt.
fn Chain.register(self) -> Text {
  var text = "|0000|\n|0001|1|\n|0990|0|\n|C001|0|\n"
  for name, store in @stores {
    text.add("|C100|{name}|00|\n")
    for receipt in store.receipts {
      text.add("|C100|{name}|{if receipt.is_canceled { "02" } else { "00" }}|\n")
      for tax in receipt.taxes { text.add("|C170|{tax}|\n") }
    }
  }

  text.add("|C990|0|\n")
  if @has_block_e {
    text.add("|E001|0|\n")
    for name, store in @stores {
      if store.has_e010 { text.add("|E010|{name}|\n") }
      if store.has_e010 and store.has_e120 { text.add("|E120|\n") }
    }

    if @has_e300 { text.add("|E300|\n") }
    text.add("|E990|0|\n")
  }

  recounted(text)
}

// Adds up the last field of an extract's rows, which is a whole number.
fn total_in(extract: Str, code: Str) -> Int {
  rows = extract.lines().filter(line => line.starts_with("|{code}|"))
  rows.sum(row => row.trim_suffix(",00|").split('|').last()?.to_int() else panic("it's a sum"))
}

test "each uncanceled record reaches every summary, or there's a warning that it didn't" (
  chain: Chain,
) with scenarios {
  chosen = [0, 1, 2].filter(name => name == 1 or chain.stores[name].is_chosen)
  sold = chosen.filter(name => not chain.stores[name].counted_taxes().is_empty())
  tax_of = chain.stores.map(store => store.counted_taxes().sum(tax => Int(tax)))
  with_files(summaries_layout, chain.register(), () => {
    options = chosen.map(name => "-s {name}").join(" ")
    ran = run_command("in -l layout {options}")
    expect ran.exit_code == 0

    all_tax = sold.sum(name => tax_of[name])
    expect total_in(ran.stdout, "C190") == all_tax

    // The register has no rows of its own, so each rebuilt sum differs unless it's zero.
    var warnings = "", differing = ""
    if chain.has_block_e and chain.has_e300 and chosen.size < 3 {
      warnings.add(of_no_store("E300"))
    }

    for name in chosen {
      count = chain.stores[name].receipts.count(receipt => {
        not receipt.is_canceled and receipt.taxes.any(tax => tax > 0)
      })

      if count > 0 {
        differing.add(differs("C190 of store \"{name}\"", count.with_noun("sum")))
      }
    }

    for (summary, parent) in [("E110", "E010"), ("E121", "E120")] {
      var reached = 0
      for name in sold {
        store = chain.stores[name]
        if chain.has_block_e and store.has_e010 and (parent == "E010" or store.has_e120) {
          reached += tax_of[name]
          if tax_of[name] > 0 {
            differing.add(differs("{summary} of store \"{name}\"", "1 sum"))
          }
        } else {
          warnings.add(missing_parent("store \"{name}\"", parent, summary))
        }
      }

      expect total_in(ran.stdout, summary) == reached
    }

    for (summary, parent) in [("E200", "block E"), ("E310", "E300")] {
      has_parent = chain.has_block_e and (summary == "E200" or chain.has_e300)
      expect total_in(ran.stdout, summary) == if has_parent { all_tax } else { 0 }
      if not has_parent and not sold.is_empty() {
        warnings.add(missing_parent("the extract", parent, summary))
      }

      if has_parent and chosen.size == 3 and all_tax > 0 {
        differing.add(differs(summary, "1 sum"))
      }
    }

    expect ran.stderr == warnings + differing
  })
}
