// Records that belong to no store are copied, with a warning if some store wasn't chosen.
import server/scenarios { CommandResult, run_command }
import ../helpers { recounted, register_of }
import ../main { with_files }
import ../samples { Rule, Sample, accepted_rules, layout_with, sample_records }
import ./inputs { example_layout, example_register, example_with, layout_without_e200s_rule }
import ./messages { e200_uncompared, of_no_store, refused }

test "a record that the layout forgot to put under its store is copied, with a warning"
    with scenarios {
  till = "|C400|Caixa da Praia|6,00|\n"
  input = recounted(example_with([("|C010|003|", "{till}|C010|003|")]))
  with_files("{example_layout}record C400 has NAME TOTAL", input, () => {
    ran = run_command("in -l layout -s 001")
    expect ran.exit_code == 0 and ran.stdout.contains("{till}|C990|15|\n")
    expect ran.stderr == of_no_store("C400")
    expect run_command("in -l layout -s 001 -s 002 -s 003 -o out") == CommandResult {}
    expect run_command("in -l layout -s 001 --omit C400 -o out") == CommandResult {}
    expect run_command("in -l layout -s 001 --compare").stderr == e200_uncompared
    expect run_command("in -l layout -s 001 -o nowhere/out")
      == refused(3, `couldn't write the extract: "nowhere/out": no such file or folder`)
  })
}

test "a total that the layout doesn't call a summary is copied, with one warning" with scenarios {
  with_files(layout_without_e200s_rule(), example_register, () => {
    ran = run_command("in -l layout -s 001")
    expect ran.exit_code == 0
      and ran.stdout.contains("|E200|0|290,00|24,80|\n|E200|1|66,70|9,22|\n")
    expect ran.stderr == of_no_store("E200")
  })
}

// Whether a rule, its own or one above it, says which of these records belong in an extract.
fn is_accounted_for(sample: Sample, rules: [(Sample, Rule)]) -> Bool {
  rules.any(((owner, rule)) => {
    sample.path().has(owner) and rule is :store | :defines | :summarizes(_, _)
  })
}

test "on any layout, an extract of some stores warns of just the codes that no rule accounts for" (
  proposed: List<(Sample, Rule)>,
  omit: Sample?,
) with scenarios {
  rules = accepted_rules(proposed)
  options = "-l layout -s 1 {if omit is some(sample) { "--omit {sample.code}" } else { "" }}"

  // The warnings follow the layout, so block E comes before block C here.
  blocks = sample_records.lines()
  input = recounted(register_of("{blocks[0]} {blocks[2]} {blocks[1]}").join("\n"))
  with_files("record 0000 has\n{layout_with(rules)}", input, () => {
    ran = run_command("in {options}")
    unaccounted = Sample.all.filter(sample => {
      ran.stdout.contains("\n|{sample.code}|") and not is_accounted_for(sample, rules)
    })

    expect ran.stderr.starts_with(unaccounted.map(sample => of_no_store(sample.code)).join(""))
    expect ran.stderr.count("belongs to no store, so") == unaccounted.size
    for more in ["-s 2", "--compare"] {
      expect not run_command("in {options} {more}").stderr.contains("belongs to no store, so")
    }
  })
}
