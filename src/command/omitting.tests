// What --omit leaves out, and what it refuses to.
import server/scenarios { CommandResult, read_file, run_command }
import ../helpers { recounted, unpacked }
import ../main { with_files }
import ./inputs { head_office_layout, head_office_register }
import ./messages { differs, heading, missing_parent, no_differences, of_no_store, refused }

test "omitted records are left out, and the closers and the census count what's left"
    with scenarios {
  stdout = unpacked("""
    0000|Bom_Dia
    0001|0 0200|ARROZ|Arroz_branco 0990|4
    C001|0 C010|001 C100|1001 C170|ARROZ|14,00 C190|14,00 C990|6
    E001|0 E100|122026 E200|14,00 E990|4
    H001|0 H005|31122026|800,00 H010|Norte|300,00 H010|Sul|500,00 H990|5
    9001|0 9900|0000|1 9900|0001|1 9900|0200|1 9900|0990|1 9900|C001|1 9900|C010|1 9900|C100|1
    9900|C170|1 9900|C190|1 9900|C990|1 9900|E001|1 9900|E100|1 9900|E200|1 9900|E990|1 9900|H001|1
    9900|H005|1 9900|H010|2 9900|H990|1 9900|9001|1 9900|9900|22 9900|9990|1 9900|9999|1 9990|25
    9999|44
    """)

  with_files(head_office_layout, head_office_register, () => {
    expect run_command("in -l layout -s 001 --omit 0100 --omit E500 --omit 0100")
      == CommandResult { stdout, stderr: of_no_store("E100 H005 H010") }
  })
}

test "a block that's left with no records stays, and its opener says 1" with scenarios {
  stdout = unpacked("""
    0000|Bom_Dia
    0001|0 0100|Contabil_Sul 0200|LEITE|Leite_integral 0990|5
    C001|0 C010|002 C100|2001 C170|LEITE|6,00 C190|6,00 C990|6
    E001|0 E100|122026 E200|6,00 E500|987654,32 E990|5
    H001|1 H990|2
    9001|0 9900|0000|1 9900|0001|1 9900|0100|1 9900|0200|1 9900|0990|1 9900|C001|1 9900|C010|1
    9900|C100|1 9900|C170|1 9900|C190|1 9900|C990|1 9900|E001|1 9900|E100|1 9900|E200|1 9900|E500|1
    9900|E990|1 9900|H001|1 9900|H990|1 9900|9001|1 9900|9900|22 9900|9990|1 9900|9999|1 9990|25
    9999|43
    """)

  with_files(head_office_layout, head_office_register, () => {
    expect run_command("in -l layout -s 002 --omit H005")
      == CommandResult { stdout, stderr: of_no_store("0100 E100 E500") }
  })
}

test "a record can be omitted without its parent, as can a summary or an unused code"
    with scenarios {
  stdout = unpacked("""
    0000|Bom_Dia
    0001|0 0100|Contabil_Sul 0200|ARROZ|Arroz_branco 0200|LEITE|Leite_integral 0990|6
    C001|0 C010|001 C100|1001 C170|ARROZ|14,00 C190|14,00 C010|002 C100|2001 C170|LEITE|6,00
    C190|6,00 C990|10
    E001|0 E100|122026 E500|987654,32 E990|4
    H001|0 H005|31122026|800,00 H990|3
    9001|0 9900|0000|1 9900|0001|1 9900|0100|1 9900|0200|2 9900|0990|1 9900|C001|1 9900|C010|2
    9900|C100|2 9900|C170|2 9900|C190|2 9900|C990|1 9900|E001|1 9900|E100|1 9900|E500|1 9900|E990|1
    9900|H001|1 9900|H005|1 9900|H990|1 9900|9001|1 9900|9900|22 9900|9990|1 9900|9999|1 9990|25
    9999|48
    """)

  with_files(head_office_layout, head_office_register, () => {
    expect run_command("in -l layout -s 001 -s 002 --omit H010 --omit H500 --omit E200")
      == CommandResult { stdout }
  })
}

test "an omitted summary isn't reported or warned of, and LINE is still the register's"
    with scenarios {
  input = head_office_register.replace("|C190|6,00|", "|C190|6,50|").replace("|20,00|", "|20,50|")
  stdout = "{heading}|13|002|C190||AMOUNT|6,50|6,00|-0,50|C100|2001|\n|END|1|\n"
  omit = each("--omit 0100 --omit E100", "--omit E200")
  with_files(head_office_layout, input, () => {
    expect run_command("in -l layout --compare {omit}") == CommandResult { exit_code: 4, stdout }
    expect run_command("in -l layout --compare -s 001 {omit}")
      == CommandResult { stdout: no_differences }
    expect run_command("in -l layout -s 001 -s 002 -o out {omit}")
      == CommandResult { stderr: differs(`C190 of store "002"`, "1 sum") }
  })
}

test "an omitted summary isn't warned of for lacking a parent" with scenarios {
  input = recounted(head_office_register.replace("|E100|122026|\n|E200|20,00|\n", ""))
  with_files(head_office_layout, input, () => {
    extract = "in -l layout -s 001 -o out"
    stderr = of_no_store("0100 E500 H005 H010")
    expect run_command(extract)
      == CommandResult { stderr: stderr + missing_parent("the extract", "E100", "E200") }
    expect run_command("{extract} --omit {each("E100", "E200")}") == CommandResult { stderr }
  })
}

test "a code that can't be omitted is named, and nothing is written" with scenarios {
  (code, reason) = each(
    ("C170", "it belongs to a store"),
    ("h005", "it isn't a record code"),
    ("0000", "it's part of the register's frame"),
    ("9900", "the layout doesn't declare it"),
    ("0200", `the C170 on line 10 needs the 0200 "ARROZ"`),
  )

  with_files(head_office_layout, head_office_register, () => {
    expect run_command("in -l layout -s 001 --omit {code} {each("", "--compare", "-o out")}")
      == refused(2, "can't omit \"{code}\": {reason}")
    expect read_file("out") is none
  })
}

test "omitted lines are still checked, and counted in the register's own totals" with scenarios {
  (damaged, message) = each(
    ("|H010|Norte|\n", "in:24: H010 should have 2 fields, but has 1"),
    ("", "in:25: H990 counts 5 lines, but there are 4"),
  )

  input = head_office_register.replace("|H010|Norte|300,00|\n", damaged)
  with_files(head_office_layout, input, () => {
    expect run_command("in -l layout -s 001 --omit H005") == refused(1, message)
  })
}
