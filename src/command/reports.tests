// What --compare reports, and how an extraction warns of the same differences.
import server/scenarios { CommandResult, read_file, read_file_bytes, run_command, write_file }
import ../helpers { Encoding, recounted, unpacked }
import ../main { with_files }
import ./inputs { example_layout, example_register, example_with, item_of_003, small_register }
import ./inputs { taxes_of_003 }
import ./messages { differs, e200_uncompared, heading, miscounted, missing_parent, no_differences }
import ./messages { refused }

fn without_3001s_item() -> Text { recounted(example_with([(item_of_003, "")])) }

const lost_from_c190 = """
  |40|003|C190|CFOP=5102 RATE=18,00|AMOUNT|25,80|0,00|-25,80|C100|1||00|3001|05122026|25,80|
  |40|003|C190|CFOP=5102 RATE=18,00|TAX|4,64|0,00|-4,64|C100|1||00|3001|05122026|25,80|

  """

const lost_from_e110 = """
  |51|003|E110|OPERATION=1 RATE=18,00|AMOUNT|25,80|0,00|-25,80|E010|003|
  |51|003|E110|OPERATION=1 RATE=18,00|TAX|4,64|0,00|-4,64|E010|003|

  """

test "a report is printed or saved, and its differences make the exit code 4" with scenarios {
  compare = "in -l layout -s 003 -s 001 --compare"
  stdout = "{heading}{lost_from_c190}{lost_from_e110}|END|4|\n"
  with_files(example_layout, without_3001s_item(), () => {
    expect run_command(compare) == CommandResult { exit_code: 4, stdout, stderr: e200_uncompared }
    expect run_command("{compare} -o out")
      == CommandResult { exit_code: 4, stderr: e200_uncompared }
    expect read_file("out") == stdout
    expect run_command("{compare} -o nowhere/out")
      == refused(3, `couldn't write the report: "nowhere/out": no such file or folder`)
  })
}

test "an extraction warns of differences, and still succeeds" with scenarios {
  stdout = """
    |0000|01122026|31122026|Supermercados Bom Dia|
    |0001|0|
    |0140|003|Aeroporto|
    |0990|4|
    |C001|0|
    |C010|003|
    |C100|1||00|3001|05122026|25,80|
    |C990|4|
    |E001|0|
    |E010|003|
    |E990|3|
    |9001|0|

    """
    + "0000 0001 0140 0990 C001 C010 C100 C990 E001 E010 E990 9001".words()
      .map(code => "|9900|{code}|1|\n")
      .join("")
    + "|9900|9900|15|\n|9900|9990|1|\n|9900|9999|1|\n|9990|18|\n|9999|29|\n"
  stderr = differs(`C190 of store "003"`, "2 sums") + differs(`E110 of store "003"`, "2 sums")
  with_files(example_layout, without_3001s_item(), () => {
    expect run_command("in -l layout -s 003") == CommandResult { stdout, stderr }
    expect run_command("in -l layout -s 001 -s 002 -o out") == CommandResult {}
    expect run_command("in -l layout -s 001 -s 002 -s 003 -o out")
      == CommandResult { stderr: stderr + differs("E200", "2 sums") }
  })
}

test "with no --store, every store is compared" with scenarios {
  of_chain = """
    |43||E200|OPERATION=1|AMOUNT|66,70|40,90|-25,80|E001|0|
    |43||E200|OPERATION=1|TAX|9,22|4,58|-4,64|E001|0|

    """

  with_files(example_layout, example_register, () => {
    expect run_command("in -l layout --compare") == CommandResult { stdout: no_differences }
    write_file("in", without_3001s_item())
    expect run_command("in -l layout --compare") == CommandResult {
      exit_code: 4,
      stdout: heading + lost_from_c190 + of_chain + lost_from_e110 + "|END|6|\n",
    }
  })
}

test "every store includes each spelling of a name, in its own bytes, or may be none"
    with scenarios {
  input =
    without_3001s_item().replace("|C010|003|", "|C010|São |").replace("|0140|002|", "|0140|São|")
  with_files(example_layout, Encoding.latin1.encode(input), () => {
    expect run_command("in -l layout --compare -o out") == CommandResult { exit_code: 4 }
    saved = read_file_bytes("out") else panic("the report is saved")
    expect Encoding.latin1.decode(saved)
      .starts_with(heading + lost_from_c190.replace("|003|", "|São |"))

    write_file("layout", "record 0000 has NAME\nrecord C010 has NOTE")
    write_file("in", small_register)
    expect run_command("in -l layout --compare") == CommandResult { stdout: no_differences }
  })
}

test "rows that agree by value don't differ, and other stores' amounts aren't read" with scenarios {
  input = example_with([
    (
      "|C190|5102|7,00|22,00|1,54|\n|C190|5102|18,00|12,90|2,32|\n",
      "|C190|5102|18|12,9|2,320|\n|C190|5102|7|14|0,98|\n|C190|5102|7,000|8,00|0,56|\n",
    ),
    ("|C010|002|", "|C190|5102|7,00|0,00||\n|C010|002|"),
    ("|LEITE|1|6,00|", "|LEITE|1|six|"),
  ])

  with_files(example_layout, recounted(input), () => {
    expect run_command("in -l layout -s 001 --compare")
      == CommandResult { stdout: no_differences, stderr: e200_uncompared }
  })
}

test "a report has each kind of difference, with the register's line endings" with scenarios {
  input = example_with([
    ("|C190|1102|7,00|200,00|14,00|", "|C190|1102|7,00|200,00|14.00|"),
    (
      "|C190|5102|7,00|22,00|1,54|\n|C190|5102|18,00|12,90|2,32|\n",
      "|C190|5405|18|12,90|2,32|\n|C190|5102|7,00|22,00|1,55|\n",
    ),
    ("|C010|002|", "|C190|5102|7,00|18,50|1,30|\n|C010|002|"),
    ("|E200|0|", "|E110|1|18,00|25,80|4,64|\n|E200|0|"),
  ])

  expected = heading + """
    |21|001|C190|CFOP=1102 RATE=7,00|TAX|14.00|14,00||C100|0|F1|00|881|01122026|200,00|
    |24|001|C190|CFOP=5102 RATE=7,00|TAX|1,55|1,54|-0,01|C100|1||00|1001|02122026|34,90|
    |24|001|C190|CFOP=5102 RATE=18,00|AMOUNT|0,00|12,90|12,90|C100|1||00|1001|02122026|34,90|
    |24|001|C190|CFOP=5102 RATE=18,00|TAX|0,00|2,32|2,32|C100|1||00|1001|02122026|34,90|
    |24|001|C190|CFOP=5405 RATE=18,00|AMOUNT|12,90|0,00|-12,90|C100|1||00|1001|02122026|34,90|
    |24|001|C190|CFOP=5405 RATE=18,00|TAX|2,32|0,00|-2,32|C100|1||00|1001|02122026|34,90|
    |30|001|C190|CFOP=5102 RATE=7,00|AMOUNT|18,50|0,00|-18,50|C100|1||02|1002|02122026|18,50|
    |30|001|C190|CFOP=5102 RATE=7,00|TAX|1,30|0,00|-1,30|C100|1||02|1002|02122026|18,50|
    |53|003|E110|OPERATION=1 RATE=18,00|AMOUNT|51,60|25,80|-25,80|E010|003|
    |53|003|E110|OPERATION=1 RATE=18,00|TAX|9,28|4,64|-4,64|E010|003|
    |END|10|

    """

  with_files(example_layout, recounted(input).replace("\n", "\r\n"), () => {
    expect run_command("in -l layout -s 001 -s 002 -s 003 --compare")
      == CommandResult { exit_code: 4, stdout: expected.replace("\n", "\r\n") }
  })
}

test "fixed text, plain totals and a summary of no store's records are compared" with scenarios {
  layout = """
    record 0000 has COMPANY
    record C010 has STORE
      store STORE
    record C170 under C010 has TAX
    record C180 under C010 has KIND TAX
      summarizes C170 as "ICMS" sum(TAX)
    record C190 under C010 has TAX
      summarizes C170 as sum(TAX)
    record H010 has VALUE
    record H020 has VALUE
      summarizes H010 as sum(VALUE)
    """

  input = unpacked("""
    0000|Chain 0001|1 0990|3
    C001|0 C010|001 C170|1,005 C170|-0,50 C190|0,51 C180|ISS|0,505 C010|002 C170|9,00 C010|003
    C990|10
    H001|0 H010|100,00 H020|90,00 H990|4
    """)

  stdout = heading + """
    |5|001|C180|KIND=ICMS|TAX|0,00|0,505|0,505|C010|001|
    |5|001|C180|KIND=ISS|TAX|0,505|0,00|-0,505|C010|001|
    |5|001|C190||TAX|0,51|0,505|-0,005|C010|001|
    |14||H020||VALUE|90,00|100,00|10,00|H001|0|
    |END|4|

    """

  with_files(layout, recounted(input), () => {
    expect run_command("in -l layout -s 001 -s 003 --compare")
      == CommandResult { exit_code: 4, stdout }
  })
}

test "whatever refuses the extract refuses the report" with scenarios {
  damage = each(
    ("|C170|SABAO|2|", "|C170|SOAP|2|"),
    ("|2|25,80|", "|2|25.80|"),
    ("|E010|002|", "|E010|003|"),
    ("|C010|003|", "|C010|003 |"),
    ("|003|", "|004|"),
    ("|C990|25|", "|C990|24|"),
  )

  with_files(example_layout, example_with([damage]), () => {
    refusal = run_command("in -l layout -s 003")
    expect refusal.exit_code == 1 and refusal.stdout == ""
    expect run_command("in -l layout -s 003 --compare") == refusal
  })
}

test "a report still warns of a missing parent, which isn't a difference" with scenarios {
  with_files(example_layout, recounted(example_with([(taxes_of_003, "")])), () => {
    stderr = missing_parent(`store "003"`, "E010", "E110") + e200_uncompared
    expect run_command("in -l layout -s 003 --compare")
      == CommandResult { stdout: no_differences, stderr }
  })
}

test "a report warns of ignored counts too, but a run that fails doesn't" with scenarios {
  faults = miscounted([
    "42: C990 counts 25 lines, but there are 24",
    "81: 9999 counts 82 lines, but there are 81",
    "81: the census counts 8 of C170, but the register has 7",
  ])

  compare = "in -l layout -s 003 --compare --ignore-counts"
  with_files(example_layout, example_with([(item_of_003, "")]), () => {
    expect run_command(compare) == CommandResult {
      exit_code: 4,
      stdout: "{heading}{lost_from_c190}{lost_from_e110}|END|4|\n",
      stderr: faults + e200_uncompared,
    }

    expect run_command("{compare} -s 404") == refused(1, `in has no store "404"`)
    expect run_command("{compare} -o nowhere/out")
      == refused(3, `couldn't write the report: "nowhere/out": no such file or folder`)
  })
}
