// Which statuses cancel a receipt.
import server/scenarios { CommandResult, read_file_bytes, run_command }
import ../helpers { Encoding, recounted, unpacked }
import ../main { with_files }
import ./inputs { edited, example_extract, example_layout, example_register, example_with }
import ./messages { no_differences }

test "a receipt is canceled however its status is padded, and keeps its bytes" with scenarios {
  status = ("|02|1002|", "|{each("2", "02 ", "002")}|1002|"[..])
  with_files(example_layout, example_with([status]), () => {
    expect run_command("in -l layout -s 001 -s 003")
      == CommandResult { stdout: edited(example_extract, [status]) }
    expect run_command("in -l layout --compare") == CommandResult { stdout: no_differences }
  })
}

test "statuses match by value however long they are, but 20 and an empty one don't" with scenarios {
  added = unpacked("""
    C100|1||2|3002|05122026|10,00 C170|SABAO|1|10,00|5102|10|1,00
    C100|1||02_|3003|05122026|20,00 C170|SABAO|1|20,00|5102|10|2,00
    C100|1||\t003|3004|05122026|40,00 C170|SABAO|1|40,00|5102|10|4,00
    C100|1||20|3005|05122026|80,00 C170|SABAO|1|80,00|5102|10|8,00
    C100|1|||3006|05122026|160,00 C170|SABAO|1|160,00|5102|10|16,00
    C100|1||0000000000000000000000002|3007|05122026|320,00 C170|SABAO|1|320,00|5102|10|32,00
    """)

  summarized = added
    .replace("|10|8,00|\n", "|10|8,00|\n|C190|5102|10,00|80,00|8,00|\n")
    .replace("|10|16,00|\n", "|10|16,00|\n|C190|5102|10,00|160,00|16,00|\n")
  with_files(example_layout, recounted(example_with([("|C990|25|", "{added}|C990|25|")])), () => {
    ran = run_command("in -l layout -s 003")
    expect ran.exit_code == 0 and ran.stdout.contains("{summarized}|C990|20|\n")
    expect ran.stdout.contains("|E110|1|10,00|240,00|24,00|\n|E200|1|265,80|28,64|\n")
  })
}

test "a status with an accent cancels a receipt in a Latin-1 register" with scenarios {
  layout = edited(example_layout, [("is 02 03", "is NÃO")])
  status = ("|02|1002|", "|NÃO|1002|")
  with_files(layout, Encoding.latin1.encode(example_with([status])), () => {
    expect run_command("in -l layout -s 001 -s 003 -o out") == CommandResult {}
    expect read_file_bytes("out") == Encoding.latin1.encode(edited(example_extract, [status]))
  })
}

test "a layout whose statuses would cancel the wrong receipts is refused" with scenarios {
  statuses = each("'02'", "02;03", "02-05", "not 00", "<> 00")
  with_files(edited(example_layout, [("is 02 03", "is {statuses}")]), example_register, () => {
    ran = run_command("in -l layout -s 001")
    expect ran.exit_code == 2 and ran.stdout == ""
    expect ran.stderr.starts_with("store-extract: layout:23: ")
  })
}
