// These tests run the real main on a simulated machine.
import server/scenarios { CommandResult, check_all_or_nothing, read_file, read_file_bytes }
import server/scenarios { run_command, write_file }
import ./command/inputs { edited, example_extract, example_layout, example_register, example_with }
import ./command/inputs { extract_north, small_layout, small_register }
import ./command/messages { differs, no_differences, refused }
import ./helpers { Encoding, recounted, unpacked }

// The layout is in the file `layout`, and the register in `in`.
pub fn with_files(layout: [u8], register: [u8], scene: fn()) {
  scenarios.run(main, autostart: false, files: [("layout", layout), ("in", register)], scene)
}

test "the extract is printed or saved" with scenarios {
  with_files(small_layout, small_register, () => {
    expect run_command(extract_north) == CommandResult { stdout: small_register }
    expect run_command("{extract_north} -o out") == CommandResult {}
    expect read_file("out") == small_register
  })
}

test "the stores have to be named, and to exist" with scenarios {
  with_files(small_layout, small_register, () => {
    expect run_command("{extract_north} --store south") == refused(1, `in has no store "south"`)
    expect run_command("in -l layout")
      == refused(2, "--store: has to be given at least once (see --help)")
  })
}

test "Latin-1 and CR LF are kept, however long the first line is" with scenarios {
  name = concat(["S", [u8(0xe3)], "o".repeat(each(1, 4086, 4087, 4088, 70_000))])
  windows = small_register.replace("\n", "\r\n").bytes.replace("Chain", name)
  with_files(small_layout, windows, () => {
    expect run_command("{extract_north} -o out") == CommandResult {}
    expect read_file_bytes("out") == windows
  })
}

test "a CR inside the first line doesn't change how lines end" with scenarios {
  odd = small_register.replace("Chain", "Ch\rain")
  with_files(small_layout, odd, () => {
    expect run_command(extract_north) == CommandResult { stdout: odd }
  })
}

test "a register that ends within its first line is refused" with scenarios {
  with_files(small_layout, "", () => {
    expect run_command(extract_north) == refused(1, "in:1: the register ends before its 9999")
    write_file("in", "|0000|Chain|")
    expect run_command(extract_north) == refused(1, "in:2: the register ends before its 9999")
  })
}

test "a bad register leaves the output as it was" with scenarios {
  with_files(small_layout, small_register.replace("|9999|19|\n", ""), () => {
    write_file("out", "earlier")
    expect run_command("{extract_north} -o out")
      == refused(1, "in:19: the register ends before its 9999")
    expect read_file("out") == "earlier"
  })
}

test "a second register isn't taken for part of the first one's signature" with scenarios {
  with_files(small_layout, small_register, () => {
    signature = concat(["SBRCAAEPDR", [u8(0x30), 0x82, '\n', 0xff, 0]])
    write_file("in", concat([small_register, signature]))
    expect run_command(extract_north) == CommandResult { stdout: small_register }
    write_file("in", concat([small_register, signature, small_register]))
    expect run_command(extract_north) == refused(1, "in:21: there's more after 9999")
  })
}

test "the output can't replace an input" with scenarios {
  with_files(small_layout, small_register, () => {
    expect run_command("{extract_north} -o {each("in", "./in", "layout")} {each("", "--compare")}")
      == refused(2, "--out names one of the input files")
    expect read_file("in") == small_register and read_file("layout") == small_layout
  })
}

test "files that can't be used are reported" with scenarios {
  with_files(small_layout, small_register, () => {
    expect run_command("{extract_north} -o nowhere/out")
      == refused(3, `couldn't write the extract: "nowhere/out": no such file or folder`)
    write_file("layout", "record 0000 has\nrecord 0000 has")
    expect run_command(extract_north) == refused(2, "layout:2: 0000 is declared twice")
    io.remove("layout")
    expect run_command(extract_north) == refused(2, `"layout": no such file or folder`)
  })
}

test "whatever fails, the saved extract or report is whole or absent" with scenarios {
  save = "{extract_north} -o out {each("", "--compare")}"
  with_files(small_layout, small_register, () => check_all_or_nothing(save))
}

test "the example in README.md" with scenarios {
  with_files(example_layout, example_register, () => {
    expect run_command("in --layout layout --store 001 --store 003")
      == CommandResult { stdout: example_extract }
    expect run_command("in --layout layout -s 001 -s 002 -s 003")
      == CommandResult { stdout: example_register }
  })
}

test "a status with an accent cancels a receipt in a Latin-1 register" with scenarios {
  layout = edited(example_layout, [("is 02 03", "is NÃO")])
  status = ("|02|1002|", "|NÃO|1002|")
  with_files(layout, Encoding.latin1.encode(example_with([status])), () => {
    expect run_command("in -l layout -s 001 -s 003 -o out") == CommandResult {}
    expect read_file_bytes("out") == Encoding.latin1.encode(edited(example_extract, [status]))
  })
}

test "a layout whose statuses would cancel the wrong receipts is refused" with scenarios {
  statuses = each("'02'", "02;03", "02-05", "not 00", "<> 00")
  with_files(edited(example_layout, [("is 02 03", "is {statuses}")]), example_register, () => {
    ran = run_command("in -l layout -s 001")
    expect ran.exit_code == 2 and ran.stdout == ""
    expect ran.stderr.starts_with("store-extract: layout:23: ")
  })
}

test "receipts under a padded store name aren't left out in silence" with scenarios {
  with_files(example_layout, example_with([("|C010|003|", "|C010|003 |")]), () => {
    expect run_command("in -l layout -s 003 {each("", "--ignore-counts", "-o out")}") == refused(
      1,
      `in:39: store "003 " wasn't chosen, but differs from "003" only by spaces or tabs at the ends`,
    )
    expect read_file("out") is none
  })
}

test "both spellings of a store may be chosen, and are then two stores" with scenarios {
  padded = example_with([("|C010|003|", "|C010|003 |"), ("|E010|003|", "|E010|003 |")])
  with_files(example_layout, padded, () => {
    expect run_command("in -l layout -s 001 -s 002 -s 003 -s '003 '")
      == CommandResult { stdout: padded }
  })
}

test "fixed text with an accent is refused, whichever the layout's own encoding" with scenarios {
  layout = edited(example_layout, [("C100.OPERATION sum", `"Operação" sum`)])
  input = Encoding.latin1.encode(example_with([("Pao", "Pão")]))
  with_files(each(Encoding.all).encode(layout), input, () => {
    ran = run_command("in -l layout -s 001 -o out")
    expect ran.exit_code == 2 and ran.stderr.starts_with("store-extract: layout:35: ")
    expect read_file_bytes("out") is none
  })
}

test "a receipt is canceled however its status is padded, and keeps its bytes" with scenarios {
  status = ("|02|1002|", "|{each("2", "02 ", "002")}|1002|"[..])
  with_files(example_layout, example_with([status]), () => {
    expect run_command("in -l layout -s 001 -s 003")
      == CommandResult { stdout: edited(example_extract, [status]) }
    expect run_command("in -l layout --compare") == CommandResult { stdout: no_differences }
  })
}

test "statuses match by value however long they are, but 20 and an empty one don't" with scenarios {
  added = unpacked("""
    C100|1||2|3002|05122026|10,00 C170|SABAO|1|10,00|5102|10|1,00
    C100|1||02_|3003|05122026|20,00 C170|SABAO|1|20,00|5102|10|2,00
    C100|1||\t003|3004|05122026|40,00 C170|SABAO|1|40,00|5102|10|4,00
    C100|1||20|3005|05122026|80,00 C170|SABAO|1|80,00|5102|10|8,00
    C100|1|||3006|05122026|160,00 C170|SABAO|1|160,00|5102|10|16,00
    C100|1||0000000000000000000000002|3007|05122026|320,00 C170|SABAO|1|320,00|5102|10|32,00
    """)

  summarized = added
    .replace("|10|8,00|\n", "|10|8,00|\n|C190|5102|10,00|80,00|8,00|\n")
    .replace("|10|16,00|\n", "|10|16,00|\n|C190|5102|10,00|160,00|16,00|\n")
  with_files(example_layout, recounted(example_with([("|C990|25|", "{added}|C990|25|")])), () => {
    ran = run_command("in -l layout -s 003")
    expect ran.exit_code == 0 and ran.stdout.contains("{summarized}|C990|20|\n")
    expect ran.stdout.contains("|E110|1|10,00|240,00|24,00|\n|E200|1|265,80|28,64|\n")
  })
}

test "a blank store is refused as an empty one is, whichever stores are chosen" with scenarios {
  (store, line) = each(("003", 39), ("002", 32))
  options = each("-s 003", "-s 001 --ignore-counts", "-s 001 -s ' '", "--compare")
  input = example_with([("|C010|{store}|", "|C010|{each("", " ", "\t ")}|")])
  with_files(example_layout, input, () => {
    expect run_command("in -l layout {options}")
      == refused(1, "in:{line}: C010 has no store in STORE")
  })
}
