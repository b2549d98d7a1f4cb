// These tests run the real main on a simulated machine, and are about the files that it reads and
// writes. Those in command/ run it in the same way, with a file for each other topic.
import server/scenarios { CommandResult, check_all_or_nothing, read_file, read_file_bytes }
import server/scenarios { run_command, write_file }
import ./command/inputs { edited, example_extract, example_layout, example_register, example_with }
import ./command/inputs { extract_north, small_layout, small_register }
import ./command/messages { refused }
import ./helpers { Encoding }

// The layout is in the file `layout`, and the register in `in`.
pub fn with_files(layout: [u8], register: [u8], scene: fn()) {
  scenarios.run(main, autostart: false, files: [("layout", layout), ("in", register)], scene)
}

test "the extract is printed or saved" with scenarios {
  with_files(small_layout, small_register, () => {
    expect run_command(extract_north) == CommandResult { stdout: small_register }
    expect run_command("{extract_north} -o out") == CommandResult {}
    expect read_file("out") == small_register
  })
}

test "Latin-1 and CR LF are kept, however long the first line is" with scenarios {
  name = concat(["S", [u8(0xe3)], "o".repeat(each(1, 4086, 4087, 4088, 70_000))])
  windows = small_register.replace("\n", "\r\n").bytes.replace("Chain", name)
  with_files(small_layout, windows, () => {
    expect run_command("{extract_north} -o out") == CommandResult {}
    expect read_file_bytes("out") == windows
  })
}

test "a CR inside the first line doesn't change how lines end" with scenarios {
  odd = small_register.replace("Chain", "Ch\rain")
  with_files(small_layout, odd, () => {
    expect run_command(extract_north) == CommandResult { stdout: odd }
  })
}

test "a register that ends within its first line is refused" with scenarios {
  with_files(small_layout, "", () => {
    expect run_command(extract_north) == refused(1, "in:1: the register ends before its 9999")
    write_file("in", "|0000|Chain|")
    expect run_command(extract_north) == refused(1, "in:2: the register ends before its 9999")
  })
}

test "a bad register leaves the output as it was" with scenarios {
  with_files(small_layout, small_register.replace("|9999|19|\n", ""), () => {
    write_file("out", "earlier")
    expect run_command("{extract_north} -o out")
      == refused(1, "in:19: the register ends before its 9999")
    expect read_file("out") == "earlier"
  })
}

test "a second register isn't taken for part of the first one's signature" with scenarios {
  with_files(small_layout, small_register, () => {
    signature = concat(["SBRCAAEPDR", [u8(0x30), 0x82, '\n', 0xff, 0]])
    write_file("in", concat([small_register, signature]))
    expect run_command(extract_north) == CommandResult { stdout: small_register }
    write_file("in", concat([small_register, signature, small_register]))
    expect run_command(extract_north) == refused(1, "in:21: there's more after 9999")
  })
}

test "the output can't replace an input" with scenarios {
  with_files(small_layout, small_register, () => {
    expect run_command("{extract_north} -o {each("in", "./in", "layout")} {each("", "--compare")}")
      == refused(2, "--out names one of the input files")
    expect read_file("in") == small_register and read_file("layout") == small_layout
  })
}

test "files that can't be used are reported" with scenarios {
  with_files(small_layout, small_register, () => {
    expect run_command("{extract_north} -o nowhere/out")
      == refused(3, `couldn't write the extract: "nowhere/out": no such file or folder`)
    write_file("layout", "record 0000 has\nrecord 0000 has")
    expect run_command(extract_north) == refused(2, "layout:2: 0000 is declared twice")
    io.remove("layout")
    expect run_command(extract_north) == refused(2, `"layout": no such file or folder`)
  })
}

test "whatever fails, the saved extract or report is whole or absent" with scenarios {
  save = "{extract_north} -o out {each("", "--compare")}"
  with_files(small_layout, small_register, () => check_all_or_nothing(save))
}

test "the example in README.md" with scenarios {
  with_files(example_layout, example_register, () => {
    expect run_command("in --layout layout --store 001 --store 003")
      == CommandResult { stdout: example_extract }
    expect run_command("in --layout layout -s 001 -s 002 -s 003")
      == CommandResult { stdout: example_register }
  })
}

test "fixed text with an accent is refused, whichever the layout's own encoding" with scenarios {
  layout = edited(example_layout, [("C100.OPERATION sum", `"Operação" sum`)])
  input = Encoding.latin1.encode(example_with([("Pao", "Pão")]))
  with_files(each(Encoding.all).encode(layout), input, () => {
    ran = run_command("in -l layout -s 001 -o out")
    expect ran.exit_code == 2 and ran.stderr.starts_with("store-extract: layout:35: ")
    expect read_file_bytes("out") is none
  })
}
