// Which names of stores are accepted.
import server/scenarios { CommandResult, read_file, run_command }
import ../main { with_files }
import ./inputs { example_layout, example_with, extract_north, small_layout, small_register }
import ./messages { differs, refused }

test "the stores have to be named, and to exist" with scenarios {
  with_files(small_layout, small_register, () => {
    expect run_command("{extract_north} --store south") == refused(1, `in has no store "south"`)
    expect run_command("in -l layout")
      == refused(2, "--store: has to be given at least once (see --help)")
  })
}

test "receipts under a padded store name aren't left out in silence" with scenarios {
  with_files(example_layout, example_with([("|C010|003|", "|C010|003 |")]), () => {
    expect run_command("in -l layout -s 003 {each("", "--ignore-counts", "-o out")}") == refused(
      1,
      `in:39: store "003 " wasn't chosen, but differs from "003" only by spaces or tabs at the ends`,
    )
    expect read_file("out") is none
  })
}

test "both spellings of a store may be chosen, and are then two stores" with scenarios {
  padded = example_with([("|C010|003|", "|C010|003 |"), ("|E010|003|", "|E010|003 |")])
  with_files(example_layout, padded, () => {
    expect run_command("in -l layout -s 001 -s 002 -s 003 -s '003 '")
      == CommandResult { stdout: padded }
  })
}

test "a blank store is refused as an empty one is, whichever stores are chosen" with scenarios {
  (store, line) = each(("003", 39), ("002", 32))
  options = each("-s 003", "-s 001 --ignore-counts", "-s 001 -s ' '", "--compare")
  input = example_with([("|C010|{store}|", "|C010|{each("", " ", "\t ")}|")])
  with_files(example_layout, input, () => {
    expect run_command("in -l layout {options}")
      == refused(1, "in:{line}: C010 has no store in STORE")
  })
}
