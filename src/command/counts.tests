// A register whose own counts are wrong is refused, or else warned of with --ignore-counts.
import server/scenarios { CommandResult, run_command, write_file }
import ../main { with_files }
import ./inputs { example_layout, example_with, extract_north, layout_without_e200s_rule }
import ./inputs { small_layout, small_register }
import ./messages { differs, miscounted, of_no_store, refused }

test "openers, closers and the census are rebuilt" with scenarios {
  stale = small_register.replace("|C001|0|", "|C001|1|").replace("|C990|3|", "|C990|7|")
  with_files(small_layout, stale.replace("|9900|C010|1|\n", ""), () => {
    expect run_command(extract_north) == refused(1, "in:6: C990 counts 7 lines, but there are 3")
    stderr = miscounted([
      "6: C990 counts 7 lines, but there are 3",
      "17: 9990 counts 13 lines, but there are 12",
      "18: 9999 counts 19 lines, but there are 18",
      "18: the census counts 0 of C010, but the register has 1",
      "18: the census counts 10 of 9900, but the register has 9",
    ])

    expect run_command("{extract_north} --ignore-counts")
      == CommandResult { stdout: small_register, stderr }
  })
}

test "each wrong count that's ignored is warned of, before any other warning" with scenarios {
  faults = miscounted([
    "42: C990 counts 25 lines, but there are 24",
    "81: 9999 counts 82 lines, but there are 81",
    "81: the census counts 3 of C010, but the register has 2",
  ])

  with_files(example_layout, example_with([("|C010|002|\n", "")]), () => {
    ran = run_command("in -l layout -s 001 --ignore-counts")
    expect ran.exit_code == 0 and ran.stdout.contains("|77|") and ran.stdout.contains("|2001|")
    expect ran.stderr == faults + differs(`E110 of store "001"`, "4 sums")

    write_file("layout", layout_without_e200s_rule())
    expect run_command("in -l layout -s 001 --ignore-counts").stderr
      == faults + of_no_store("E200") + differs(`E110 of store "001"`, "4 sums")
  })
}

type Slip = wrong_count | not_a_count | not_a_code | unused_code | repeated | deleted
type LineIndex = Int where 0 <= it <= 18

// Makes each slip in that line of the small register, if it's a line that can have it.
fn with_slips(slips: [(LineIndex, Slip)]) -> List<Text> {
  var rows = small_register.lines().map(line => line.split('|').map(field => Text(field)))
  for (index, slip) in slips {
    at = index % rows.size
    is_listing = rows[at][1] == "9900"
    if not is_listing and not rows[at][1].ends_with("990") and rows[at][1] != "9999" { continue }
    count_at = rows[at].size - 2
    match slip {
      :wrong_count => rows[at][count_at] = "{index / 2}"
      :not_a_count => rows[at][count_at] = ["", "-1", "9999999999999999999"][index % 3]
      :not_a_code if is_listing => rows[at][2] = "C1"
      :unused_code if is_listing => rows[at][2] = "C400"
      :repeated if is_listing => rows.insert(at, copy rows[at])
      :deleted if is_listing => _ = rows.remove(at)
      else => {}
    }
  }

  rows.map(row => row.join("|"))
}

// A plain model of what's wrong with a register's counts.
fn count_faults(input: [Text]) -> List<Text> {
  rows = input.map(line => line.split('|').list())
  var faults = List<Text>(), listed = List<(Str, Int?)>()
  for at, row in rows {
    (code, filed) = (row[1], row[row.size - 2])
    if code != "9900" and code != "9999" and not code.ends_with("990") { continue }
    count = filed.parse_digits(10)
    if code == "9900" and row[2].size != 4 {
      faults.push("{at + 1}: \"{row[2]}\" isn't a record code")
    }

    if count is none { faults.push("{at + 1}: \"{filed}\" isn't a count") }
    if code != "9900" {
      found = rows.count(other => code == "9999" or other[1][0] == code[0])
      if count is some(total) and total != found {
        faults.push("{at + 1}: {code} counts {total} lines, but there are {found}")
      }
    } else if listed.any(earlier => earlier.0 == row[2]) {
      faults.push("{at + 1}: the census lists {row[2]} twice")
    } else if row[2].size == 4 {
      listed.push((row[2], count))
    }
  }

  var codes = List<Str>()
  for code in rows.map(row => row[1]) + listed.map(each => each.0) { codes.push_unique(code) }
  for code in codes {
    found = rows.count(row => row[1] == code)
    count = if listed.first_where(each => each.0 == code) is some(first) {
      first.1
    } else {
      some(0)
    }

    if count is some(total) and total != found {
      faults.push("{rows.size}: the census counts {total} of {code}, but the register has {found}")
    }
  }

  faults
}

test "every fault in the counts is warned of, and without --ignore-counts the first refuses the run" (
  slips: List<(LineIndex, Slip)>,
  compares: Bool,
) with scenarios {
  input = with_slips(slips)
  faults = count_faults(input)
  run = if compares { "{extract_north} --compare" } else { Text(extract_north) }
  with_files(small_layout, small_register, () => {
    sound = run_command(run)
    write_file("in", input.join("\n"))
    expect run_command("{run} --ignore-counts")
      == CommandResult { stdout: sound.stdout, stderr: miscounted(faults.map(fault => fault[..])) }
    expect run_command(run)
      == if faults.first() is some(first) { refused(1, "in:{first}") } else { sound }
  })
}
