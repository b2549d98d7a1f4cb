// What the command's tests expect it to print. The warnings are in the order that a run gives them.
import server/scenarios { CommandResult }

pub fn refused(exit_code: Int, message: Str) -> CommandResult {
  CommandResult { exit_code, stderr: "store-extract: {message}\n" }
}

fn warning(message: Str) -> Text { "store-extract: warning: {message}\n" }

// Returns the warning for each fault, which is given with its line number.
pub fn miscounted(faults: [Str]) -> Text { faults.map(fault => warning("in:{fault}")).join("") }

// Returns the warning for each of these codes.
pub fn of_no_store(codes: Str) -> Text {
  why = "belongs to no store, so it's copied as it is and may show other stores' figures"
  codes.words().map(code => warning("{code} {why}")).join("")
}

pub fn missing_parent(whose: Str, parent: Str, summary: Str) -> Text {
  warning("{whose} has no {parent}, so {summary} leaves out its C170 records")
}

pub fn differs(what: Str, sums: Str) -> Text {
  warning("{what} differs from what was filed in {sums} (see --compare)")
}

pub const e200_uncompared =
  warning("E200 wasn't compared, since it covers the whole chain and some stores weren't chosen")

pub const heading = "|LINE|STORE|CODE|GROUP|FIELD|FILED|REBUILT|DIFFERENCE|PARENT|\n"

pub const no_differences = heading + "|END|0|\n"
