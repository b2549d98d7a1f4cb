// The command. It's the only module that reads or writes anything.
import cli
import file_details
import io
import system
import ./checker { BadRegister }
import ./extraction { Extracted, Extraction }
import ./layout_file { BadLayout }
import ./lines
import ./omitting { CantOmit, Omitted }
import ./report { Report }
import ./selection { UnknownStore }
import ./warnings
import ./writer

// Extracts chosen stores from a pipe-delimited sales register, as a complete smaller register.
data Options {
  register: cli.File,
  layout: cli.File,     // the file that describes the register's records
  stores: List<Text>,   // a store to extract
  omit: List<Text>,     // leave out the chain's records with this code, and all that's under them
  out: cli.File?,       // write here, and not to standard output
  compare: Bool,        // report the filed summaries that differ (all stores' if no --store)
  ignore_counts: Bool,  // accept a register whose own line counts are wrong
} where compare or stores.size > 0, "--store: has to be given at least once"

Options is cli.Cli {
  register as "REGISTER",
  layout as "-l --layout FILE",
  stores as "-s --store ID",
  omit as "--omit CODE",
  out as "-o --out FILE"
}

fn Options.inputs(self) -> List<Path> { [@register.path(), @layout.path()] }

// The extract, or else the report.
type Output {
  lines: List<List<u8>>,
  line_ending: Text,
  warnings: List<Text>,
  reports_differences: Bool = false,
}

type OutputIsInput {}
type OutputMayBeInput {}
type PrintsToInput {}

// Does all of a run but the writing.
fn prepare_output(options: Options) -> Output {
  claim never uses files except [files.read]

  has_piped_input = options.inputs().any(input => is_piped(input))
  if has_piped_input { check_out_replaces_nothing(options) }
  check_output_is_no_input(options)

  (extracted, line_ending) = read_register(options, start_extraction(options))
  output = output_of(options, extracted, line_ending)

  // Whatever fed the pipe may have made the file since, as `tee FILE` does.
  if has_piped_input { check_out_replaces_nothing(options) }
  output
}

// Reads the layout, and applies the options to it.
fn start_extraction(options: Options) -> Extraction {
  layout = layout_file.parse(layout_file.decode(io.read(options.layout.path())))
  var omitted = Omitted()
  for code in options.omit { omitted.add(layout, system.raw_name_bytes(code)) }
  stores = options.stores.map(store => system.raw_name_bytes(store))
  chosen = if stores.is_empty() { none } else { stores[..] }
  Extraction(layout, omitted, chosen, options.ignore_counts)
}

// Returns what's extracted, and how the register's lines end.
fn read_register(options: Options, take extraction: Extraction) -> (Extracted, Text) {
  var input = io.reader(options.register.path())
  line_ending = peek_line_ending(edit input)
  input.each_line(line => extraction.add(line))
  (extraction.finish(), line_ending)
}

// Returns how the first line ends, and leaves it unread.
fn peek_line_ending(edit input: io.Reader) -> Text {
  var wanted = 1
  while input.fill(wanted) >= wanted and not input.buffered().has('\n') {
    wanted = 2 * input.buffered().size
  }

  if input.buffered().cut('\n').0.ends_with("\r") { "\r\n" } else { "\n" }
}

fn output_of(options: Options, take extracted: Extracted, line_ending: Str) -> Output {
  messages = warnings.of_run(extracted, "{options.register}", is_report: options.compare)
  if not options.compare {
    return Output { lines: writer.write(take extracted.records), line_ending, warnings: messages }
  }

  report = Report.of(extracted.comparison, extracted.records)
  reports_differences = report.differences > 0
  Output { lines: take report.lines, line_ending, warnings: messages, reports_differences }
}

fn check_output_is_no_input(options: Options) {
  if options.out is some(out) {
    if io.is_same_file(out.path(), options.register.path()) { fail OutputIsInput {} }
    if io.is_same_file(out.path(), options.layout.path()) { fail OutputIsInput {} }
  } else if options.inputs().any(input => leads_to("/dev/stdout", input)) {
    fail PrintsToInput {}
  }
}

// Any file may be the one that a piped input comes from.
fn check_out_replaces_nothing(options: Options) {
  if options.out is some(out) and replaces_file(out.path()) { fail OutputMayBeInput {} }
}

// A pipe or a device doesn't say which file its bytes come from. Nor does a file that has no name,
// which a shell uses in place of a pipe for a long here-document.
fn is_piped(input: Path) -> Bool {
  found = file_details.metadata(input, follow: true) else return false
  found.kind is not :file | :folder or found.links == 0
}

// These are written in order and never replaced, even if the shell has pointed them at a file.
const stream_names: List<Text> = ["/dev/stdout", "/dev/stderr", "/dev/fd/1", "/dev/fd/2"]

fn replaces_file(out: Path) -> Bool {
  not stream_names.has(out.display()) and io.stat(out)?.kind == :file
}

// Whether a standard stream is this file, as after `>> FILE`. A terminal may be both read and
// written.
fn leads_to(stream: Path, path: Path) -> Bool {
  io.is_same_file(stream, path) and io.stat(path)?.kind == :file
}

fn write_output(output: Output, out: Path?) {
  claim if succeeds { io.save_or_print returned _ }

  io.save_or_print(
    out,
    add => for line in output.lines {
      add(line)
      add(output.line_ending)
    },
  )
}

fn exit_with(exit_code: u8, message: Str) -> u8 {
  io.report(exit_code, "store-extract: {system.unquoted_line(message)}")
}

fn warn(message: Str) {
  Log.line("store-extract: warning: {system.unquoted_line(message)}")
}

fn main() -> u8 {
  // The only file that's changed is the output, and not until the whole register is found sound.
  claim never uses files except [files.read, io.save_or_print]
  claim before io.save_or_print(_, _) { Extraction.finish returned _ and prepare_output returned _ }

  // A failure is never reported as a success.
  claim if prepare_output failed _ or io.save_or_print failed _ { result is not 0 | 4 }
  claim if result is 0 | 4 { write_output returned _ or cli.report called }

  // The output goes where --out says, once that's known not to be the register.
  claim before io.save_or_print(destination, _) {
    any cli.read<Options>(_, _, _, _, _) returned options {
      if options.out is some(out) {
        destination == out.path()
          and io.is_same_file(out.path(), options.register.path()) returned false
      } else {
        destination is none
      }
    }
  }

  options = cli.read<Options>("store-extract") catch e { return cli.report(e) }

  // Even a message would damage an input, so there's none. If an input can't be looked at, that's
  // reported below.
  if options.inputs().any(input => leads_to("/dev/stderr", input) catch _ { false }) { return 2 }

  // Nothing is written until the whole register has been read and found sound.
  output = prepare_output(options) catch e {
    return match e {
      BadRegister(bad) => exit_with(1, bad.describe("{options.register}"))
      UnknownStore(store) =>
        exit_with(1, "{options.register} has no store {lines.quoted(store.name)}")
      BadLayout(bad) => exit_with(2, "{options.layout}:{bad.line_number}: {bad.message}")
      CantOmit(bad) => exit_with(2, "can't omit {lines.quoted(bad.name)}: {bad.reason}")
      OutputIsInput(_) => exit_with(2, "--out names one of the input files")
      OutputMayBeInput(_) =>
        exit_with(2, "--out names a file that exists, and may be the piped input")
      PrintsToInput(_) => exit_with(2, "standard output is one of the input files")
      io.Error(reason) => exit_with(2, "{reason}")
    }
  }

  write_output(output, options.out?.path()) catch e {
    what = if options.compare { "report" } else { "extract" }
    return exit_with(3, "couldn't write the {what}: {e}")
  }

  for warning in output.warnings { warn(warning) }

  if output.reports_differences { 4 } else { 0 }
}
