// gasprobe CAPTURE --calibration TABLE [--state FILE] [--probe ID]
//
// Prints a capture's readings as CSV on standard output. Notices and a summary go to standard
// error.
import cli
import file_details
import io
import system
import ./calibration { Table }
import ./calibration_file
import ./freshness { State }
import ./notice { Notice }
import ./report { Outcome }
import ./state_file
import ./whole_number

// Decodes a capture of gas probe packets (- for standard input) into calibrated readings, as CSV.
// Exits with 1 if it skipped damage or rejected a packet, and with 2 if it couldn't use its input.
data Options {
  capture: cli.FileOrDash,
  calibration: cli.File,  // a CSV file with the columns probe, channel, effective, offset and scale
  state: cli.File?,  // a file that carries each probe's last accepted packet on to the next run
  probe: ProbeId?,  // print only this probe's readings, and never create or change the state file
}

Options is cli.Cli {
  capture as "CAPTURE",
  calibration as "-c --calibration TABLE",
  state as "--state FILE",
  probe as "--probe ID"
}

// An option that's a plain u32 would be allowed a sign.
data ProbeId { number: u32 }

ProbeId is Shown {
  fn text(self) -> Text { "{@number}" }
}

ProbeId is FromText {
  misfit = "must be {whole_number.description}"

  fn read(text: Str) -> ProbeId? {
    claim if result is some(id) { id.number == value_of_digits(text, 10) }

    ProbeId { number: try whole_number.parse_digits(text) }
  }
}

// The ways that a run can fail, with the message for the user if there's anywhere to print it.
type Failure = bad_input(Text) | write_failed(Text) | refused_silently

// Saving the state would replace whatever had been printed into its file.
fn check_outputs(options: Options) {
  file = options.state else return

  // This refusal would go into the file too, and a run with --probe must never change it.
  if is_same_file(file.path(), "/dev/stderr") {
    if options.probe is not none { fail Failure.refused_silently }
    fail Failure.bad_input("{file}: standard error goes to the state file: delete this line")
  }

  if is_same_file(file.path(), "/dev/stdout") {
    fail Failure.bad_input("{file}: standard output goes to the state file")
  }
}

// One input could use up a stream, and leave the other looking empty.
fn check_inputs(options: Options) {
  capture: Path = options.capture.path() else "/dev/stdin"
  check_distinct(capture, options.calibration.path(), "the capture and the table")
  if options.state is some(file) {
    check_distinct(capture, file.path(), "the capture and the state file")
    check_distinct(options.calibration.path(), file.path(), "the table and the state file")
  }
}

fn check_distinct(first: Path, second: Path, both: Str) {
  if is_same_file(first, second) { fail Failure.bad_input("{both} are the same file or stream") }
}

fn is_same_file(first: Path, second: Path) -> Bool {
  io.is_same_file(first, second) catch e { fail Failure.bad_input("{e}") }
}

// The notices about the files wait here until all three have loaded, since a run that's refused
// gives none.
data Inputs { capture: List<u8>, calibrations: Table, known: State, notices: List<Notice> }

fn read_inputs(options: Options) -> Inputs {
  (calibrations, table_notice) = read_table(options.calibration)
  saved = if options.state is some(file) { read_state(file.path()) } else { none }
  capture = io.reader_or_stdin(options.capture.path()).read_all() catch e {
    fail Failure.bad_input("{e}")
  }

  var notices = List<Notice>()
  if options.state is not none and saved is none {
    notices.push(if options.probe is none { :new_state_file } else { :no_state_file_yet })
  }

  if table_notice is some(told) { notices.push(told) }

  Inputs { capture, calibrations, known: saved else Map(), notices }
}

fn read_table(file: cli.File) -> (Table, Notice?) {
  claim before calibration_file.parse(text) {
    last io.Reader.read_all returned contents and text == contents.utf8_lossy()
  }

  bytes = io.reader(file.path()).read_all() catch e { fail Failure.bad_input("{e}") }

  // A spreadsheet may save a column of notes in another encoding. A cell that matters can't be
  // misread this way, since a replacement character is part of no number or date.
  calibrations = calibration_file.parse(bytes.utf8_lossy()) catch e {
    fail Failure.bad_input("{file}: {e}")
  }

  (calibrations, if bytes.ends_with("\n") { none } else { :table_may_be_cut })
}

// Returns none if the file has yet to be made.
fn read_state(path: Path) -> State? {
  // Only a missing file starts afresh. Otherwise the state is all that the file says.
  claim if succeeds and result is none { io.read failed io.Error { reason: :missing, .. } }
  claim if succeeds and result is some(known) {
    last state_file.parse returned parsed and identical(known, parsed)
  }

  claim before state_file.parse(text) {
    last io.read returned contents and text == contents.utf8_lossy()
  }

  bytes = io.read(path) catch e {
    if e.reason is not :missing { fail Failure.bad_input("{e}") }
    check_folder_of(path)
    return none
  }

  state_file.parse(bytes.utf8_lossy()) catch e { fail Failure.bad_input("{path}: {e}") }
}

// Opens the folder that a save would write in. io.exists would be denied, since the limits list
// only the file.
fn check_folder_of(path: Path) {
  file_details.with_parent(file_details.resolve_link(path), (_, _) => {}) catch e {
    fail Failure.bad_input("{path}: can't open its folder: {e.reason}")
  }
}

fn run(options: Options) -> report.Tally {
  // Nothing is printed until the whole table has loaded, and it's that table that's used.
  claim before io.with_stdout { calibration_file.parse returned _ }
  claim before report.decode(_, used, _, _, _, _) {
    any calibration_file.parse(_) returned loaded { identical(used, loaded) }
  }

  // All that was read of the capture is decoded, and only once.
  claim before report.decode(decoded, _, _, _, _, _) {
    last io.Reader.read_all returned bytes and decoded == bytes
  }

  claim report.decode.calls.size <= 1
  claim if succeeds {
    any report.decode returned outcome { result == outcome.tally }
  }

  // The capture starts from the state file, which has loaded before anything is printed.
  claim before io.with_stdout { options.state is none or read_state returned _ }
  claim before report.decode(_, _, start, _, _, _) {
    if last read_state returned some(loaded) { identical(start, loaded) } else { start.is_empty() }
  }

  // The probe that's shown is the one that was asked for, if any was.
  claim before report.decode(_, _, _, chosen, _, _) { chosen == options.probe?.number }

  // Looking at one probe saves nothing, however the run ends.
  claim if options.probe is not none { io.save never called }

  // Nothing is remembered until every reading and notice, and the summary, has been written.
  claim before io.save {
    io.with_stdout returned _ and Stderr.write never returned :failed(_)
  }

  claim before io.save(_, text, _) {
    last report.decode returned decoded
      and last NoticePrinter.print(_, line) returned _
      and line == decoded.tally.summary()
      and text == state_file.format(decoded.state)
  }

  // The outputs come first, since any other refusal could be printed into the state file.
  check_outputs(options)
  check_inputs(options)

  outcome = print_report(read_inputs(options), options.probe?.number)

  // This has to come last, or a packet could be remembered whose readings were lost.
  if options.probe is none and options.state is some(file) {
    save_state(file.path(), outcome.state)
  }

  outcome.tally
}

// Prints the readings, the notices and the summary, and fails unless all of them were written.
fn print_report(inputs: Inputs, only: u32?) -> Outcome {
  claim if succeeds { Stderr.write never returned :failed(_) }

  var printer = NoticePrinter {}
  for told in inputs.notices {
    invariant printer.has_lost_a_line == (Stderr.write returned :failed(_))

    printer.print(told.text())
  }

  outcome = print_readings(inputs, only, edit printer)
  printer.print(outcome.tally.summary())
  if printer.has_lost_a_line { fail Failure.write_failed("the notices are incomplete") }

  outcome
}

fn print_readings(inputs: Inputs, only: u32?, edit printer: NoticePrinter) -> Outcome {
  claim if succeeds {
    printer.has_lost_a_line == (old printer.has_lost_a_line or Stderr.write returned :failed(_))
  }

  var outcome: Outcome? = none
  io.with_stdout(write => {
    outcome = report.decode(
      inputs.capture,
      inputs.calibrations,
      inputs.known,
      only,
      write,
      line => printer.print(line),
    )
  }) catch e {
    fail Failure.write_failed("the output is incomplete: {e.text()}")
  }

  outcome else panic("with_stdout always calls its closure")
}

// Prints on standard error. A line that's lost doesn't stop the run, so that it costs no readings.
type NoticePrinter { has_lost_a_line: Bool = false }

// io.print_error would ignore a failed write. A notice holds no outside text, so needs no escaping.
fn NoticePrinter.print(edit self, line: Str) {
  if Stderr.write("{line}\n") is not :done { @has_lost_a_line = true }
}

fn save_state(path: Path, state: State) {
  io.save(path, state_file.format(state)) catch e {
    fail Failure.write_failed("the state couldn't be saved: {e}")
  }
}

// Prints the message on standard error, with any control characters escaped, and returns the code.
fn report_error(exit_code: u8, message: Str) -> u8 {
  io.report(exit_code, "gasprobe: {system.unquoted_line(message)}")
}

fn main() -> u8 {
  claim cli.read<Options> failed _ or run.calls.size == 1
  claim every run returned tally {
    result == if tally.is_clean() { 0 } else { 1 }
  }

  claim if run failed _ { result >= 2 }

  // A run never looks complete if a notice or the summary couldn't be written.
  claim if Stderr.write returned :failed(_) { result >= 2 }
  claim never uses Log except [Stderr.write, cli.report, report_error]

  // The state is saved by just the runs that have a state file, show every probe and finish, and
  // only ever whole.
  claim if io.save returned _ { result <= 1 }
  claim every run(given) returned _ {
    (given.state is not none and given.probe is none) == (io.save returned _)
  }

  claim never uses files except [files.read, io.save, file_details.with_parent]

  options = cli.read<Options>("gasprobe", reject_repeats: true) catch e { return cli.report(e) }
  tally = run(options) catch failure {
    return match failure {
      :bad_input(message) => report_error(2, message)
      :write_failed(message) => report_error(3, message)
      :refused_silently => 2
    }
  }

  if tally.is_clean() { 0 } else { 1 }
}
