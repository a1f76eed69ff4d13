// gasprobe CAPTURE --calibration TABLE
//
// Prints a capture's readings as CSV on standard output. Notices and a summary go to standard
// error.
import cli
import io
import system
import ./calibration { Table }
import ./calibration_file
import ./report

// Decodes a capture of gas probe packets (- for standard input) into calibrated readings, as CSV.
// Exits with 1 if it skipped damage or rejected a packet, and with 2 if it couldn't use its input.
data Options {
  capture: cli.FileOrDash,
  calibration: cli.File,  // a CSV file with the columns probe, channel, effective, offset and scale
}

Options is cli.Cli {
  capture as "CAPTURE", calibration as "-c --calibration TABLE"
}

// The ways that a run can fail. Each one holds the message for the user.
type Failure = bad_input(Text) | write_failed(Text)

fn read_table(file: cli.File) -> Table {
  claim before calibration_file.parse(text) {
    last io.Reader.read_all returned contents and text == contents.utf8_lossy()
  }

  bytes = io.reader(file.path()).read_all() catch e { fail Failure.bad_input("{e}") }

  // A spreadsheet may save a column of notes in another encoding. A cell that matters can't be
  // misread this way, since a replacement character is part of no number or date.
  calibration_file.parse(bytes.utf8_lossy()) catch e { fail Failure.bad_input("{file}: {e}") }
}

fn run(options: Options) -> report.Tally {
  // Nothing is printed until the whole table has loaded, and it's that table that's used.
  claim before io.with_stdout { calibration_file.parse returned _ }
  claim before report.decode(_, used, _, _, _) {
    any calibration_file.parse(_) returned loaded { identical(used, loaded) }
  }

  // All that was read of the capture is decoded, and only once.
  claim before report.decode(decoded, _, _, _, _) {
    last io.Reader.read_all returned bytes and decoded == bytes
  }

  claim report.decode.calls.size <= 1
  claim if succeeds {
    any report.decode returned outcome { result == outcome.tally }
  }

  calibrations = read_table(options.calibration)
  capture = io.reader_or_stdin(options.capture.path()).read_all() catch e {
    fail Failure.bad_input("{e}")
  }

  // A lost notice fails the run only at its end, so that it costs no readings.
  var tally = report.Tally {}, is_all_told = true
  io.with_stdout(write => {
    (tally, is_all_told) = print_report(capture, calibrations, write)
  }) catch e {
    fail Failure.write_failed("the output is incomplete: {e.text()}")
  }

  if not print_notice(tally.summary()) { is_all_told = false }
  if not is_all_told { fail Failure.write_failed("the notices are incomplete") }
  tally
}

// Also returns whether every notice was written.
fn print_report<E>(
  capture: [u8],
  calibrations: Table,
  write: fn([u8]) fails E,
) -> (report.Tally, Bool) {
  claim if succeeds { result.1 == (Stderr.write never returned :failed(_)) }

  var is_all_told = true
  outcome = report.decode(capture, calibrations, Map(), write, notice => {
    if not print_notice(notice) { is_all_told = false }
  })

  (outcome.tally, is_all_told)
}

// io.print_error would ignore a failed write. A notice holds no outside text, so needs no escaping.
fn print_notice(line: Str) -> Bool { Stderr.write("{line}\n") is :done }

// Prints the message on standard error, with any control characters escaped, and returns the code.
fn report_error(exit_code: u8, message: Str) -> u8 {
  io.report(exit_code, "gasprobe: {system.unquoted_line(message)}")
}

fn main() -> u8 {
  claim cli.read<Options> failed _ or run.calls.size == 1
  claim every run returned tally {
    result == if tally.is_clean() { 0 } else { 1 }
  }

  claim if run failed _ { result >= 2 }

  // A run never looks complete if a notice or the summary couldn't be written.
  claim if Stderr.write returned :failed(_) { result >= 2 }
  claim never uses Log except [Stderr.write, cli.report, report_error]

  options = cli.read<Options>("gasprobe", reject_repeats: true) catch e { return cli.report(e) }
  tally = run(options) catch failure {
    return match failure {
      :bad_input(message) => report_error(2, message)
      :write_failed(message) => report_error(3, message)
    }
  }

  if tally.is_clean() { 0 } else { 1 }
}
