// Reads the calibration table from CSV. One bad row refuses the whole table, since skipping it
// would quietly give its readings an older calibration.

import csv
import time
import ./amount { Amount }
import ./calibration { Calibration, Sensor, Table }
import ./packet { Channel }

pub table Column | expected: LogLine {
  probe          | "a whole number from 0 to 4294967295"
  channel        | "a whole number from 0 to 7"
  effective      | "a date such as 2026-03-01, or a time with a zone such as 2026-03-01T14:30:00+01:00"
  offset         | "a number such as -0.25"
  scale          | "a number such as 0.0015 or 1.5e-3"
}

pub type Problem = missing_column(Column) | bad_cell(line: Size, Column) | duplicate(line: Size)

Problem is Shown {
  fn text(self) -> LogLine {
    match self {
      :missing_column(column) => "the header has no column named {column.name}"
      :bad_cell(line, column) => "line {line}: {column.name} must be {column.expected}"
      :duplicate(line) => "line {line}: an earlier row has the same probe, channel and date"
    }
  }
}

data Entry { line: Size, sensor: Sensor, calibration: Calibration }

pub fn parse(text: Str) -> Table {
  // Adding the oldest first keeps a long history from being shifted along for each row.
  var entries = read_entries(text), calibrations = Table.new()
  entries.sort_by(entry => entry.calibration.effective)
  for entry in entries {
    if not calibrations.add(entry.sensor, entry.calibration) { fail Problem.duplicate(entry.line) }
  }

  calibrations
}

fn read_entries(text: Str) -> List<Entry> {
  var rows = csv.named_reader(text, ',')
  rows.rename_columns(name => name.trim().lower_ascii())
  for column in Column.all {
    if not rows.names.has(column.name) { fail Problem.missing_column(column) }
  }

  var entries = List<Entry>()
  while rows.next() {
    // This is how a spreadsheet saves an empty row.
    if rows.row.all(each => each.is_blank()) { continue }

    sensor = Sensor {
      probe: cell(rows, :probe, digits => u32.of(try digits.to_int())),
      channel: cell(rows, :channel, digits => Channel.of(try digits.to_int())),
    }

    row = Calibration {
      effective: cell(rows, :effective, parse_effective),
      offset: cell(rows, :offset, Amount.parse),
      scale: cell(rows, :scale, Amount.parse),
    }

    entries.push(Entry { line: rows.line, sensor, calibration: row })
  }

  entries
}

fn cell<T: Owned>(rows: csv.Reader, column: Column, convert: fn(Str) -> T?) -> T {
  text = rows.get(column.name) else panic("the header was checked for every column")
  convert(text.trim()) else fail Problem.bad_cell(rows.line, column)
}

// A date by itself begins at midnight UTC.
fn parse_effective(text: Str) -> Moment? {
  if time.Date.parse(text) is some(date) { date.start_of_day() } else { time.parse(text) }
}
