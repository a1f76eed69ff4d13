// Reads the calibration table from CSV. One bad row refuses the whole table, since skipping it
// would quietly give its readings an older calibration.

import csv
import time
import ./amount { Amount }
import ./calibration { Calibration, Sensor, Table }
import ./packet { Channel }

pub table Column | expected: LogLine {
  probe          | "a whole number from 0 to 4294967295"
  channel        | "a whole number from 0 to 7"
  effective      | "a date such as 2026-03-01, or a time with a zone such as 2026-03-01T14:30:00+01:00"
  offset         | "a number such as -0.25"
  scale          | "a number such as 0.0015 or 1.5e-3"
}

pub type Problem = missing_column(Column) | bad_cell(line: Size, Column) | duplicate(line: Size)

Problem is Shown {
  fn text(self) -> LogLine {
    match self {
      :missing_column(column) => "the header has no column named {column.name}"
      :bad_cell(line, column) => "line {line}: {column.name} must be {column.expected}"
      :duplicate(line) => "line {line}: an earlier row has the same probe, channel and date"
    }
  }
}

data Row { line: Size, cells: List<Text> }

data Entry { line: Size, sensor: Sensor, calibration: Calibration }

pub fn parse(text: Str) -> Table {
  rows = read_rows(text)
  header = rows.first() else fail Problem.missing_column(:probe)
  layout = Layout.of_header(header)
  table_of(rows[1..].map(row => layout.entry(row)))
}

// Leaves out the empty rows. csv.named_reader would refuse one that isn't as wide as the header,
// such as a line of spaces.
fn read_rows(text: Str) -> List<Row> {
  var reader = csv.reader(text, ','), rows = List<Row>()
  while reader.next() {
    if not reader.row.all(cell => cell.is_blank()) {
      rows.push(Row { line: reader.line, cells: reader.row })
    }
  }

  rows
}

// How many cells a row has, and where each column is among them.
data Layout { width: Size, probe: Size, channel: Size, effective: Size, offset: Size, scale: Size }

fn Layout.of_header(header: Row) -> Layout {
  Layout {
    width: header.cells.size,
    probe: find_column(header, :probe),
    channel: find_column(header, :channel),
    effective: find_column(header, :effective),
    offset: find_column(header, :offset),
    scale: find_column(header, :scale),
  }
}

fn find_column(header: Row, column: Column) -> Size {
  headings = header.cells.map(cell => cell.trim().lower_ascii())
  at = headings.find_where(heading => heading == column.name)
    else fail Problem.missing_column(column)
  if headings[at + 1..].any(heading => heading == column.name) {
    fail csv.ParseError { line: header.line, kind: :duplicate_column }
  }

  at
}

fn Layout.entry(self, row: Row) -> Entry {
  if row.cells.size != @width {
    fail csv.ParseError { line: row.line, kind: :wrong_cell_count }
  }

  sensor = Sensor {
    probe: row.cell(@probe, :probe, digits => u32.of(try digits.to_int())),
    channel: row.cell(@channel, :channel, digits => Channel.of(try digits.to_int())),
  }

  calibration = Calibration {
    effective: row.cell(@effective, :effective, parse_effective),
    offset: row.cell(@offset, :offset, Amount.parse),
    scale: row.cell(@scale, :scale, Amount.parse),
  }

  Entry { line: row.line, sensor, calibration }
}

fn Row.cell<T: Owned>(self, at: Size, column: Column, convert: fn(Str) -> T?) -> T {
  convert(@cells[at].trim()) else fail Problem.bad_cell(@line, column)
}

fn table_of(take entries: List<Entry>) -> Table {
  // Adding the oldest first keeps a long history from being shifted along for each row.
  entries.sort_by(entry => entry.calibration.effective)
  var calibrations = Table.new()
  for entry in entries {
    if not calibrations.add(entry.sensor, entry.calibration) { fail Problem.duplicate(entry.line) }
  }

  calibrations
}

// A date by itself begins at midnight UTC.
fn parse_effective(text: Str) -> Moment? {
  if time.Date.parse(text) is some(date) { date.start_of_day() } else { time.parse(text) }
}
