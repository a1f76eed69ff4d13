// Reads the calibration table from CSV. One bad row refuses the whole table, since skipping it
// would quietly give its readings an older calibration.

import csv
import time
import ./amount { Amount }
import ./calibration { Calibration, Scale, Sensor, Table }
import ./packet { Channel }
import ./whole_number

pub table Column | expected: LogLine {
  probe          | whole_number.description
  channel        | "a whole number from 0 to 7"
  effective      | "a date such as 2026-03-01, or a time with a zone such as 2026-03-01T14:30:00+01:00"
  offset         | "a number such as -0.25"
  scale          | "a number such as 0.0015 or 1.5e-3"
}

pub type Problem =
  | missing_column(Column)
  | bad_cell(line: Size, Column)
  | zero_scale(line: Size)
  | duplicate(line: Size)
  | hidden_row(line: Size)

Problem is Shown {
  fn text(self) -> LogLine {
    match self {
      :missing_column(column) => "the header has no column named {column.name}"
      :bad_cell(line, column) => "line {line}: {column.name} must be {column.expected}"
      :zero_scale(line) => "line {line}: scale can't be zero: is there a decimal comma?"
      :duplicate(line) => "line {line}: an earlier row has the same probe, channel and date"
      :hidden_row(line) =>
        "line {line}: a quote isn't closed until a later line, and seems to enclose another row"
    }
  }
}

data Row { line: Size, cells: List<Text> }

data Entry { line: Size, sensor: Sensor, calibration: Calibration }

// Whether a row has this sensor and calibration, each part of them under its own heading.
spec fn Row.says(self, header: Row, sensor: Sensor, calibration: Calibration) -> Bool {
  @cells.size == header.cells.size
    and parsed_int(@under(header, "probe").trim()) == Int(sensor.probe)
    and parsed_int(@under(header, "channel").trim()) == sensor.channel
    and parse_effective(@under(header, "effective").trim()) == calibration.effective
    and Amount.parse(@under(header, "offset").trim()) == calibration.offset
    and Amount.parse(@under(header, "scale").trim()) == calibration.scale
}

spec fn Row.under(self, header: Row, heading: [u8]) -> Str {
  at = header.position_of(heading) else return ""
  if at < @cells.size { @cells[at] } else { "" }
}

spec fn Row.position_of(self, heading: [u8]) -> Int? {
  @cells.find_where(cell => cell.trim().lower_ascii() == heading)
}

// Whether the table has each row after the header under that row's own sensor, and nothing else.
spec fn is_loaded(rows: [Row], calibrations: Table) -> Bool {
  rows.size > 0
    and every row in rows[1..] {
      any sensor: Sensor {
        any each in calibrations.calibrations(sensor) { row.says(rows[0], sensor, each) }
      }
    }
    and every sensor: Sensor {
      every each in calibrations.calibrations(sensor) {
        any row in rows[1..] { row.says(rows[0], sensor, each) }
      }
    }
}

pub fn parse(text: Str) -> Table {
  claim if succeeds { is_loaded(read_rows(text), result) }

  rows = read_rows(text)
  if rows.first_where(row => row.cells.any(cell => hides_a_row(cell))) is some(row) {
    fail Problem.hidden_row(row.line)
  }

  header = rows.first() else fail Problem.missing_column(:probe)
  layout = Layout.of_header(header)
  load(rows[1..].map(row => layout.entry(row)))
}

// The rows of some CSV that have anything in them, by the csv library's definition of the format.
spec fn filled_rows(text: [u8]) -> [List<List<u8>>] {
  csv.table_of(text, ',')
    .filter(cells => not cells.all(cell => utf8_chars(cell).all(is_blank_char)))
}

// Leaves out the empty rows. csv.named_reader would refuse one that isn't as wide as the header,
// such as a line of spaces.
fn read_rows(text: Str) -> List<Row> {
  spec filled = filled_rows(csv.without_bom(text, true))
  claim if succeeds { csv.has_same_cells(result.map(row => row.cells), filled) }

  var reader = csv.reader(text, ','), rows = List<Row>()
  while reader.next() {
    invariant reader.separator_byte() == ',' and not reader.is_exact()
    invariant rows.size <= filled.size and filled[rows.size..] == filled_rows(reader.remaining())
    invariant csv.has_same_cells(rows.map(row => row.cells), filled[..rows.size])

    if not reader.row.all(cell => cell.is_blank()) {
      rows.push(Row { line: reader.line, cells: reader.row })
    }
  }

  rows
}

// Two stray quotes in a column of notes, such as ditto marks, make one cell of all that's between
// them. That's valid CSV, and so is a real note of several lines, so this looks for what any row
// would leave in the cell: a line break, the commas between its columns, and its date.
fn hides_a_row(cell: Str) -> Bool {
  cell.has('\n')
    and cell.count(",") >= Column.all.size - 1
    and cell.split_in(ascii_set(",\n")).any(piece => parse_effective(piece.trim()) is not none)
}

// How many cells a row has, and where each column is among them.
data Layout { width: Size, probe: Size, channel: Size, effective: Size, offset: Size, scale: Size }

spec fn Layout.describes(self, header: Row) -> Bool {
  @width == header.cells.size
    and header.position_of("probe") == @probe
    and header.position_of("channel") == @channel
    and header.position_of("effective") == @effective
    and header.position_of("offset") == @offset
    and header.position_of("scale") == @scale
}

fn Layout.of_header(header: Row) -> Layout {
  claim if succeeds { result.describes(header) }

  Layout {
    width: header.cells.size,
    probe: find_column(header, :probe),
    channel: find_column(header, :channel),
    effective: find_column(header, :effective),
    offset: find_column(header, :offset),
    scale: find_column(header, :scale),
  }
}

fn find_column(header: Row, column: Column) -> Size {
  claim if succeeds { header.position_of(column.name) == result }

  headings = header.cells.map(cell => cell.trim().lower_ascii())
  at = headings.find_where(heading => heading == column.name)
    else fail Problem.missing_column(column)
  if headings[at + 1..].any(heading => heading == column.name) {
    fail csv.ParseError { line: header.line, kind: :duplicate_column }
  }

  at
}

fn Layout.entry(self, row: Row) -> Entry {
  claim if succeeds {
    every header: Row {
      if @describes(header) { row.says(header, result.sensor, result.calibration) }
    }
  }

  if row.cells.size != @width {
    fail csv.ParseError { line: row.line, kind: :wrong_cell_count }
  }

  // These two may have a sign, as in +101 or -0, so whole_number.parse_digits wouldn't do.
  sensor = Sensor {
    probe: row.cell(@probe, :probe, signed => u32.of(try signed.to_int())),
    channel: row.cell(@channel, :channel, signed => Channel.of(try signed.to_int())),
  }

  calibration = Calibration {
    effective: row.cell(@effective, :effective, parse_effective),
    offset: row.cell(@offset, :offset, Amount.parse),
    scale: Scale.of(row.cell(@scale, :scale, Amount.parse)) else fail Problem.zero_scale(row.line),
  }

  Entry { line: row.line, sensor, calibration }
}

fn Row.cell<T: Owned>(self, at: Size, column: Column, convert: fn(Str) -> T?) -> T {
  convert(@cells[at].trim()) else fail Problem.bad_cell(@line, column)
}

fn load(take entries: List<Entry>) -> Table {
  claim if succeeds {
    every entry in old entries { result.calibrations(entry.sensor).has(entry.calibration) }
  }

  claim if succeeds {
    every sensor: Sensor {
      every each in result.calibrations(sensor) {
        any entry in old entries { entry.sensor == sensor and entry.calibration == each }
      }
    }
  }

  // Adding the oldest first keeps a long history from being shifted along for each row.
  entries.sort_by(entry => entry.calibration.effective)
  var calibrations = Table.new()
  for entry in entries {
    if not calibrations.add(entry.sensor, entry.calibration) { fail Problem.duplicate(entry.line) }
  }

  calibrations
}

// A date by itself begins at midnight UTC.
fn parse_effective(text: Str) -> Moment? {
  if time.Date.parse(text) is some(date) { date.start_of_day() } else { time.parse(text) }
}
