// The text of the state file, which carries each probe on from one capture to the next. One bad row
// refuses the whole file, since skipping it would quietly let that probe's readings in twice.

import time
import ./freshness { LastPacket, Position, State }
import ./whole_number

const header = "probe,boot,sequence,time"

pub table Column | expected: LogLine {
  probe          | whole_number.description
  boot           | whole_number.description
  sequence       | whole_number.description
  time           | "written like 2026-03-01T23:50:00Z, from 1970 to 2106-02-07T06:28:15Z"
}

pub type Problem =
  | empty
  | wrong_header(line: Size)
  | wrong_cell_count(line: Size)
  | bad_cell(line: Size, Column)
  | duplicate(line: Size)

Problem is Shown {
  fn text(self) -> LogLine {
    match self {
      :empty => "the file is empty"
      :wrong_header(line) => "line {line}: the header must be probe,boot,sequence,time"
      :wrong_cell_count(line) => "line {line}: a row must have 4 cells"
      :bad_cell(line, column) => "line {line}: {column.name} must be {column.expected}"
      :duplicate(line) => "line {line}: an earlier row has the same probe"
    }
  }
}

pub fn format(state: State) -> Text {
  claim result.bytes
    == "probe,boot,sequence,time\n".bytes
      + freshness.by_probe(state).flat_map(entry => row(entry.key, entry.value).bytes)

  var text = "{header}\n"
  for entry in freshness.by_probe(state) { text.add(row(entry.key, entry.value)) }
  text
}

fn row(probe: u32, last: LastPacket) -> Text {
  "{probe},{last.position.boot},{last.position.sequence},{time.Timestamp.of(last.measured_at)}\n"
}

// Whether a line has these values, each in its own column.
spec fn says(line: [u8], probe: u32, last: LastPacket) -> Bool {
  cells = line.parts(',')
  cells.size == 4
    and value_of_digits(cells[0], 10) == probe
    and value_of_digits(cells[1], 10) == last.position.boot
    and value_of_digits(cells[2], 10) == last.position.sequence
    and time.parsed_timestamp(cells[3]) is some((seconds, nanos, _))
    and last.measured_at.micros() == seconds * 1_000_000 + nanos / 1000
}

// No cell can need quotes, so each line is a row, and a stray quote can't hide one.
pub fn parse(text: Str) -> State {
  // Each row is loaded under its own probe, and nothing else is.
  claim if succeeds {
    every line in text.lines() {
      line.is_empty() or line == header or any probe, last in result { says(line, probe, last) }
    }
  }

  claim if succeeds {
    every probe, last in result {
      any line in text.lines() { says(line, probe, last) }
    }
  }

  lines = text.lines()
  header_at = lines.find_where(line => not line.is_empty()) else fail Problem.empty
  if lines[header_at] != header { fail Problem.wrong_header(header_at + 1) }

  var state: State = Map()
  for at in header_at + 1..lines.size {
    if lines[at].is_empty() { continue }
    (probe, last) = parse_row(lines[at], at + 1)
    if state.has(probe) { fail Problem.duplicate(at + 1) }
    state[probe] = last
  }

  state
}

fn parse_row(text: Str, line: Size) -> (u32, LastPacket) {
  claim if succeeds { says(text, result.0, result.1) }

  cells = text.split(',').list()
  if cells.size != 4 { fail Problem.wrong_cell_count(line) }

  probe = whole_number.parse_digits(cells[0]) else fail Problem.bad_cell(line, :probe)
  boot = whole_number.parse_digits(cells[1]) else fail Problem.bad_cell(line, :boot)
  sequence = whole_number.parse_digits(cells[2]) else fail Problem.bad_cell(line, :sequence)
  measured_at = parse_time(cells[3]) else fail Problem.bad_cell(line, :time)
  (probe, LastPacket { position: Position { boot, sequence }, measured_at })
}

// Takes only a time that a packet could hold, written just as `row` would write it.
fn parse_time(cell: Str) -> Moment? {
  moment = try time.parse(cell)
  seconds = try u32.of(moment.seconds())
  if cell == "{time.Timestamp.of(Moment.from_seconds(seconds))}" { moment } else { none }
}
