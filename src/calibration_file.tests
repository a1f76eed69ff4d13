import random

const header = "probe,channel,effective,offset,scale\n"

// What 100 counts on probe 7's channel 2 come to at this time.
fn concentration_at(text: Str, when: Str) -> Text? {
  calibrations = parse(text)
  moment = time.parse(when) else panic("that's a time")
  chosen = try calibrations.in_effect(Sensor { probe: 7, channel: 2 }, moment)
  chosen.concentration(100).text()
}

fn problem_in(text: Str) -> Problem? {
  _ = parse(text) catch Problem(problem) { return problem }
  none
}

test "a date begins at midnight UTC, and a time in its own zone" {
  text = "{header}7,2,2026-03-01T14:30:00+01:00,0,2\n7,2,2026-03-01,-1,0.5\n"
  expect concentration_at(text, "2026-02-28T23:59:59Z") is none
  expect concentration_at(text, "2026-03-01T00:00:00Z") == "49"
  expect concentration_at(text, "2026-03-01T13:29:59Z") == "49"
  expect concentration_at(text, "2026-03-01T13:30:00Z") == "200"
}

test "a table from a spreadsheet" {
  text = "\u{feff}Scale, Offset,Note,Effective,Channel,Probe\r\n"
    + "5E-01, 3 ,\"methane, %\",2026-03-01,2,007\r\n,,,,,\r\n\r\n"
  expect concentration_at(text, "2026-03-02T00:00:00Z") == "53"
}

test "a probe or a channel may have a sign" {
  expect concentration_at("{header}+7,+2,2026-03-01,0,1\n", "2026-03-02T00:00:00Z") == "100"
  expect parse("{header}0,0,2026-03-01,0,1\n-0,-0,2026-03-01,0,2\n") fails Problem.duplicate(3)
}

test "an empty row is ignored wherever it is, however many cells it has" {
  empty = each("   ", "\t", ",,", ",,,,", " , ,,,,,,")
  text = "{empty}\n{header}{empty}\n7,2,2026-03-01,0,1\n{empty}"
  expect concentration_at(text, "2026-03-02T00:00:00Z") == "100"
  expect parse("{text}\n7,2,2026-03-02,0,x\n") fails Problem.bad_cell(6, :scale)
}

test "a column that's needed may come only once, and any other may repeat" {
  expect parse("\nScale,{header}") fails csv.ParseError { line: 2, kind: :duplicate_column }
  expect concentration_at("note,note,{header}a,b,7,2,2026-03-01,0,1", "2026-03-02T00:00:00Z")
    == "100"
}

test "a row that's short of a cell is refused" {
  expect parse("note,{header}7,2,2026-03-01,0,1\n") fails csv.ParseError {
    line: 2,
    kind: :wrong_cell_count,
  }
}

test "a table may have no rows, but it needs every column" {
  expect concentration_at(header, "2026-03-02T00:00:00Z") is none
  expect parse("") fails Problem.missing_column(:probe)
  expect parse("probe,channel,effective,offset\n") fails Problem.missing_column(:scale)
}

test "a bad cell is refused with its line and column" {
  for (row, column) in [
    ("-1,2,2026-03-01,0,1", Column.probe),
    ("4294967296,2,2026-03-01,0,1", :probe),
    ("7,8,2026-03-01,0,1", :channel),
    ("7,2,2026-02-30,0,1", :effective),
    ("7,2,01/03/2026,0,1", :effective),
    ("7,2,2026-03-01T12:00:00,0,1", :effective),
    ("7,2,2026-03-01,,1", :offset),
    ("7,2,2026-03-01,0,NaN", :scale),
  ] {
    expect problem_in("{header}1,1,2026-01-01,0,1\n{row}\n") == Problem.bad_cell(3, column)
  }
}

test "a decimal comma isn't read as two cells" {
  expect parse("{header}7,2,2026-03-01,0,1,5\n") fails csv.ParseError { line: 2, .. }
}

test "a scale is refused just when its digits are all zeros, however it's written" {
  digits = each("0", "000", "0.", ".0", "0.000", "1", "010", "0.001", ".10")
  scale = each("", "-", "+", " ") + digits + each("", "e0", "E5", "e-999", "e+999")
  is_zero = not digits.has('1')
  expect problem_in("{header}7,2,2026-03-01,0,1\n9,0,2106-01-01,0,{scale}\n")
    == if is_zero { some(Problem.zero_scale(3)) } else { none }
}

test "ditto marks in the notes don't hide a row" {
  text = """
    probe,channel,effective,offset,scale,note
    7,2,2026-01-01,0,1,methane
    7,2,2026-02-01,0,2,\"
    7,2,2026-03-01,0,3,\"
    """
  expect problem_in(text) == Problem.hidden_row(3)
}

test "two rows for one moment are refused, however it's written" {
  expect parse(
    "{header}7,2,2026-03-01,0,1\n7,2,2026-03-01T01:00:00+01:00,0,2\n"
  ) fails Problem.duplicate(3)
}

type Few = Int where 0 <= it <= 2
type Factor = Int where 1 <= it <= 255
data Written { probe: Few, channel: Few, day: Few, offset: i8, scale: Factor }

// With so few sensors and days, rows often share some of them, and sometimes all.
test "a table in any order is refused only for a tie" (written: List<Written>, seed: u32) {
  var order = [0, 1, 2, 3, 4], rng = random.new(seed)
  rng.shuffle(edit order)
  names = ["probe", "channel", "effective", "offset", "scale"]
  var text = order.map(at => names[at]).join(",")
  for row in written {
    cells = [
      "{row.probe}",
      "{row.channel}",
      "1970-01-0{row.day + 1}",
      "{row.offset}",
      "{row.scale}",
    ]
    text.add("\n{order.map(at => cells[at]).join(",")}")
  }

  keys = Set.of(written.map(row => (row.probe, row.channel, row.day)))
  if keys.size < written.size {
    expect parse(text) fails Problem.duplicate(_)
    return
  }

  calibrations = parse(text)
  for probe in 0..=2 {
    for channel in 0..=2 {
      for day in 0..=2 {
        latest = written
          .filter(row => row.probe == probe and row.channel == channel and row.day <= day)
          .max_by(row => row.day)
        chosen = calibrations.in_effect(
          Sensor { probe: u32(probe), channel },
          Moment.from_seconds(day * 86_400),
        )
        expect chosen?.concentration(1000).text()
          == latest.map(row => "{1000 * row.scale + row.offset}")
      }
    }
  }
}

// Notes as a spreadsheet saves them, and as someone might type them without knowing CSV's rules.
const saved_notes: List<Text> = [
  "methane",
  "\"2\"\" pipe, 2026-01-05, wet, cold, windy\"",
  "\"Checked\n2026-01-05\"",
  "\"Checked the head, seal, filter,\r\nhose, valve, cap\"",
]

const stray_quotes: List<Text> = ["\"", "\"new head", "2\""]

test "no note changes a calibration, and only a stray quote refuses the table" {
  any_note = saved_notes + stray_quotes
  notes = [each(any_note), each(any_note), each(any_note)]
  note_column = each(0..=5)
  var lines: List<List<Text>> = [
    ["probe", "channel", "effective", "offset", "scale"],
    ["7", "2", "2026-02-01", "1", "2"],
    ["7", "2", "2026-03-01", "3", "4"],
  ]
  for at, note in notes { lines[at].insert(note_column, note) }
  text = lines.map(cells => cells.join(",")).join("\n")

  _ = parse(text) catch _ {
    expect notes.any(note => stray_quotes.has(note))
    return
  }

  expect concentration_at(text, "2026-02-01T00:00:00Z") == "201"
  expect concentration_at(text, "2026-03-01T00:00:00Z") == "403"
}
