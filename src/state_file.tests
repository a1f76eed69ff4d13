import ./fake_probe { Sample, state_of }

const noon = "2026-03-01T12:00:00Z"

test "rows are written by ascending probe number" {
  state = state_of([
    Sample { probe: 101, boot: 4, sequence: 0xffff_fffe },
    Sample { probe: 0xffff_ffff, seconds: 0xffff_ffff },
    Sample { probe: 9, seconds: 0 },
  ])

  expect format(state)
    == "probe,boot,sequence,time\n9,1,0,1970-01-01T00:00:00Z\n"
      + "101,4,4294967294,{noon}\n4294967295,1,0,2106-02-07T06:28:15Z\n"
  expect parse(format(state)) == state
}

test "whatever is written reads back the same" (samples: List<Sample>) {
  expect parse(format(state_of(samples))) == state_of(samples)
}

test "an edit may leave rows in any order, empty lines, CRLF and a byte-order mark" {
  lines = [header, "8,1,0,{noon}", "", "007,2,3,{noon}"]
  ending = each("\n", "\r\n")
  text = "{each("", "\u{feff}")}{each("", ending)}{lines.join(ending)}{ending.repeat(each(0..3))}"
  expect parse(text) == state_of([Sample { boot: 2, sequence: 3 }, Sample { probe: 8 }])
}

test "a file may have no rows, but must have the header" {
  expect parse(header).is_empty()
  for text in ["", "\u{feff}", "\n\r\n"] { expect parse(text) fails :empty }
  for first in [
    "probe,sequence,boot,time",
    "Probe,boot,sequence,time",
    "{header},note",
    "7,1,0,{noon}",
  ] {
    expect parse("\n{first}\n") fails :wrong_header(2)
  }
}

// The row is on line 4.
fn with_row(text: Str) -> Text { "{header}\n1,1,1,{noon}\n\n{text}\n2,2,2,{noon}\n" }

test "a row has four cells" {
  expect parse(with_row(each(" ", "7,1,0", "7,1,0,{noon},"))) fails :wrong_cell_count(4)
}

test "a number that no packet could hold is refused" {
  bad = each("", "-1", "+1", "4294967296", "18446744073709551617", "1.0", "4.29E+09", " 1", `"1"`)
  expect parse(with_row("{bad},1,0,{noon}")) fails :bad_cell(4, :probe)
  expect parse(with_row("7,{bad},0,{noon}")) fails :bad_cell(4, :boot)
  expect parse(with_row("7,1,{bad},{noon}")) fails :bad_cell(4, :sequence)
}

test "a time in another form, or that no packet could hold, is refused" {
  bad = each(
    "",
    "2026-03-01",
    "2026-03-01T12:00Z",
    "2026-03-01T12:00:00",
    "2026-03-01 12:00:00Z",
    "2026-03-01t12:00:00z",
    "2026-03-01T12:00:00+00:00",
    "2026-03-01T12:00:00.000Z",
    "2026-03-01T12:00:00.5Z",
    "2026-03-01T12:00:00.500Z",
    "2026-02-29T12:00:00Z",
    "2016-12-31T23:59:60Z",
    "1969-12-31T23:59:59Z",
    "2106-02-07T06:28:16Z",
  )
  expect parse(with_row("7,1,0,{bad}")) fails :bad_cell(4, :time)
}

test "a probe can't be listed twice, however it's spelled" {
  expect parse(with_row("{each("1", "01")},1,{each(1, 2)},{noon}")) fails :duplicate(4)
}
