import ./calibration_file
import ./fake_probe { Sample, capture_of, state_of }

data Output { rows: List<Text>, notices: List<Text>, tally: Tally, state: State }

const table_text = """
  probe,channel,effective,offset,scale
  7,0,2026-01-01,-1,0.01
  7,0,2026-03-02,0,0.02
  7,7,2026-03-02,0.5,2
  """

fn output_of(bytes: [u8], known: State = Map(), only: u32? = none) -> Output {
  var text = "", notices = List<Text>()
  Outcome { tally, state } = decode(
    bytes,
    calibration_file.parse(table_text),
    known,
    only,
    written => text.add(written.utf8() else panic("the output is text")),
    notice => notices.push(notice),
  )

  expect text.starts_with(header)
  Output { rows: text.trim_prefix(header).lines().map(line => Text(line)), notices, tally, state }
}

test "each channel is calibrated as of its own packet's time" {
  counts: [u16?; 8] = [1000, none, none, none, none, none, none, 0]
  output = output_of(capture_of([
    Sample { sequence: 1, counts, seconds: 1_772_409_600 },
    Sample { sequence: 2, counts, seconds: 1_772_409_599 },  // The probe's clock was set back.
    Sample { probe: 8, seconds: 0xffff_ffff },
  ]))

  expect output.rows == [
    "2026-03-02T00:00:00Z,7,0,20,calibrated,1000,2026-03-02T00:00:00Z,1,1",
    "2026-03-02T00:00:00Z,7,7,0.5,calibrated,0,2026-03-02T00:00:00Z,1,1",
    "2026-03-01T23:59:59Z,7,0,9,calibrated,1000,2026-01-01T00:00:00Z,1,2",
    "2026-03-01T23:59:59Z,7,7,,uncalibrated,0,,1,2",
    "2106-02-07T06:28:15Z,8,0,,uncalibrated,1000,,1,0",
  ]
  expect output.notices == []
  expect output.tally == Tally { accepted: 3, readings: 5, uncalibrated: 2 }
}

test "each stale packet gets a reason and no row" {
  output = output_of(capture_of([
    Sample { sequence: 0xffff_ffff },
    Sample { sequence: 0 },
    Sample { sequence: 0 },
    Sample { sequence: 0xffff_ffff },
    Sample { sequence: 0x8000_0000 },
    Sample { boot: 2, sequence: 0 },
    Sample { sequence: 1 },
  ]))

  expect output.rows.map(row => Text(row.cut_text("00Z,1,").1 else "another boot"))
    == ["4294967295", "0", "another boot"]
  expect output.notices == [
    "byte 80: probe 7, boot 1, sequence 0: rejected: repeat of the last accepted sequence number",
    "byte 120: probe 7, boot 1, sequence 4294967295: rejected: straggler, behind sequence 0",
    "byte 160: probe 7, boot 1, sequence 2147483648: rejected: "
      + "ambiguous, exactly half the counter's range from sequence 0",
    "byte 200: probe 7, boot 2, sequence 0: accepted: the probe has restarted",
    "byte 240: probe 7, boot 1, sequence 1: rejected: straggler from before the restart to boot 2",
  ]
  expect output.tally == Tally { accepted: 3, rejected: 4, readings: 3 }
}

test "a gap within one boot is told, and a packet that turns up in it is a straggler" {
  output = output_of(capture_of([
    Sample { sequence: 0xffff_fffe },
    Sample { sequence: 1 },
    Sample { sequence: 0 },
    Sample { sequence: 2 },
    Sample { sequence: 1203 },
    Sample { boot: 2, sequence: 2000 },
  ]))

  expect output.notices == [
    "byte 40: probe 7, boot 1, sequence 1: accepted: 2 packets missing after sequence 4294967294",
    "byte 80: probe 7, boot 1, sequence 0: rejected: straggler, behind sequence 1",
    "byte 160: probe 7, boot 1, sequence 1203: accepted: 1,200 packets missing after sequence 2",
    "byte 200: probe 7, boot 2, sequence 2000: accepted: the probe has restarted",
  ]
  expect output.tally == Tally { accepted: 5, rejected: 1, readings: 5 }
}

test "a packet with no channels is accepted, and gives no row" {
  output = output_of(capture_of([Sample { counts: [none; 8] }, Sample {}]))
  expect output.rows == [] and output.tally == Tally { accepted: 1, rejected: 1 }
}

// Damage to a boot count or a sequence number must not make the packets after it look stale.
test "a capture with a damaged packet reads as it would without that packet" {
  samples = List.filled_by(3, i => Sample { sequence: u32(i) })
  var bytes = capture_of(samples)
  bytes[packet.size + each(0..packet.size)] ^= 0x40
  output = output_of(bytes)
  expect output.rows == output_of(capture_of([samples[0], samples[2]])).rows
  expect output.notices == [
    "byte 40: damaged: skipped 40 bytes with no intact packet",
    "byte 80: probe 7, boot 1, sequence 2: accepted: 1 packet missing after sequence 0",
  ]
  expect output.tally == Tally { accepted: 2, damaged_bytes: 40, readings: 2 }
}

test "a known probe is judged as if its last packet had come earlier in the capture" {
  known = state_of([Sample { sequence: 0xffff_fffe }, Sample { probe: 8 }])
  output = output_of(
    capture_of([
      Sample { sequence: 0xffff_fffe },
      Sample { sequence: 1 },
      Sample { probe: 8, boot: 0 },
      Sample { probe: 8, boot: 2 },
    ]),
    known,
  )

  expect output.notices == [
    "byte 0: probe 7, boot 1, sequence 4294967294: rejected: "
      + "repeat of the last accepted sequence number",
    "byte 40: probe 7, boot 1, sequence 1: accepted: 2 packets missing after sequence 4294967294",
    "byte 80: probe 8, boot 0, sequence 0: rejected: straggler from before the restart to boot 1",
    "byte 120: probe 8, boot 2, sequence 0: accepted: the probe has restarted",
  ]
}

test "the last accepted packet is remembered, whatever its time and channels" {
  last = Sample { sequence: 1, seconds: 0, counts: [none; 8] }
  var bytes = capture_of([Sample {}, last, Sample { sequence: 1 }, Sample { sequence: 2 }])
  bytes[3 * packet.size + 20] ^= 1
  expect output_of(bytes).state == state_of([last])
}

test "known probes with nothing accepted are named last, by number, and keep their state" {
  quiet = [Sample { probe: 100 }, Sample { probe: 9, seconds: 0 }]
  heard = Sample { sequence: 1, counts: [none; 8] }
  output = output_of(capture_of([heard, Sample { probe: 9 }]), state_of(quiet[..] + [Sample {}]))
  expect output.notices == [
    "byte 40: probe 9, boot 1, sequence 0: rejected: repeat of the last accepted sequence number",
    "probe 9: silent: nothing accepted since 1970-01-01T00:00:00Z",
    "probe 100: silent: nothing accepted since 2026-03-01T12:00:00Z",
  ]
  expect output.state == state_of(quiet[..] + [heard])
}

test "a probe whose counter comes full circle isn't silent" {
  known = state_of([Sample {}])
  samples = [Sample { sequence: 0x6000_0000 }, Sample { sequence: 0xc000_0000 }, Sample {}]
  output = output_of(capture_of(samples), known)
  expect output.state == known and output.notices.all(told => told.contains("missing"))
}

test "with one probe chosen, only its readings are printed and counted" {
  samples = [Sample { probe: 8 }, Sample {}, Sample { probe: 8 }, Sample { probe: 9 }]
  output = output_of(concat(["x", capture_of(samples)]), only: 8)
  expect output.rows == ["2026-03-01T12:00:00Z,8,0,,uncalibrated,1000,,1,0"]
  expect output.tally
    == Tally { accepted: 3, rejected: 1, damaged_bytes: 1, readings: 1, uncalibrated: 1 }
}

type Few = Int where 0 <= it <= 3
data Sent { probe: Few, boot: Few, quarters: Few, steps: Few, seconds: u32, is_cut_after: Bool }

// The sequence numbers cluster around each quarter of the range, to give every kind of verdict.
fn Sent.sample(self) -> Sample {
  sequence = u32.wrap((@quarters << 30) + @steps - 2)
  Sample { probe: u32(@probe) + 7, boot: u32(@boot), sequence, seconds: @seconds }
}

test "a capture in parts gives the same rows and state as the whole" (arrivals: List<Sent>) {
  var rows = List<Text>(), state: State = Map(), part = List<Sample>()
  for index, sent in arrivals {
    part.push(sent.sample())
    if sent.is_cut_after or index == arrivals.size - 1 {
      output = output_of(capture_of(part), state)
      rows += output.rows
      state = output.state
      part.clear()
    }
  }

  whole = output_of(capture_of(arrivals.map(sent => sent.sample())))
  expect rows == whole.rows and state == whole.state
}

test "one probe's rows are the same as in a whole run" (
  earlier: List<Sent>,
  arrivals: List<Sent>,
  chosen: Few,
) {
  known = state_of(earlier.map(sent => sent.sample()))
  bytes = capture_of(arrivals.map(sent => sent.sample()))
  probe = u32(chosen) + 7
  whole = output_of(bytes, known)
  alone = output_of(bytes, known, probe)
  expect alone.rows == whole.rows.filter(row => is_from(row, probe))
  expect alone.notices == whole.notices
  expect alone.tally == Tally {
    ..whole.tally,
    readings: alone.rows.size,
    uncalibrated: alone.rows.count(row => row.contains("uncalibrated")),
  }

  expect alone.state == whole.state
}

fn is_from(row: Str, probe: u32) -> Bool { row.split(',').get(1) == "{probe}" }
