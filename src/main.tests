// These tests run the real main on a simulated machine.
import server/scenarios { CommandResult, read_file, run_command, start_command, write_file }
import ./fake_probe { Sample, capture_of }

// ## Fixtures

const columns = "probe,channel,effective,offset,scale"
const header = "time,probe,channel,concentration,status,counts,calibration,boot,sequence\n"
const state_header = "probe,boot,sequence,time\n"
const u32_range = "a whole number from 0 to 4294967295"

const with_table = "capture -c table.csv"
const with_state = "{with_table} --state state.csv"

// A packet of channel 0, measured some minutes after 2026-05-22T07:00:00Z.
fn sent(probe: u32, boot: u32, sequence: u32, minutes: u32, counts: u16) -> Sample {
  var sample = Sample { probe, boot, sequence, seconds: 1_779_433_200 + 60 * minutes }
  sample.counts[0] = counts
  sample
}

// Three packets in turn from probe 101, which is in the table.
const fifth = sent(101, 4, 5, 10, 2816)
const sixth = sent(101, 4, 6, 40, 2866)
const seventh = sent(101, 4, 7, 70, 2916)
const fifth_row = "2026-05-22T07:10:00Z,101,0,2.316,calibrated,2816,2026-01-15T00:00:00Z,4,5\n"
const sixth_row = "2026-05-22T07:40:00Z,101,0,2.366,calibrated,2866,2026-01-15T00:00:00Z,4,6\n"
const seventh_row = "2026-05-22T08:10:00Z,101,0,2.416,calibrated,2916,2026-01-15T00:00:00Z,4,7\n"

// A packet of two channels from probe 102, which isn't in the table.
const neighbor = Sample {
  ..sent(102, 1, 77, 40, 310),
  counts: [310, 12, none, none, none, none, none, none],
}

const neighbor_rows = "2026-05-22T07:40:00Z,102,0,,uncalibrated,310,,1,77\n"
  + "2026-05-22T07:40:00Z,102,1,,uncalibrated,12,,1,77\n"

// Runs a test's commands on a machine that has this capture, and a table for probe 101.
fn with_capture(capture: [u8], scene: fn()) {
  scenarios.run(main, autostart: false, () => {
    write_file("table.csv", "{columns}\n101,0,2026-01-15,-0.5,0.001\n")
    write_file("capture", capture)
    scene()
  })
}

// Expects just these rows, and a notice or a summary that has these words.
fn expect_report(arguments: Str, rows: [Str], words: Str, exit_code: Int = 0) {
  result = run_command(arguments)
  expect result.exit_code == exit_code and result.stdout == "{header}{rows.join("")}"
  expect result.stderr.contains(words)
}

// A run's last line on standard error. It's worded here, so as not to rely on Tally.summary.
fn summary(
  accepted: Int = 0,
  rejected: Int = 0,
  damaged: Int = 0,
  readings: Int = 0,
  uncalibrated: Int = 0,
) -> Text {
  "{counted(accepted, "packet")} accepted, {rejected} rejected, "
    + "{counted(damaged, "damaged byte")} skipped; "
    + "{counted(readings, "reading")}, {uncalibrated} uncalibrated\n"
}

fn counted(count: Int, noun: Str) -> Text {
  if count == 1 { "1 {noun}" } else { "{count} {noun}s" }
}

// ## A capture, and the exit codes

test "a clean capture exits with 0, even if a reading is uncalibrated" with scenarios {
  with_capture(capture_of([fifth, neighbor]), () => {
    expect run_command("capture --calibration table.csv") == CommandResult {
      stdout: "{header}{fifth_row}{neighbor_rows}",
      stderr: summary(accepted: 2, readings: 3, uncalibrated: 2),
    }
  })
}

test "an empty capture on standard input gives just the header" with scenarios {
  with_capture([], () => {
    expect run_command("- -c table.csv", input: "")
      == CommandResult { stdout: header, stderr: summary() }
  })
}

test "damage exits with 1, after printing the good readings" with scenarios {
  with_capture(concat(["x", fifth.bytes()]), () => {
    expect run_command(with_table) == CommandResult {
      exit_code: 1,
      stdout: "{header}{fifth_row}",
      stderr: "byte 0: damaged: skipped 1 byte with no intact packet\n"
        + summary(accepted: 1, damaged: 1, readings: 1),
    }
  })
}

test "a rejected packet exits with 1" with scenarios {
  with_capture(capture_of([fifth, fifth]), () => {
    expect_report(with_table, [fifth_row], "rejected: repeat", exit_code: 1)
  })
}

test "missing packets change neither the summary nor the exit code" with scenarios {
  with_capture(capture_of([fifth, Sample { ..seventh, counts: [none; 8] }]), () => {
    expect run_command(with_table) == CommandResult {
      stdout: "{header}{fifth_row}",
      stderr: "byte 40: probe 101, boot 4, sequence 7: accepted: 1 packet missing after sequence 5\n"
        + summary(accepted: 2, readings: 1),
    }
  })
}

test "without a state file, a late packet is missing and then a straggler" with scenarios {
  with_capture(capture_of([fifth, seventh, sixth]), () => {
    expect_report(with_table, [fifth_row, seventh_row], "1 packet missing", exit_code: 1)
  })
}

test "damaged packets side by side are one stretch, and count as missing" with scenarios {
  var wrong_boot = sixth.bytes()
  wrong_boot[9] = 9
  with_capture(concat([fifth.bytes(), wrong_boot, sixth.bytes()[..17], seventh.bytes()]), () => {
    expect run_command(with_table) == CommandResult {
      exit_code: 1,
      stdout: "{header}{fifth_row}{seventh_row}",
      stderr: "byte 40: damaged: skipped 57 bytes with no intact packet\n"
        + "byte 97: probe 101, boot 4, sequence 7: accepted: 1 packet missing after sequence 5\n"
        + summary(accepted: 2, damaged: 57, readings: 2),
    }
  })
}

test "a packet with no channels counts, and a reading may be negative or of no counts"
    with scenarios {
  low = Sample { ..sixth, counts: [100, none, none, none, none, none, 0, none] }
  with_capture(capture_of([Sample { ..fifth, counts: [none; 8] }, fifth, low]), () => {
    rows = "2026-05-22T07:40:00Z,101,0,-0.4,calibrated,100,2026-01-15T00:00:00Z,4,6\n"
      + "2026-05-22T07:40:00Z,101,6,,uncalibrated,0,,4,6\n"
    expect_report(with_table, [rows], "repeat", exit_code: 1)
  })
}

test "input that can't be used exits with 2, and prints no readings" with scenarios {
  with_capture(fifth.bytes(), () => {
    write_file("bad.csv", "{columns}\n101,0,2026-01-15,0,x\n")
    write_file("named.csv", "{columns}\nnorth,0,2026-01-15,0,1\n")
    for (arguments, message) in [
      ("x -c table.csv", `"x": no such file or folder`),
      ("capture -c x", `"x": no such file or folder`),
      ("capture -c bad.csv", "bad.csv: line 2: scale must be a number such as 0.0015 or 1.5e-3"),
      ("capture -c named.csv", "named.csv: line 2: probe must be {u32_range}"),
      ("{with_table} --probe north", "--probe must be {u32_range} (see --help)"),
    ] {
      expect run_command(arguments)
        == CommandResult { exit_code: 2, stderr: "gasprobe: {message}\n" }
    }

    expect run_command("capture").exit_code == 2
  })
}

test "a reader that goes away ends the tool with 141" with scenarios {
  with_capture(fifth.bytes(), () => {
    process = start_command(with_table)
    process.close_output()
    expect process.wait_for_exit(1m) == 141
  })
}

// ## The calibration table

test "a second table is refused, and doesn't replace the first" with scenarios {
  with_capture(fifth.bytes(), () => {
    write_file("newer.csv", "{columns}\n101,0,2026-02-01,0,0.02\n")
    result = run_command("capture -c newer.csv {each("-c", "--calibration")} table.csv")
    expect result.exit_code == 2 and result.stdout == ""
    expect result.stderr.contains("was given twice")
  })
}

test "a clock that's set back a second gets the calibration before" with scenarios {
  with_capture(
    capture_of([fifth, Sample { ..fifth, sequence: 6, seconds: fifth.seconds - 1 }]),
    () => {
      write_file(
        "table.csv",
        "{columns}\n101,0,2026-05-22T09:10:00+02:00,0,0.002\n101,0,2026-01-15,-0.5,0.001\n",
      )
      rows = "2026-05-22T07:10:00Z,101,0,5.632,calibrated,2816,2026-05-22T07:10:00Z,4,5\n"
        + "2026-05-22T07:09:59Z,101,0,2.316,calibrated,2816,2026-01-15T00:00:00Z,4,6\n"
      expect_report(with_table, [rows], summary(accepted: 2, readings: 2))
    },
  )
}

test "a spreadsheet's table is used, even with a sign on its probe" with scenarios {
  with_capture(fifth.bytes(), () => {
    text = "\u{feff}Scale, Offset,Note,Effective,Channel,PROBE\r\n,,,,,\r\n"
      + "1E-03, -.5 ,\"methane, %\",2026-01-15,0,+101\r\n"
    write_file("table.csv", text)
    expect_report(with_table, [fifth_row], summary(accepted: 1, readings: 1))
  })
}

test "a note that isn't UTF-8 doesn't spoil the table" with scenarios {
  with_capture(fifth.bytes(), () => {
    write_file("table.csv", concat([
      "{columns},note\n101,0,2026-01-15,-0.5,0.001,20 ",
      [0xb0],
      "C\n",
    ]))
    expect run_command(with_table).stdout == "{header}{fifth_row}"
  })
}

test "a zero offset, and a negative or tiny scale, are used" with scenarios {
  two_channels = Sample { ..fifth, counts: [2816, 12, none, none, none, none, none, none] }
  with_capture(two_channels.bytes(), () => {
    write_file("table.csv", "{columns}\n101,0,2026-01-15,0,-0.001\n101,1,2026-01-15,0.0,1e-30\n")
    tiny = "0.000000000000000000000000000012"
    rows = "2026-05-22T07:10:00Z,101,0,-2.816,calibrated,2816,2026-01-15T00:00:00Z,4,5\n"
      + "2026-05-22T07:10:00Z,101,1,{tiny},calibrated,12,2026-01-15T00:00:00Z,4,5\n"
    expect_report(with_table, [rows], "accepted")
  })
}

test "two rows for one moment, or a row between stray quotes, refuse the table" with scenarios {
  with_capture(fifth.bytes(), () => {
    for (rest, message) in [
      (
        "\n101,0,2026-01-15,-0.5,0.001\n101,0,2026-01-15T01:00:00+01:00,0,0.002\n",
        "an earlier row has the same probe, channel and date",
      ),
      (
        ",note\n101,0,2026-01-15,0,1,methane\n101,0,2026-02-01,0,2,\"\n101,0,2026-03-01,0,3,\"\n",
        "a quote isn't closed until a later line, and seems to enclose another row",
      ),
    ] {
      write_file("table.csv", "{columns}{rest}")
      expect run_command(with_table)
        == CommandResult { exit_code: 2, stderr: "gasprobe: table.csv: line 3: {message}\n" }
    }
  })
}

test "a decimal comma that makes a scale zero refuses the table" with scenarios {
  with_capture(fifth.bytes(), () => {
    for rest in [
      ",note\n101,0,2026-01-15,-0.5,0.001,methane\n101,0,2026-04-01,0,0,00102\n",
      "\n101,0,2026-01-15,-0.5,0.001\n7,3,2026-01-15,1,-0.00e5\n",
    ] {
      write_file("table.csv", "{columns}{rest}")
      expect run_command(with_state) == CommandResult {
        exit_code: 2,
        stderr: "gasprobe: table.csv: line 3: scale can't be zero: is there a decimal comma?\n",
      }

      expect read_file("state.csv") is none
    }
  })
}

const cut_notice = "the table's last line has no line ending: it may be cut short\n"

test "a table that's cut inside its last number is used, with a notice" with scenarios {
  // The damaged byte shows that the table's notice comes before the capture's.
  with_capture(concat(["x", fifth.bytes()]), () => {
    write_file("table.csv", "{columns}\n101,0,2026-01-01,0,1.02")
    expect run_command(with_table) == CommandResult {
      exit_code: 1,
      stdout: "{header}2026-05-22T07:10:00Z,101,0,2872.32,calibrated,2816,2026-01-01T00:00:00Z,4,5\n",
      stderr: "{cut_notice}byte 0: damaged: skipped 1 byte with no intact packet\n"
        + summary(accepted: 1, damaged: 1, readings: 1),
    }
  })
}

test "wherever a table is cut, I'm told, unless it's just after a line ending" with scenarios {
  with_capture(fifth.bytes(), () => {
    whole = "{columns}\n101,0,2025-01-01,-1,2\r\n \n"
      + "101,0,2026-01-01,0,\"1.02e-3\"\n101,1,2026-01-01,0,1.5e3\n"
    for size in 0..=whole.size {
      kept = whole[..size]
      write_file("table.csv", kept)
      result = run_command(with_table)
      if result.exit_code == 2 {
        expect result.stdout == "" and not result.stderr.contains(cut_notice)
        expect not kept.ends_with("\n")
      } else {
        expect result.exit_code == 0
        expect result.stderr.starts_with(cut_notice) == not kept.ends_with("\n")
      }
    }
  })
}

test "the table's notice follows the state's, and isn't given by a run that's refused"
    with scenarios {
  with_capture([], () => {
    write_file("table.csv", "{columns}\n101,0,2026-01-15,-0.5,0.001")
    for (probe_option, first) in [
      (" --probe 101", "no state file yet\n"),
      ("", "starting a new state file\n"),
    ] {
      expect run_command("{with_state}{probe_option}")
        == CommandResult { stdout: header, stderr: "{first}{cut_notice}{summary()}" }
    }

    expect read_file("state.csv") == state_header

    write_file("empty.csv", "")
    for arguments in ["x -c table.csv", "{with_table} --state empty.csv"] {
      result = run_command(arguments)
      expect result.exit_code == 2 and result.stderr.lines().size == 1
    }
  })
}

// ## The state file

// What's remembered before the fifth packet, and after it.
const earlier_state = "{state_header}101,4,4,2026-05-22T06:40:00Z\n"
const later_state = "{state_header}101,4,5,2026-05-22T07:10:00Z\n"

test "a state file is started, and keeps a packet from being read twice" with scenarios {
  with_capture(fifth.bytes(), () => {
    expect run_command(with_state) == CommandResult {
      stdout: "{header}{fifth_row}",
      stderr: "starting a new state file\n" + summary(accepted: 1, readings: 1),
    }

    expect read_file("state.csv") == later_state

    expect run_command(with_state) == CommandResult {
      exit_code: 1,
      stdout: header,
      stderr: "byte 0: probe 101, boot 4, sequence 5: rejected: repeat of the last accepted sequence number\n"
        + "probe 101: silent: nothing accepted since 2026-05-22T07:10:00Z\n"
        + summary(rejected: 1),
    }

    expect read_file("state.csv") == later_state
  })
}

test "a run that exits with 1 makes the state file, even with no rows" with scenarios {
  with_capture("x", () => {
    result = run_command(with_state)
    expect result.exit_code == 1 and result.stderr.starts_with("starting a new state file\nbyte 0")
    expect read_file("state.csv") == state_header
    expect run_command(with_state).stderr.starts_with("byte 0")
  })
}

test "three downloads that overlap give each reading once" with scenarios {
  with_capture(capture_of([fifth, sixth, neighbor]), () => {
    expect_report(with_state, [fifth_row, sixth_row, neighbor_rows], "starting")

    write_file("capture", capture_of([sixth, neighbor, seventh]))
    expect_report(with_state, [seventh_row], "probe 102: silent", exit_code: 1)

    write_file("capture", capture_of([fifth, sent(102, 2, 9, 90, 320), sent(102, 1, 78, 70, 315)]))
    expect_report(
      with_state,
      ["2026-05-22T08:30:00Z,102,0,,uncalibrated,320,,2,9\n"],
      "restarted",
      exit_code: 1,
    )
    expect read_file("state.csv")
      == "{state_header}101,4,7,2026-05-22T08:10:00Z\n102,2,9,2026-05-22T08:30:00Z\n"
  })
}

test "a counter may roll over between two runs, with nothing missing" with scenarios {
  with_capture(Sample { ..fifth, sequence: 0 }.bytes(), () => {
    write_file("state.csv", "{state_header}101,4,4294967295,2026-05-22T06:40:00Z\n")
    expect run_command(with_state) == CommandResult {
      stdout: header + fifth_row.replace("4,5\n", "4,0\n"),
      stderr: summary(accepted: 1, readings: 1),
    }

    expect read_file("state.csv") == "{state_header}101,4,0,2026-05-22T07:10:00Z\n"
  })
}

test "half the range from the state file is ambiguous, and one less is fresh" with scenarios {
  with_capture(capture_of([fifth, Sample { ..sixth, sequence: 4 }]), () => {
    write_file("state.csv", "{state_header}101,4,2147483653,2026-01-15T00:00:00Z\n")
    expect_report(with_state, [sixth_row.replace("4,6\n", "4,4\n")], "ambiguous", exit_code: 1)
  })
}

test "a silent probe keeps its row, and doesn't change the exit code" with scenarios {
  with_capture([], () => {
    write_file("state.csv", earlier_state)
    expect run_command(with_state) == CommandResult {
      stdout: header,
      stderr: "probe 101: silent: nothing accepted since 2026-05-22T06:40:00Z\n" + summary(),
    }

    expect read_file("state.csv") == earlier_state
  })
}

test "an edited state file is used and tidied, unless it lists a probe twice" with scenarios {
  with_capture(capture_of([sent(101, 4, 1, 10, 2816), sent(9, 2, 50, 10, 12)]), () => {
    night = "2026-03-01T23:50:00Z"
    edited = "\u{feff}{state_header}101,4,4294967294,{night}\n\n9,3,0,{night}\n"
    write_file("state.csv", edited.replace("\n", "\r\n"))
    expect_report(
      with_state,
      [fifth_row.replace("4,5\n", "4,1\n")],
      "2 packets missing",
      exit_code: 1,
    )
    expect read_file("state.csv") == "{state_header}9,3,0,{night}\n101,4,1,2026-05-22T07:10:00Z\n"

    write_file("state.csv", "{state_header}101,4,4,{night}\n101,4,2,2026-03-01T23:30:00Z\n")
    expect run_command(with_state) == CommandResult {
      exit_code: 2,
      stderr: "gasprobe: state.csv: line 3: an earlier row has the same probe\n",
    }
  })
}

test "a state file that can't be used exits with 2, and prints no readings" with scenarios {
  with_capture(fifth.bytes(), () => {
    write_file("empty.csv", "")
    write_file("bad.csv", "{earlier_state}8,1,0\n")
    write_file("signed.csv", "{state_header}+101,4,4,2026-03-01T23:50:00Z\n")
    write_file("copy", fifth.bytes())
    write_file("folder/other", "")
    for (path, message) in [
      ("empty.csv", "empty.csv: the file is empty"),
      ("bad.csv", "bad.csv: line 3: a row must have 4 cells"),
      ("signed.csv", "signed.csv: line 2: probe must be {u32_range}"),
      ("copy", "copy: line 1: the header must be probe,boot,sequence,time"),
      ("capture", "the capture and the state file are the same file or stream"),
      ("folder", `"folder": it's a folder`),
      ("x/state.csv", "x/state.csv: can't open its folder: no such file or folder"),
    ] {
      for probe_option in ["", " --probe 101"] {
        expect run_command("{with_table} --state {path}{probe_option}")
          == CommandResult { exit_code: 2, stderr: "gasprobe: {message}\n" }
      }
    }

    expect read_file("bad.csv") == "{earlier_state}8,1,0\n"
  })
}

test "a run that's refused or loses its reader leaves the state as it was" with scenarios {
  with_capture(fifth.bytes(), () => {
    if each(false, true) { write_file("state.csv", earlier_state) }
    before = read_file("state.csv")
    for arguments in ["x -c table.csv", "capture -c x"] {
      expect run_command("{arguments} --state state.csv")
        == CommandResult { exit_code: 2, stderr: "gasprobe: \"x\": no such file or folder\n" }
    }

    process = start_command(with_state)
    process.close_output()
    expect process.wait_for_exit(1m) == 141
    expect read_file("state.csv") == before
  })
}

test "a save that fails exits with 3, after the whole report" with scenarios {
  with_capture(fifth.bytes(), () => {
    write_file("state.csv", earlier_state)
    scenarios.set_disk_fault(:full)
    expect run_command(with_state) == CommandResult {
      exit_code: 3,
      stdout: "{header}{fifth_row}",
      stderr: summary(accepted: 1, readings: 1)
        + "gasprobe: the state couldn't be saved: \"state.csv\": the disk is full\n",
    }

    expect read_file("state.csv") == earlier_state
  })
}

test "no kill, power cut or disk fault leaves the state half written" with scenarios {
  with_capture(fifth.bytes(), () => {
    if each(false, true) { write_file("state.csv", earlier_state) }
    scenarios.check_all_or_nothing(with_state)
  })
}

// ## One probe's readings

test "--probe prints one probe's rows, and tells of the whole capture" with scenarios {
  with_capture(concat(["xyz", capture_of([fifth, neighbor, sixth])]), () => {
    expect_report(
      "{with_table} --probe 101",
      [fifth_row, sixth_row],
      summary(accepted: 3, damaged: 3, readings: 2),
      exit_code: 1,
    )

    write_file("capture", capture_of([fifth, neighbor, fifth, sixth]))
    expect_report(
      "{with_table} --probe {each("0102", "0".repeat(40) + "102")}",
      [neighbor_rows],
      "repeat",
      exit_code: 1,
    )

    write_file("capture", capture_of([fifth, sent(0, 1, 3, 10, 101), neighbor, seventh]))
    expect_report(
      "{with_table} --probe 0",
      ["2026-05-22T07:10:00Z,0,0,,uncalibrated,101,,1,3\n"],
      "missing",
    )
  })
}

test "a probe with no readings gives just the header, and no error" with scenarios {
  with_capture([], () => {
    expect run_command("{with_table} --probe 4294967295")
      == CommandResult { stdout: header, stderr: summary() }

    write_file("capture", capture_of([fifth, neighbor]))
    expect_report("{with_table} --probe 10", [], "2 packets accepted")
  })
}

test "a probe id that isn't just digits, is too large or comes twice is refused" with scenarios {
  with_capture(fifth.bytes(), () => {
    for rest in [
      " 4294967296",
      " 18446744073709551623",
      " +7",
      " -7",
      " -0",
      " 7.0",
      " 7e0",
      " 0x7",
      " 0_7",
      " 7,8",
      " ' 7'",
      " '7 '",
      " \u{667}",
      "=",
      "",
      " 101 --probe 102",
      " 7 --probe 7",
    ] {
      result = run_command("{with_state} --probe{rest}")
      expect result.exit_code == 2 and result.stdout == "" and result.stderr.contains("--probe")
      expect read_file("state.csv") is none
    }
  })
}

test "--probe goes by the state file, and leaves it as it was" with scenarios {
  with_capture(capture_of([fifth, neighbor, sixth]), () => {
    untidy = "{state_header}\n101,4,5,2026-05-22T07:10:00Z\r\n"
    write_file("state.csv", untidy)
    expect_report("{with_state} --probe 101", [sixth_row], "repeat", exit_code: 1)
    expect read_file("state.csv") == untidy

    write_file("capture", capture_of([fifth, sixth, seventh]))
    expect_report("{with_state} --probe 101", [sixth_row, seventh_row], "repeat", exit_code: 1)
  })
}

test "--probe says that there's no state file yet, and doesn't make one" with scenarios {
  with_capture(fifth.bytes(), () => {
    expect run_command("{with_state} --probe 101") == CommandResult {
      stdout: "{header}{fifth_row}",
      stderr: "no state file yet\n" + summary(accepted: 1, readings: 1),
    }

    expect read_file("state.csv") is none
  })
}

test "looking at one probe doesn't take it out of the daily run" with scenarios {
  with_capture(capture_of([fifth, neighbor, fifth, sixth]), () => {
    if each(false, true) {
      write_file("state.csv", "{state_header}102,1,76,2026-05-22T07:10:00Z\n")
    }

    expect_report("{with_state} --probe 101", [fifth_row, sixth_row], "repeat", exit_code: 1)
    expect_report(with_state, [fifth_row, neighbor_rows, sixth_row], "repeat", exit_code: 1)
  })
}
