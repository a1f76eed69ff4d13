# gasprobe

The gas probes around a landfill send their measurements as small binary packets, and a technician downloads
them into a file called a capture. This command turns a capture into timestamped gas concentrations, using
her table of each sensor's calibrations. It skips damaged bytes and rejects packets that are repeated or late,
and says where and why. It also tells her of lost packets, and of probes that have gone silent.

## Decoding a capture
Run these commands from the project's folder. The first builds the program as tmp/main, and the second
decodes the example capture with the example table.

    stet build
    tmp/main examples/capture.bin --calibration examples/calibration.csv

The readings go to standard output as CSV, a row for each measured channel, in the capture's order:

    time,probe,channel,concentration,status,counts,calibration,boot,sequence
    2026-03-01T23:50:00Z,101,0,2.25,calibrated,2750,2026-01-15T00:00:00Z,4,4294967295
    2026-03-01T23:50:00Z,101,1,1.2,calibrated,1500,2026-01-15T00:00:00Z,4,4294967295
    2026-03-02T00:00:00Z,101,0,2.406,calibrated,2800,2026-03-02T00:00:00Z,4,0
    2026-03-02T00:00:00Z,101,1,1.22,calibrated,1525,2026-01-15T00:00:00Z,4,0
    2026-03-02T00:10:30Z,102,0,,uncalibrated,310,,1,77
    2026-03-02T00:20:00Z,101,0,2.508,calibrated,2900,2026-03-02T00:00:00Z,5,0

The last two columns identify the packet. A probe raises its boot count each time that it restarts, and its
sequence number with each packet that it sends.

Notices go to standard error, followed by a summary:

    byte 80: probe 101, boot 4, sequence 0: rejected: repeat of the last accepted sequence number
    byte 120: damaged: skipped 17 bytes with no intact packet
    byte 177: probe 101, boot 4, sequence 4294967295: rejected: straggler, behind sequence 0
    byte 217: probe 101, boot 5, sequence 0: accepted: the probe has restarted
    4 packets accepted, 2 rejected, 17 damaged bytes skipped; 6 readings, 1 uncalibrated

The exit code says how the run went. The example exits with 1.

| Code | Meaning |
|-:|-|
| 0 | Every packet was accepted, and nothing was damaged. |
| 1 | The run finished, but it skipped damage or rejected a packet. |
| 2 | The run was refused, since it couldn't use its arguments or files. |
| 3 | Output to either stream was lost, or the state file (described below) couldn't be saved. |
| 141 | Standard output was a pipe, and its reader closed it. |

A capture named `-` is read from standard input, and `-c` is short for `--calibration`.

## The calibration table
A probe has up to eight sensors, which are its channels 0 to 7, and each gives a raw number of counts. The
table says how to turn those counts into a concentration. It's a CSV file with the five columns below, in any
order. Its rows may be in any order too, and other columns, such as notes, are ignored.

    probe,channel,effective,offset,scale
    101,0,2026-01-15,-0.5,0.001
    101,0,2026-03-02T14:30:00+01:00,-0.45,1.02e-3

The concentration is **counts × scale + offset**, with no rounding, in whatever unit the row was made for.
A row takes effect at its `effective` time, and a date alone begins at midnight UTC. A reading uses the latest
row for its probe and channel that was in effect at the packet's time, and the output's `calibration` column
names that row's date. If there's none, the reading is flagged `uncalibrated` and shows only its counts.

A table is refused if any row's scale is zero, even a row that no reading would use. An offset may be zero,
and a scale may be negative or tiny.

A table that doesn't end with a line feed is still used, since some editors leave that off. But its last
number may have lost its end, so it gets a notice, which changes neither the summary nor the exit code:

    the table's last line has no line ending: it may be cut short

## The daily routine
A day's download may overlap the one before. To keep a reading from coming out twice, give every run the same
state file, in which the program remembers each probe's last accepted packet. These commands decode the
captures of two days:

    tmp/main examples/capture.bin -c examples/calibration.csv --state tmp/state.csv > tmp/day1.csv 2> tmp/day1.log
    tmp/main examples/next_capture.bin -c examples/calibration.csv --state tmp/state.csv > tmp/day2.csv 2> tmp/day2.log

After each run:

1. If it exits with 0 or 1, the state was saved. Add the readings to your records. Don't repeat the
   command, which would reject those packets and write over their readings.
2. If it ends any other way, mend the cause, run it again into a new file, and use those readings. The
   state is as it was, unless a kill or a disk fault came just after it was replaced. Then the second run
   rejects the packets, and the first run's readings are complete.
3. Read the log for missing packets and silent probes. Neither changes the summary or the exit code.

Packets are missing when an accepted one is more than one ahead of the last, and its probe hasn't restarted.
They get a notice even without `--state`. A probe is silent when the state file lists it and none of its
packets was accepted, even if some were rejected. The second day's log shows both, after the overlap:

    byte 0: probe 101, boot 5, sequence 0: rejected: repeat of the last accepted sequence number
    byte 40: probe 101, boot 5, sequence 3: accepted: 2 packets missing after sequence 0
    probe 102: silent: nothing accepted since 2026-03-02T00:10:30Z
    1 packet accepted, 1 rejected, 0 damaged bytes skipped; 1 reading, 0 uncalibrated

The first run says `starting a new state file`, and makes it in a folder that has to exist. On a later
day, that notice means that the path is wrong. After the two days, the file holds this:

    probe,boot,sequence,time
    101,5,3,2026-03-02T00:50:00Z
    102,1,77,2026-03-02T00:10:30Z

You may edit it, and deleting a row forgets that probe. Rows may be in any order, with empty lines, CRLF
or a byte-order mark. A file in any other form, or with a probe listed twice, is refused.

## One probe's readings
`--probe ID` prints the header and only that probe's rows, which may be none. ID is a whole number from 0
to 4294967295, in digits alone.

    tmp/main examples/capture.bin -c examples/calibration.csv --probe 102

The notices, the exit code and the counts of packets and damaged bytes are still for the whole capture.
The summary's last two counts are for the rows that were printed.

A run with `--probe` never creates or changes the state file, so the daily run still gives every reading.
With `--state`, it reads and checks the file as usual, and shows just the readings that haven't come out yet.
If the file doesn't exist, it says `no state file yet`, but its folder still has to exist. To see readings
that the daily run has already given, leave `--state` out.

## One file can't have two jobs
A run is refused if any two of the capture, the table and the state file are the same file or stream, under
any names.

A run is also refused if its standard output or standard error goes to the state file, under any name, since
saving would destroy what it had printed. If it's standard error, the refusal lands in that file, so delete
that line before the next run. With `--probe`, a run whose standard error goes there exits with 2 and says
nothing, so as to leave the file alone.

## Packets
A capture is packets back to back. Each is 40 bytes, and its numbers are unsigned and big-endian.
examples/make_capture.py shows how to make one.

| Offset | Size | Field |
|-:|-:|-|
| 0 | 2 | start mark, `A5 47` |
| 2 | 4 | probe id |
| 6 | 4 | boot count, which the probe raises each time that it restarts |
| 10 | 4 | sequence number, which rolls over from 4,294,967,295 to 0 |
| 14 | 4 | time measured, in seconds since 1970 UTC |
| 18 | 1 | channels measured, with bit 0 for channel 0 |
| 19 | 16 | raw counts, two bytes for each of the channels 0 to 7 |
| 35 | 4 | CRC-32 (as in zip) of bytes 0 to 34 |
| 39 | 1 | end mark, `0A` |

A probe's first packet is accepted, unless the state file lists that probe. Any other packet is compared
with its probe's last accepted one:

| Boot count | Sequence number | Verdict |
|-|-|-|
| higher | any | accepted: the probe has restarted |
| the same | ahead by less than 2³¹ | accepted |
| the same | the same | rejected: repeat |
| the same | behind by less than 2³¹ | rejected: straggler |
| the same | exactly 2³¹ away | rejected: ambiguous |
| lower | any | rejected: straggler from before the restart |

The counter has 32 bits because the half-range rule only works for gaps under half its range. With 16
bits and a packet a minute, a 23-day-old packet would look fresh.

## Limits
**Captures and probes**
- The capture is held in memory. Two million packets take about 100 MB and 4 seconds.
- A capture that's all damage exits with 1, as an overlapping download does. Only the log tells them apart.
- No notice tells of a probe that was never heard, or of one that still sends packets but has stopped
  measuring some or all of its channels.
- A replaced probe needs a new id, or its row deleted from the state file. So does one that loses its boot
  count. Otherwise it's rejected until it passes the old numbers.
- One intact packet with too high a boot count or sequence number shuts its probe out in the same way.
- A probe's clock is trusted. One that says 1970 or 2106 gets that date's calibration, or none.
- A crafted packet that overlaps good ones counts, and can give false readings.

**The calibration table**
- A calibration's date is trusted, even if its year is mistyped.
- A decimal comma in the table is refused if it gives its row a cell too many, or makes the scale zero.
  Any other can go unnoticed in a row that leaves off a cell: with no note, `1,02` is a scale of 1.
- A table that's cut just after a line ending can't be noticed.
- Stray quotes in the table can hide a calibration whose date is miswritten. They can also hide a well-dated
  row that follows a carriage return alone.

**The state file**
- Captures have to go in order, one run at a time. An older capture's packets are rejected, and nothing stops
  two runs at once from giving the same readings or undoing each other's save.
- With `--state`, downloading again doesn't bring back a lost packet once a later one was accepted.
- An uncalibrated reading is remembered like any other. To calibrate it later, run its capture without
  `--state`.
- A reading counts as written once the system has taken it. If a power cut or a later command in a pipe
  then loses it, its packet may still be remembered. That includes `| tee -a` into the state file.

**Where the output goes**
- Output that's sent into the capture or the table isn't refused for that.
- `/dev/tty` isn't recognized as another name for the terminal that a standard stream is on.
- The shell's `>` empties a file before the run can refuse it, even the state file. A command line that's
  refused for its options is told so on standard error, wherever that goes.

## What's proved, and what's tested
`stet prove` checks the proofs, and `stet test --scripts` runs the tests.

The statements below are proved for every capture, table and starting state. Unless one says otherwise,
they're about a run that doesn't crash, run out of memory or lose its output.

**Packets** (src/packet.stet, src/capture.stet)
- Every run of 40 bytes that has both marks and the right checksum is found as a packet, whatever is
  around it, and nothing else is. The search always ends, and can't crash.
- A packet's probe, boot count, sequence number, time and counts are the ones in its bytes.
- A byte counts as damage just when it's part of no intact packet.
- Changing any one byte of a packet makes those 40 bytes no longer intact. Wider damage is left to the
  checksum, which random damage passes about one time in four billion. Whatever passes is taken for a
  real packet, even if it overlaps others, and its boot count can get good packets rejected.

**Freshness** (src/freshness.stet, src/expected.stet)
- Each packet gets the verdict and the reason in the table under "Packets".
- A rollover makes no difference. A packet is accepted just when it was sent after the last accepted one,
  and the number missing is the number sent in between. The two have to be from the same boot, and less
  than half the range apart.
- A packet is accepted if its boot count is above the highest yet seen from its probe, in the capture or
  the state file, and rejected if it's below that.
- Once a probe's packets have been found, damage, rejected packets and other probes' packets make no
  difference to which of them are accepted.

**Calibrations** (src/calibration_file.stet, src/calibration.stet)
- If a table is accepted, each of its rows that isn't empty is loaded under its own probe and channel,
  with each value taken from under its own heading, and nothing else is loaded.
- A reading uses the latest calibration for its own probe and channel that was in effect at its packet's
  time. It goes without one only if none was in effect.
- A concentration is exactly counts × scale + offset.
- No concentration comes from a scale of zero. Under any calibration, different counts give different
  concentrations.

**The report** (src/report.stet, src/roll_call.stet, src/main.stet)
- There's one row for each measured channel of each intact, accepted packet, in order, and no other.
- `--probe` keeps all of that probe's rows, and no others. The same packets are accepted, and the same
  notices given, as without it.
- A row has its own packet's fields in the right columns. If it has no calibration, it says
  `uncalibrated` and has no concentration.
- A capture gives one notice for each stretch of damage, rejection, restart and gap, in order, then one
  for each silent probe, by number, and no other. Each is made from the right offset, reason, count or
  time. The five counts that are kept for the summary are right too.
- A run on a capture exits with 0 only if nothing was skipped or rejected, and with 1 only if something
  was. It exits with neither if writing a notice or the summary fails, or saving the state does.
- No row is printed until the table has loaded, and that's the table that is used.
- All that was read of the capture and of the table is decoded.

**The state** (src/state_file.stet, src/expected.stet, src/report.stet, src/main.stet)
- If a state file is accepted, each of its rows is loaded under its own probe, nothing else is, and the
  capture starts from that. A file that can't be read is never taken for a new one, unless it's missing.
- What's saved has one row for each probe, by number: its last accepted packet, or else the row that it
  had. So a damaged or rejected packet never changes what's remembered.
- A run with `--probe` saves nothing, however it ends.
- Splitting a capture's packets between two runs, and carrying the state across, accepts the same packets
  and ends in the same state as one run.
- In every run, even one that fails, nothing is saved until standard output has been written without a
  failure, and so have the notices and the summary. Each run on a capture with `--state` and no
  `--probe` that exits with 0 or 1 has saved it.

**Where the proofs stop.** The following things are only tested.
- A saved row has its values in the right columns, so that the state reads back the same, and the parts of
  a cut capture hold the same packets as the whole. Running a capture in parts relies on both.
- The options on the command line, such as `--state` and `--probe`, are the ones that the run uses.
- The state is read from and saved to the path that was given. A kill, a power cut or a failing disk never
  leaves it half written, which is left to Stet's `io.save`.
- `--probe` takes every good id, and refuses a bad one or a second one. An id that's taken is proved to be
  the number that its digits spell.
- A run says when there's no state file, and checks that the file's folder exists.
- A run is refused if its output goes to the state file, or two of its inputs are the same.
  test/same_file.py tries links, pipes, sockets and terminals.
- A table gets its notice just when it doesn't end with a line feed.
- The files that are read are the ones that the command line names, and each row and notice gets to its
  stream. The proofs follow rows and notices as far as `write_row` and `tell` in src/report.stet, and
  wouldn't see output that went round those.
- A run that saves nothing prints its summary, and exits with 3 if any of its rows can't be written.
- Dates and decimal numbers are read from cells, and written out again, correctly. The proofs use the same
  functions for this as the code does.
- The header line, the notices, the summary and the errors have the right words and numbers in them.
- A table is refused when stray quotes have made a row part of a note, within the limits above. The proofs
  only see the rows that CSV does.
- A good table or state file is accepted, a bad one is refused for the right reason, and each failure exits
  with the right one of 2 and 3.
- Nothing crashes while the table or the state is read, or the report is written. Overflow and indexes there
  are checked at run time, and a mistake would stop the program.

test/season.py checks every line of output for 100,000 simulated packets against an independent model.
It has damage, rollovers, restarts, jumps of about half the range, clocks that are set back, and
calibrations with times of day and zones. It then runs that capture in parts, and checks each part's
readings, notices and state file. Last, it looks at two probes in turn with `--probe`, and checks that
the daily run still gives every reading.
