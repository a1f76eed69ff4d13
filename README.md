# gasprobe

Decodes a capture of gas probe packets into calibrated, timestamped readings. It skips damage,
rejects stale packets, and says where and why. It also tells of lost packets and silent probes.

    stet build
    tmp/main examples/capture.bin --calibration examples/calibration.csv

The readings go to standard output as CSV, a row for each measured channel, in the capture's order:

    time,probe,channel,concentration,status,counts,calibration,boot,sequence
    2026-03-01T23:50:00Z,101,0,2.25,calibrated,2750,2026-01-15T00:00:00Z,4,4294967295
    2026-03-01T23:50:00Z,101,1,1.2,calibrated,1500,2026-01-15T00:00:00Z,4,4294967295
    2026-03-02T00:00:00Z,101,0,2.406,calibrated,2800,2026-03-02T00:00:00Z,4,0
    2026-03-02T00:00:00Z,101,1,1.22,calibrated,1525,2026-01-15T00:00:00Z,4,0
    2026-03-02T00:10:30Z,102,0,,uncalibrated,310,,1,77
    2026-03-02T00:20:00Z,101,0,2.508,calibrated,2900,2026-03-02T00:00:00Z,5,0

Everything else goes to standard error:

    byte 80: probe 101, boot 4, sequence 0: rejected: repeat of the last accepted sequence number
    byte 120: damaged: skipped 17 bytes with no intact packet
    byte 177: probe 101, boot 4, sequence 4294967295: rejected: straggler, behind sequence 0
    byte 217: probe 101, boot 5, sequence 0: accepted: the probe has restarted
    4 packets accepted, 2 rejected, 17 damaged bytes skipped; 6 readings, 1 uncalibrated

A packet that's more than one ahead within its boot gets a notice too:

    byte 0: probe 101, boot 4, sequence 1: accepted: 2 packets missing after sequence 4294967294

It exits with 0 if every packet was accepted, 1 if it skipped damage or rejected a packet, 2 if it
couldn't use its arguments or files, and 3 if output to either stream was lost or the state couldn't be
saved. A closed pipe on standard output ends it with 141. A capture named `-` is read from standard
input. A run is refused if any two of the capture, the table and the state file are the same file or
stream, under any names. The capture is held in memory: two million packets take about 100 MB and 4 seconds.

## One probe's readings
`--probe ID` prints the header and only that probe's rows, which may be none. ID is a whole number from 0
to 4294967295, in digits alone.

    tmp/main examples/capture.bin -c examples/calibration.csv --probe 102

The notices, the exit code and the counts of packets and damaged bytes are still for the whole capture.
The summary's last two counts are for the rows that were printed.

A run with `--probe` never creates or changes the state file, so the daily run still gives every reading.
With `--state`, it reads the file as usual, and shows just the readings that haven't come out yet. If the
file doesn't exist, it says `no state file yet`. To see readings that the daily run has already given,
leave `--state` out.

## The daily routine
Downloads overlap, so give every run the same `--state` file, and each reading comes out once. What's said
here about saving is for runs without `--probe`.

    tmp/main 03-02.bin -c calibration.csv --state state.csv > 03-02.csv 2> 03-02.log

1. If it exits with 0 or 1, the state was saved. Add the readings to your records. Don't repeat the
   command, which would reject those packets and write over their readings.
2. If it ends any other way, mend the cause, run it again into a new file, and use those readings. The
   state is as it was, unless a kill or a disk fault came just after it was replaced. Then the second run
   rejects the packets, and the first run's readings are complete.
3. Read the log for missing packets, and for the listed probes that had nothing accepted. Neither
   changes the summary or the exit code.

       probe 101: silent: nothing accepted since 2026-03-01T23:50:00Z

The first run says `starting a new state file`, and makes it in a folder that has to exist. On a later
day, that notice means that the path is wrong. The file has each probe's last accepted packet:

    probe,boot,sequence,time
    101,4,4294967294,2026-03-01T23:50:00Z

You may edit it, and deleting a row forgets that probe. Rows may be in any order, with empty lines, CRLF
or a byte-order mark. A file in any other form, or with a probe listed twice, is refused.

A run is refused if its standard output or standard error goes to the state file, under any name, since
saving would destroy what it had printed. If it's standard error, the refusal lands in that file, so delete
that line before the next run. With `--probe`, it says nothing, so as to leave the file alone.

## Limits
- Captures go in order, one run at a time. An older capture's packets are rejected, and nothing stops
  two runs at once from giving the same readings or undoing each other's save.
- A replaced probe needs a new id, or its row deleted. So does one that loses its boot count. Otherwise
  it's rejected until it passes the old numbers.
- A probe's clock is trusted. One that says 1970 or 2106 gets that date's calibration, or none.
- A crafted packet that overlaps good ones counts, and can give false readings.
- A decimal comma in the table is refused if it gives its row a cell too many, or makes the scale zero.
  Any other can go unnoticed in a row that leaves off a cell: with no note, `1,02` is a scale of 1.
- A table that's cut just after a line ending can't be noticed.
- Stray quotes in the table can hide a calibration whose date is miswritten.
- A reading counts as written once the system has taken it. If a power cut or a later command in a pipe
  then loses it, its packet may still be remembered. That includes `| tee -a` into the state file.
- `/dev/tty` isn't recognized as another name for the terminal that a standard stream is on.
- The shell's `>` empties a file before the run can refuse it, even the state file. A command line that's
  refused for its options is told so on standard error, wherever that goes.

## The calibration table
It's a CSV file with these columns, in any order. Its rows may be in any order too, and other columns
are ignored.

    probe,channel,effective,offset,scale
    101,0,2026-01-15,-0.5,0.001
    101,0,2026-03-02T14:30:00+01:00,-0.45,1.02e-3

**concentration = counts × scale + offset**, with no rounding, in whatever unit the row was made for.
A date alone begins at midnight UTC. A reading uses the latest row for its probe and channel that was
in effect at the packet's time, and the output's `calibration` column names that row's date. If
there's none, the reading is flagged `uncalibrated` and shows only its counts.

A table is refused if any row's scale is zero, even a row that no reading would use. An offset may be zero,
and a scale may be negative or tiny.

A table that doesn't end with a line feed is still used, since some editors leave that off. But its last
number may have lost its end, so it gets a notice, which changes neither the summary nor the exit code:

    the table's last line has no line ending: it may be cut short

## Packets
A capture is packets back to back. Each is 40 bytes, and its numbers are unsigned and big-endian.
examples/make_capture.py shows how to make one.

| Offset | Size | Field |
|-:|-:|-|
| 0 | 2 | start mark, `A5 47` |
| 2 | 4 | probe id |
| 6 | 4 | boot count, which the probe raises each time that it restarts |
| 10 | 4 | sequence number, which rolls over from 4,294,967,295 to 0 |
| 14 | 4 | time measured, in seconds since 1970 UTC |
| 18 | 1 | channels measured, with bit 0 for channel 0 |
| 19 | 16 | raw counts, two bytes for each of the channels 0 to 7 |
| 35 | 4 | CRC-32 (as in zip) of bytes 0 to 34 |
| 39 | 1 | end mark, `0A` |

A probe's first packet is accepted, unless the state file lists that probe. Any other packet is compared
with its probe's last accepted one:

| Boot count | Sequence number | Verdict |
|-|-|-|
| higher | any | accepted: the probe has restarted |
| the same | ahead by less than 2³¹ | accepted |
| the same | the same | rejected: repeat |
| the same | behind by less than 2³¹ | rejected: straggler |
| the same | exactly 2³¹ away | rejected: ambiguous |
| lower | any | rejected: straggler from before the restart |

The counter has 32 bits because the half-range rule only works for gaps under half its range. With 16
bits and a packet a minute, a 23-day-old packet would look fresh.

## What's proved, and what's tested
These are proved for every capture, table and starting state. Unless a line says otherwise, they're
about a run that doesn't crash, run out of memory or lose its output.

**Packets** (src/packet.stet, src/capture.stet)
- Every run of 40 bytes that has both marks and the right checksum is found as a packet, whatever is
  around it, and nothing else is. The search always ends, and can't crash.
- A packet's probe, boot count, sequence number, time and counts are the ones in its bytes.
- A byte counts as damage just when it's part of no intact packet.
- Changing any one byte of a packet makes those 40 bytes no longer intact. Wider damage is left to the
  checksum, which random damage passes about one time in four billion. Whatever passes is taken for a
  real packet, even if it overlaps others, and its boot count can get good packets rejected.

**Freshness** (src/freshness.stet, src/expected.stet)
- Each packet gets the verdict and the reason in the table above.
- A rollover makes no difference. A packet is accepted just when it was sent after the last accepted one,
  and the number missing is the number sent in between. The two have to be from the same boot, and less
  than half the range apart.
- A packet is accepted if its boot count is above the highest yet seen from its probe, in the capture or
  the state file, and rejected if it's below that.
- Once a probe's packets have been found, damage, rejected packets and other probes' packets make no
  difference to which of them are accepted.

**Calibrations** (src/calibration_file.stet, src/calibration.stet)
- If a table is accepted, each of its rows that isn't empty is loaded under its own probe and channel,
  with each value taken from under its own heading, and nothing else is loaded.
- A reading uses the latest calibration for its own probe and channel that was in effect at its packet's
  time. It goes without one only if none was in effect.
- A concentration is exactly counts × scale + offset.
- No concentration comes from a scale of zero. Under any calibration, different counts give different
  concentrations.

**The report** (src/report.stet, src/main.stet)
- There's one row for each measured channel of each intact, accepted packet, in order, and no other.
- `--probe` keeps all of that probe's rows, and no others. The same packets are accepted, and the same
  notices given, as without it.
- A row has its own packet's fields in the right columns. If it has no calibration, it says
  `uncalibrated` and has no concentration.
- A capture gives one notice for each stretch of damage, rejection, restart and gap, in order, then one
  for each silent probe, by number, and no other. Each is made from the right offset, reason, count or
  time. The five counts that are kept for the summary are right too.
- A run on a capture exits with 0 only if nothing was skipped or rejected, and with 1 only if something
  was. It exits with neither if writing a notice or the summary fails, or saving the state does.
- No row is printed until the table has loaded, and that's the table that is used.
- All that was read of the capture and of the table is decoded.

**The state** (src/state_file.stet, src/expected.stet, src/report.stet, src/main.stet)
- If a state file is accepted, each of its rows is loaded under its own probe, nothing else is, and the
  capture starts from that. A file that can't be read is never taken for a new one, unless it's missing.
- What's saved has one row for each probe, by number: its last accepted packet, or else the row that it
  had. So a damaged or rejected packet never changes what's remembered.
- A run with `--probe` saves nothing, however it ends.
- Splitting a capture's packets between two runs, and carrying the state across, accepts the same packets
  and ends in the same state as one run.
- In every run, even one that fails, nothing is saved until standard output has been written without a
  failure, and so have the notices and the summary. Each run on a capture with `--state` and no
  `--probe` that exits with 0 or 1 has saved it.

**Where the proofs stop.** These are only tested:
- That a saved row has its values in the right columns, so that the state reads back the same, and that
  the parts of a cut capture hold the same packets as the whole. Running a capture in parts relies on both.
- That the options on the command line, such as `--state` and `--probe`, are the ones that the run uses.
- That the state is read from and saved to the path that was given, and that a kill, a power cut or a
  failing disk never leaves it half written, which is left to Stet's `io.save`.
- Which ids `--probe` takes and refuses, and that a second one is refused. An id that's taken is proved
  to be the number that its digits spell.
- The notices that there's no state file, and the check that its folder exists.
- That a run is refused if its output goes to the state file, or two of its inputs are the same.
  test/same_file.py tries links, pipes, sockets and terminals.
- That a table gets its notice just when it doesn't end with a line feed.
- Reading the files that the command line names, and getting each row and notice to its stream. The
  proofs follow them as far as `write_row` and `tell`, and wouldn't see output that went round those.
- That a run that saves nothing prints its summary, and exits with 3 if any of its rows can't be written.
- Turning a cell into a date or a decimal number, and writing one out again. The claims use the same
  functions for this as the code does.
- The header line, and the text of notices, the summary and errors, including the numbers in them.
- Noticing that stray quotes have made a row part of a note. The claims only see the rows that CSV does.
- That a good table or state file is accepted, what a bad one is refused for, and which failures exit
  with 2 or 3.
- That nothing crashes while the table or the state is read, or the report is written. Overflow and
  indexes there are checked at run time, and a mistake would stop the program.

test/season.py checks every line of output for 100,000 simulated packets against an independent model.
It has damage, rollovers, restarts, jumps of about half the range, clocks that are set back, and
calibrations with times of day and zones. It then runs that capture in parts, and checks each part's
readings, silent probes and state file. Last, it looks at two probes in turn with `--probe`, and checks that
the daily run still gives every reading.
