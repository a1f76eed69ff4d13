# gasprobe

Decodes a capture of gas probe packets into calibrated, timestamped readings. It skips damage,
rejects stale packets, and says where and why.

    stet build
    tmp/main examples/capture.bin --calibration examples/calibration.csv

The readings go to standard output as CSV, a row for each measured channel, in the capture's order:

    time,probe,channel,concentration,status,counts,calibration,boot,sequence
    2026-03-01T23:50:00Z,101,0,2.25,calibrated,2750,2026-01-15T00:00:00Z,4,4294967295
    2026-03-01T23:50:00Z,101,1,1.2,calibrated,1500,2026-01-15T00:00:00Z,4,4294967295
    2026-03-02T00:00:00Z,101,0,2.406,calibrated,2800,2026-03-02T00:00:00Z,4,0
    2026-03-02T00:00:00Z,101,1,1.22,calibrated,1525,2026-01-15T00:00:00Z,4,0
    2026-03-02T00:10:30Z,102,0,,uncalibrated,310,,1,77
    2026-03-02T00:20:00Z,101,0,2.508,calibrated,2900,2026-03-02T00:00:00Z,5,0

Everything else goes to standard error:

    byte 80: probe 101, boot 4, sequence 0: rejected: repeat of the last accepted sequence number
    byte 120: damaged: skipped 17 bytes with no intact packet
    byte 177: probe 101, boot 4, sequence 4294967295: rejected: straggler, behind sequence 0
    byte 217: probe 101, boot 5, sequence 0: accepted: the probe has restarted
    4 packets accepted, 2 rejected, 17 damaged bytes skipped; 6 readings, 1 uncalibrated

It exits with 0 if every packet was accepted, 1 if it skipped damage or rejected a packet, 2 if it
couldn't use its arguments or files, and 3 if output was lost. A capture named `-` is read from
standard input. The capture is held in memory: two million packets take about 100 MB and 4 seconds.

## The calibration table
It's a CSV file with these columns, in any order. Its rows may be in any order too, and other columns
are ignored.

    probe,channel,effective,offset,scale
    101,0,2026-01-15,-0.5,0.001
    101,0,2026-03-02T14:30:00+01:00,-0.45,1.02e-3

**concentration = counts × scale + offset**, with no rounding, in whatever unit the row was made for.
A date alone begins at midnight UTC. A reading uses the latest row for its probe and channel that was
in effect at the packet's time, and the output's `calibration` column names that row's date. If
there's none, the reading is flagged `uncalibrated` and shows only its counts.

## Packets
A capture is packets back to back. Each is 40 bytes, and its numbers are unsigned and big-endian.
examples/make_capture.py shows how to make one.

| Offset | Size | Field |
|-:|-:|-|
| 0 | 2 | start mark, `A5 47` |
| 2 | 4 | probe id |
| 6 | 4 | boot count, which the probe raises each time that it restarts |
| 10 | 4 | sequence number, which rolls over from 4,294,967,295 to 0 |
| 14 | 4 | time measured, in seconds since 1970 UTC |
| 18 | 1 | channels measured, with bit 0 for channel 0 |
| 19 | 16 | raw counts, two bytes for each of the channels 0 to 7 |
| 35 | 4 | CRC-32 (as in zip) of bytes 0 to 34 |
| 39 | 1 | end mark, `0A` |

A probe's first packet in a capture is accepted. Each later one is compared with its last accepted one:

| Boot count | Sequence number | Verdict |
|-|-|-|
| higher | any | accepted: the probe has restarted |
| the same | ahead by less than 2³¹ | accepted |
| the same | the same | rejected: repeat |
| the same | behind by less than 2³¹ | rejected: straggler |
| the same | exactly 2³¹ away | rejected: ambiguous |
| lower | any | rejected: straggler from before the restart |

The counter has 32 bits because the half-range rule only works for gaps under half its range. With 16
bits and a packet a minute, a 23-day-old packet would look fresh.

## What's proved, and what's tested
Proved, for every input:
- The search for packets finds every run of 40 bytes that has both marks and the right checksum,
  whatever is around it, and nothing else. It always ends, and can't crash.
- Changing any one byte of a packet makes those 40 bytes fail that test. Wider damage is left to the
  checksum, which random damage passes about one time in four billion.
- A packet is accepted or rejected exactly as the table above says. Within one boot, and less than half
  the range apart, that means it's accepted just when it was sent after the last accepted one, rollover
  or not. A rejected packet, or another probe's, leaves a probe's last accepted packet as it was.
- Of the calibrations that were loaded for a probe and channel, the lookup returns the latest in effect
  at the time that it's given, and none only if none was in effect.

Only tested: reading a packet's fields, passing them to those rules, the reasons given for rejections,
reading the table, the arithmetic, and all that's printed. test/season.py checks every row from
100,000 simulated packets, with damage, rollovers and restarts, against an independent model.
