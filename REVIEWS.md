# Reviews

## 2027-01-06, at 783b0d0: no bug found
What I tried on the built program:
- 400 random captures against a model of my own, each one whole, cut in two with `--state`, and with
  `--probe`. They had cut and spliced packets, marks inside the data, rollovers, gaps of about half the
  range, restarts, and calibrations within a second of a reading. Every row and final state matched.
- Tables with odd numbers, dates, zones, line endings, encodings and stray quotes, and odd `--probe` ids.
- State files that were edited, cut short, linked, or the same file as an input or the output. Closed and
  full outputs, signals, pipes, and a capture that grew or was emptied during the run.
- Two million packets, 500,000 probes, 500,000 calibrations and 80 MB of start marks. Each took under 3 s.

I didn't try a power cut.

### Gaps for the owner to decide
Each of these could hurt a user, but an owner could fairly have wanted it. I saw them all. The likeliest
come first.
1. **`--probe` with `--state` takes that probe's readings out of the daily run.** Run the example capture
   with `--state s.csv --probe 101`, and then with just `--state s.csv`. The second run has none of 101's
   five readings, and says `probe 101: silent`. If the first output only went to a plot, the records miss
   the probe that she was worried about. README.md warns of it, but the run doesn't. The first run also
   remembers only 101, though the ticket says that the option only chooses rows (NOTES.md's open
   question). Should such a run save anything?
2. **A table that's cut short inside its last number is accepted.** With the row
   `101,0,2026-01-01,0,1.02e-3` cut after `1.02`, 1,000 counts give 1020 in place of 1.02, with exit code 0
   and no notice. Should a last line that has no line ending get a warning?
3. **A pipe can lose readings that are then remembered.** The example capture with
   `--state s.csv | head -2` shows one of its six readings, and remembers all of its accepted packets.
4. **An uncalibrated reading is remembered like any other.** If she adds the missing calibration and runs
   again with `--state`, the packet is rejected as a repeat. She has to leave `--state` out, and then
   remove any overlap by hand.
5. **A probe that has never been heard isn't called silent,** even if it's in the calibration table. So
   nobody is told of one that was dead from the first day.
6. **One intact packet with too high a number shuts its probe out.** After boot 4294967295, boots 4 and 5
   are rejected. After sequences 9 and 1000000000, sequence 10 is. Each rejection gets a notice.

The owner has already accepted these limits, and they behave as README.md says:
- An older capture that's run after a newer one is rejected, and so is a probe that lost its boot count.
- Of two runs at once, the later save wins. With `--probe 101` and `--probe 102`, 102's row was lost.
- A clock that's set back gets an older calibration, or none, with no notice.
- A crafted packet that overlaps a good one gives false readings.
- Ditto marks in two rows' notes hide the second row if its date is written `2026-2-1`. The older
  calibration is then used, with exit code 0.

## 2027-01-06, at 62f3010: no bug found
A second review, which looked where the first didn't. What I tried on the built program:
- An error or a kill at each system call in turn, 1,485 runs in all. The state was never half written, and
  never moved on without all the readings. Each run that exited with 1 had saved it.
- Pipes, terminals and sockets that stalled for 70 s, blocking or not, both streams into one, a terminal
  that hung up, and input that paused inside a packet or a row. Nothing was lost without exit code 3.
- A calibration on each day from 1970 to 2106, in random zones, with numbers of up to 400 digits and
  exponents to ±999. The readings at its first second, and the one before, all matched Python's.
- 12,000 tables with stray quotes in two columns of notes, in any column order. Each was refused or read right.
- Odd state paths, chains of links, files and folders that can't be read or written, and too little memory.
- A capture of over 4 GB (11 s), and 262,144 probes whose ids share their low bits (under 1 s).

I didn't try a power cut either.

### More gaps for the owner to decide
Gaps 1 to 6 are still open. I saw each of these too. The worst come first.

7. **A decimal comma can turn a sensor's readings to zero.** Add `101,0,2026-04-01,0,0,00102` to the example
   table, meaning a scale of 0.00102 and no note. It's read as a scale of 0 and the note `00102`, so 5,000
   counts give `0,calibrated` in place of 5.1, with exit code 0. It takes both slips, the comma and the
   missing note, and the row is then valid CSV. Should a scale of 0 be refused?
8. **A probe that has stopped measuring isn't reported.** With `--state`, a day of 144 packets that measured
   no channels gives no rows, no notice and exit code 0. The probe isn't silent, since its packets were
   accepted. Nor is there a notice when just its methane channel stops.
9. **Downloading again doesn't bring back a damaged packet.** With `--state`, run sequences 1 to 3 with 2 cut
   short, and then a good download of 1 to 4. Packet 2 is rejected in the same words as packet 1, which she
   already has, so its reading never comes out. The owner ruled that a late packet is a straggler, but
   README.md says that "each reading comes out once", and doesn't give this limit.
10. **Repeating the daily command empties that day's file.** Run it twice on the example capture, and the
    six readings become just the header, with exit code 1 both times. README.md warns of it. A disk fault
    invites it: when the save's last sync failed, the run said `the state couldn't be saved` and exited with
    3, though the state had been replaced. README.md's step 2 covers that, but the message doesn't.
11. **A capture with no packet in it exits as an ordinary day does.** A gzipped capture, or one that was
    copied in text mode, gives no rows and exit code 1, the same code as any overlapping download. The log
    tells of the damage, but a script that goes by the code won't notice.
12. **A mistyped year keeps the old calibration in use.** With `2062-03-02` for `2026-03-02` in the example
    table, 2.406 becomes 2.3, with no notice. Only the `calibration` column shows it.
13. **Ditto marks can also hide a row whose date is well written,** if a carriage return alone separates the
    two rows. `101,0,2026-02-01,0,2,"`, CR, `101,0,2026-03-01,0,3,"` used the scale 2 in May, with exit code 0.
    It's unlikely: a table whose lines all end that way is refused.
