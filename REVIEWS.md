# Reviews

## 2027-01-06, at 783b0d0: no bug found
What I tried on the built program:
- 400 random captures against a model of my own, each one whole, cut in two with `--state`, and with
  `--probe`. They had cut and spliced packets, marks inside the data, rollovers, gaps of about half the
  range, restarts, and calibrations within a second of a reading. Every row and final state matched.
- Tables with odd numbers, dates, zones, line endings, encodings and stray quotes, and odd `--probe` ids.
- State files that were edited, cut short, linked, or the same file as an input or the output. Closed and
  full outputs, signals, pipes, and a capture that grew or was emptied during the run.
- Two million packets, 500,000 probes, 500,000 calibrations and 80 MB of start marks. Each took under 3 s.

I didn't try a power cut.

### Gaps for the owner to decide
Each of these could hurt a user, but an owner could fairly have wanted it. I saw them all. The likeliest
come first.
1. **`--probe` with `--state` takes that probe's readings out of the daily run.** Run the example capture
   with `--state s.csv --probe 101`, and then with just `--state s.csv`. The second run has none of 101's
   five readings, and says `probe 101: silent`. If the first output only went to a plot, the records miss
   the probe that she was worried about. README.md warns of it, but the run doesn't. The first run also
   remembers only 101, though the ticket says that the option only chooses rows (NOTES.md's open
   question). Should such a run save anything?
2. **A table that's cut short inside its last number is accepted.** With the row
   `101,0,2026-01-01,0,1.02e-3` cut after `1.02`, 1,000 counts give 1020 in place of 1.02, with exit code 0
   and no notice. Should a last line that has no line ending get a warning?
3. **A pipe can lose readings that are then remembered.** The example capture with
   `--state s.csv | head -2` shows one of its six readings, and remembers all of its accepted packets.
4. **An uncalibrated reading is remembered like any other.** If she adds the missing calibration and runs
   again with `--state`, the packet is rejected as a repeat. She has to leave `--state` out, and then
   remove any overlap by hand.
5. **A probe that has never been heard isn't called silent,** even if it's in the calibration table. So
   nobody is told of one that was dead from the first day.
6. **One intact packet with too high a number shuts its probe out.** After boot 4294967295, boots 4 and 5
   are rejected. After sequences 9 and 1000000000, sequence 10 is. Each rejection gets a notice.

The owner has already accepted these limits, and they behave as README.md says:
- An older capture that's run after a newer one is rejected, and so is a probe that lost its boot count.
- Of two runs at once, the later save wins. With `--probe 101` and `--probe 102`, 102's row was lost.
- A clock that's set back gets an older calibration, or none, with no notice.
- A crafted packet that overlaps a good one gives false readings.
- Ditto marks in two rows' notes hide the second row if its date is written `2026-2-1`. The older
  calibration is then used, with exit code 0.
