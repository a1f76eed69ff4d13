# Notes

## Open questions about the spec
- **Is the offset applied before or after the scale?** The spec doesn't say. The program computes
  `counts × scale + offset`, so the offset is a concentration. A table that was written for
  `(counts − offset) × scale` would give wrong numbers, and nothing could detect that.
- **When does a calibration's date begin?** At midnight UTC. A row may give a time and a zone instead.
- **What if two rows give the same probe, channel and date?** Neither is the latest, so the table is
  refused.
- **What if a note seems to have a row inside it?** Two stray quotes, such as ditto marks, are valid CSV
  for one long note, which would hide a calibration. So the table is refused if a cell has a line break,
  four or more commas, and a date by itself between those. That also refuses a real note of that shape,
  and misses a hidden row whose date is miswritten. The alternative is to allow no line break in a cell.
- **How is a restart recognized?** By a boot count in each packet, which the probe has to keep through
  a power cut. If a probe loses its count, or is replaced by one with the same id, its packets are
  rejected until they pass the old boot count and sequence number, which may take the rest of that
  capture. The alternative is to take a later time as a restart, which would trust the probe's clock.
- **Should an unlikely time be flagged?** It isn't. A probe whose clock says 1970 or 2106 gets that date's
  calibration, or none, with no notice. The alternative is a notice when a probe's time jumps.
- **What if two intact packets overlap?** Both count, so that a false one can't hide a good one. But 40
  bytes across two good packets could pass for a third, and give false readings. That takes a crafted
  capture, or about one chance in 2⁵⁶ at each byte of random data. The alternative is to drop a packet
  that lies wholly inside two that are back to back.
- **Does "last accepted" carry over from one run to the next?** No. Each capture is judged alone, so a
  packet that's in two captures gives its readings in both.

## Rules that must always hold
1. A damaged packet never gives me a reading.
2. Damage never costs me a good packet, wherever in the capture it is.
3. Unless its probe has restarted, a packet is accepted exactly when it's ahead of that probe's last
   accepted one by less than half the counter's range. Otherwise I'm told why it was rejected.
4. A restarted probe is heard at once, and nothing from before its restart is accepted afterward.
5. A rejected packet, or another probe's, never changes which of a probe's packets are accepted.
6. Every reading uses the latest calibration for its own probe and channel that was in effect when
   it was measured.
7. A reading with no such calibration is flagged, and never shows a concentration.

## Other rules
- A packet's time plays no part in whether it's fresh, so a probe's clock may be set back.
- A packet that measured no channels is judged like any other, and gives no rows.
- A negative concentration is printed as it is.
- Damaged packets that are next to each other are reported as one stretch of bytes.
- Uncalibrated readings and restarts don't change the exit code. An empty capture is clean.
- If standard error can't be written, all the readings are still printed before the run exits with 3.
- A run takes one table, and a second `--calibration` is refused.
- One bad row refuses the whole table, before any reading is printed. A table may have no rows.
- The table's headings may be in any case. Spaces around cells, and empty rows, are ignored, but a
  cell in quotes can have no spaces outside them.
- A table that has one of its five headings twice is refused. Any other heading may repeat.
- A calibration's time is read to the microsecond, and finer digits are dropped.
- An offset or a scale has a decimal point and not a comma, at most 5,000 digits, and an exponent
  from -999 to 999.
