# Notes

## Rules that must always hold
1. A damaged packet never gives me a reading.
2. Damage never costs me a good packet, wherever in the capture it is.
3. Unless its probe has restarted, a packet is accepted exactly when it's ahead of that probe's last
   accepted one by less than half the counter's range. Otherwise I'm told why it was rejected.
4. A restarted probe is heard at once, and nothing from before its restart is accepted afterward.
5. A packet that's damaged, rejected or from another probe never changes what's remembered of a probe, or
   which of its packets are accepted.
6. Every reading uses the latest calibration for its own probe and channel that was in effect when
   it was measured.
7. A reading with no such calibration is flagged, and never shows a concentration.
8. No concentration ever comes from a scale of zero.
9. Cutting a capture between packets, and running the parts in order with one state file and no `--probe`,
   gives exactly the readings and the final file that one run would.
10. The state file is saved last, so a packet is never remembered unless all its readings were written.
    Saving never destroys them, and never leaves the file half written.
11. A run with `--probe` gives me exactly the rows for that probe that it would have given without it, and no
    others. It never changes what a later run gives me.

## Other rules
These are the ones that neither SPEC.md nor README.md gives.

### Packets and readings
- A packet's time plays no part in whether it's fresh, so a probe's clock may be set back.
- A packet that measured no channels is judged like any other, and gives no rows.
- A negative concentration is printed as it is.

### Notices and exit codes
- Damaged packets that are next to each other are reported as one stretch of bytes.
- A damaged packet counts as missing too, once a later one from the same boot is accepted.
- A notice that there's no state file comes first, then one that the table may be cut short, and then all
  the others. A run that's refused gives none of them.
- Uncalibrated readings and restarts don't change the exit code. An empty capture is clean.
- If standard error can't be written, all the readings are still printed before the run exits with 3.

### The calibration table
- A run takes one table, and a second `--calibration` is refused.
- One bad row refuses the whole table, before any reading is printed. A table may have no rows.
- A table is refused if two rows have the same probe, channel and date.
- A table is refused if a cell has a line break, four or more commas, and a date by itself between those,
  since stray quotes seem to have made a row part of a note. That also refuses a real note of that shape.
- The headings may be in any case. A table that has one of its five headings twice is refused, but any
  other heading may repeat.
- Spaces around cells, and empty rows, are ignored, but a cell in quotes can have no spaces outside them.
- A last line that's blank and has no line feed, or ends with just a carriage return, also gets the notice
  that the table may be cut short.
- A calibration's time is read to the microsecond, and finer digits are dropped.
- An offset or a scale has a decimal point and not a comma, at most 5,000 digits, and an exponent
  from -999 to 999.

### The state file
- A state file may have empty lines before its header. One that has nothing else is refused as empty.
- A number in a state file may have leading zeros. Quotes, spaces, signs, a header in capitals and a row of
  only commas are refused there, though the calibration table allows them.
