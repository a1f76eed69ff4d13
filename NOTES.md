# Notes

## Open questions about the spec
- **Where should a run say that standard error goes to the state file?** The ticket has it name the file, and
  standard error is the only place for that. So the message lands in the state file, which is then refused
  until that line is deleted. With `--probe` that would break rule 13, so such a run exits with 2 and says
  nothing. The alternative is for every such run to say nothing, and leave the file usable.

## Rules that must always hold
1. A damaged packet never gives me a reading.
2. Damage never costs me a good packet, wherever in the capture it is.
3. Unless its probe has restarted, a packet is accepted exactly when it's ahead of that probe's last
   accepted one by less than half the counter's range. Otherwise I'm told why it was rejected.
4. A restarted probe is heard at once, and nothing from before its restart is accepted afterward.
5. A rejected packet, or another probe's, never changes which of a probe's packets are accepted.
6. Every reading uses the latest calibration for its own probe and channel that was in effect when
   it was measured.
7. A reading with no such calibration is flagged, and never shows a concentration.
8. Cutting a capture between packets, and running the parts in order with one state file and no `--probe`,
   gives exactly the readings and the final file that one run would.
9. A packet is never remembered unless all its readings were written, and saving never destroys them. The
   state file is never left half written.
10. A damaged or rejected packet never changes what's remembered.
11. With `--probe`, I get exactly the rows for that probe that the same run would have given me without it,
    and no others.
12. No concentration ever comes from a scale of zero.
13. A run with `--probe` never changes what a later run gives me.

## Other rules
- With `--state`, a listed probe is judged as if its row's packet had come earlier in the capture. The file
  is saved last, and only by a run without `--probe` that exits with 0 or 1.
- With `--probe`, a state file whose folder is missing is still refused, though nothing would be saved.
- With `--probe`, the notices, the exit code and the counts of packets and damaged bytes are for the whole
  capture. The counts of readings are for the rows that were printed.
- An accepted packet that's more than one ahead within its boot gets a notice of how many are missing.
- A listed probe is silent if none of its packets was accepted, even if some were rejected.
- A damaged packet counts as missing too, once a later one from the same boot is accepted.
- A state file may have empty lines before its header. One that has nothing else is empty.
- A number in a state file may have leading zeros. Quotes, spaces, signs, a header in capitals and a row of
  only commas are refused there, though the calibration table allows them.
- A run that's refused doesn't say that it's starting a new state file, or that there's none yet.
- A packet's time plays no part in whether it's fresh, so a probe's clock may be set back.
- A packet that measured no channels is judged like any other, and gives no rows.
- A negative concentration is printed as it is.
- Damaged packets that are next to each other are reported as one stretch of bytes.
- Uncalibrated readings and restarts don't change the exit code. An empty capture is clean.
- If standard error can't be written, all the readings are still printed before the run exits with 3.
- A run takes one table, and a second `--calibration` is refused.
- The notice that the table may be cut short comes after any that there's no state file, and before all the
  others. A refused run doesn't give it. A last line that's blank, or ends with just a carriage return, gets it too.
- One bad row refuses the whole table, before any reading is printed. A table may have no rows.
- A table is refused if two rows have the same probe, channel and date.
- A table is refused if a cell has a line break, four or more commas, and a date by itself between those,
  since stray quotes seem to have made a row part of a note. That also refuses a real note of that shape.
- The table's headings may be in any case. Spaces around cells, and empty rows, are ignored, but a
  cell in quotes can have no spaces outside them.
- A table that has one of its five headings twice is refused. Any other heading may repeat.
- A calibration's time is read to the microsecond, and finer digits are dropped.
- An offset or a scale has a decimal point and not a comma, at most 5,000 digits, and an exponent
  from -999 to 999.
