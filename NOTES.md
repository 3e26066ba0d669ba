# Notes

## Open questions about the spec

- **What if a file whose quoted comma was misread is sent again?** The ticket doesn't say. It makes a new
  run with the right currents, since answering with the old run would break rule 14. The old run stays as it
  was, and in the list and a legend only the time of upload tells the two apart.

## Rules that must always hold

1. Every averaging window lies wholly inside one half-period, and never includes the sample taken at
   a step edge, for any rates that can be typed. No rate is rounded, in the split or where it's shown.
2. Each step's difference current is exactly its forward current minus its reverse current, in whole
   picoamps.
3. Every potential step of the sweep appears once, and in order.
4. A partial period at the end of the file is reported as unused, and never averaged.
5. A run whose parameters leave a window with no sample is refused, and the refusal names the
   parameter.
6. A run that was accepted is never lost or changed, and keeps its original file byte for byte.
7. The nth sample is the current on the file's nth line of data, since its position is all that places
   it in time. No line between the heading or first sample and the last sample is ever skipped.
8. Each row of a table is one sample, so a table gives exactly the steps of a plain file of its rounded
   currents. A time never moves a sample.
9. With a time column, no accepted row is half a sample interval or more out of place.
10. Whatever the quiet time, no window includes a quiet sample or one taken at an edge.
11. In a run with `window_samples`, each forward and reverse current is the mean of just that many
    samples.
12. Stored runs open as they were, whichever release stored them.
13. With a time column, no row is averaged unless its own time is inside its half-period, and not at an
    edge.
14. A table's currents are the numbers in the named column, whatever is quoted in the other cells.

## Other rules

- The window is the last 25% of each half-period, unless the upload gives another `window_percent`, or
  a count as `window_samples`. Each run keeps the one that it was split with, and shows only that. A count
  and a percentage make different runs, even if they give the same currents.
- An upload with both `window_samples` and `window_percent` is refused, naming `window_samples`, even if
  the percentage is 25 or is malformed.
- A file is a table if the upload gives `current_column`, and otherwise it's plain. A plain file has one
  current on each line, in whole picoamps. Other units and extra columns there are refused, not guessed.
- A line ends with LF or CR LF, and the last needs no line end.
- The first forward half-period starts `quiet_time_s` after the first sample. A sample taken exactly then
  is at an edge, and isn't quiet.
- There are no accounts, and a run can't be deleted. One with a mistyped parameter stays in the list,
  and its file can be uploaded again with the right one.
- Stored runs aren't rechecked. A run still opens as it was, even if its file would now be refused.
- An upload with the same contents, file name and parameters as a stored run gets that run, and adds
  nothing. If any one of those differs, it's a new run. So it is if the file now gives other currents.
- A mean is rounded to the nearest picoamp, with a tie going away from zero. The difference is taken
  between the rounded currents.
- A step's potential is the staircase's, without the pulse.
- A sample taken exactly as a window opens is in it, unless that's also an edge.
- A period is whole if the file has every sample that was due before its closing edge. A file with no
  whole period is refused, naming `quiet_time_s` if it would have had one without that.
- One window that's empty, or short of `window_samples`, in any whole period refuses the run. The refusal
  names `window_percent` if the usual 25% would have worked, `window_samples` if a smaller count would
  have, and otherwise `sample_rate_hz`. In a file with too many steps, only the first 100,000 periods'
  windows are looked at. A sample at the edge doesn't count, so at 25 Hz, sampled at 200 Hz, the largest
  count is 3 and not 4.
- Potentials may have 6 decimal places and be up to 100 V from zero. A step height can't be 0, and an
  amplitude has to be positive. A decimal rate may have 3 places and be up to 100 MHz.
- A rate is its value, however it's spelled, so `1000/30` and `100/3` make the same run, as do `50/2`
  and `25`. A fraction's numbers are digits alone, with spaces allowed around the slash.
- A rate that 3 decimal places hold exactly is shown as a decimal, which the JSON writes with all 3, as
  in `25.000`. Any other is shown in lowest terms, as `100/3`, and is a string in the JSON.
- A form with a field that isn't one of README.md's thirteen is refused, before any other complaint about
  a field. The refusal names the first that was sent, whether as text or as a file. A file input that
  was left empty counts as not sent.
- A parameter that's sent twice, or as a file, is refused. Spaces around one are dropped, even from a
  column's name.
- A column's name may have 200 bytes of UTF-8, once the spaces around it are dropped. A stored run with a
  longer one still opens, but sending it again is refused.
- Without `current_column`, each of `current_unit`, `heading_lines` and `time_column` is refused unless
  it's blank, even `heading_lines=1`.
- The store holds up to 1,000,000 runs.
- A current may be up to 1 A from zero. In a plain file it may be spelled like `1.5e3` if that's a whole
  number. In a table, it's the rounded current that has to be within 1 A.
- A line that can't be read refuses the file, since skipping it would shift every later sample in
  time. The refusal gives the line's number.
- From the heading, or from the first sample if there's none, down to the last sample, every line must
  have a current. A comment there refuses the file, by its line's number, and so does a second heading.
- In a plain file, blank lines and `#` lines above the heading are left out. If there's no heading, only
  comments may come above the first sample.
- A comment is any `#` line, including `#` alone, apart from one word such as `#N/A`, `#end` or `#,2`, a line
  with a lone CR in it, or a table's line whose first cell is one such word. Below the last sample, the
  first `#` line that isn't a comment refuses the file by its own number, even with a blank line above it.
- A table's line that starts with a quoted `"#N/A"` is an ordinary row.
- In a table, a line of only spaces and tabs is blank, but one of only commas or semicolons is a bad row.
- Quotes never run past the end of a line. A broken quote is allowed above the heading, and in a comment
  below the last row. In a line that `heading_lines` would take in, it makes a bad row.
- Any row with a cell that's exactly `current_column` is a second heading. So if a column is named `1`, a
  row with the cell `1` refuses the file.
- A table's bad row is still a row, so a blank or `#` line above it is the first bad line. A row that's
  both bad and out of place is reported as bad.
- An averaged row that's timed at or beyond an edge is only reported if nothing else refuses the upload,
  even a bad row further down. A row in a partial period isn't averaged, so it isn't held to the edges.
- In a line that `heading_lines` takes in, a number of any size refuses the file, even in a `#` line or
  beyond the heading's last column. So does one such as `"2,5"`, whatever the separator.
- Half a character in a UTF-16 table is read as U+FFFD, so a current or a time that has one is a bad row.
- Times are compared up to 10^27 s from zero. A row below the first is out of place if its time, or the
  first row's, is beyond that.
- The list and an overlay's legend show each run's file name, parameters and checksum, which is the
  first 8 digits of its file's SHA-256. So a corrected run can be told from the first.
- No page or JSON shows a table's field or a quiet time that was left out or is at its default. Nor do
  they show `quiet_samples` without a quiet time.
- An overlay shows one kind of current for up to 16 runs.
- A plot of over 2,000 steps is thinned, keeping its peaks. The CSV and the JSON have every step.
- Uploads are split and saved one at a time. One that waits 25 s for its turn gets 503, and can be sent
  again.
