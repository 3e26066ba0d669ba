# Notes

## Rules that must always hold

1. Every averaging window lies wholly inside one half-period, and never includes a quiet sample or one
   taken at a step edge, for any rates and quiet time that can be typed. No rate is rounded, in the split
   or where it's shown.
2. Each step's difference current is exactly its forward current minus its reverse current, in whole
   picoamps.
3. Every potential step of the sweep appears once, and in order.
4. A partial period at the end of the file is reported as unused, and never averaged.
5. A run whose parameters leave a window with no sample is refused, and the refusal names the
   parameter.
6. A run that was accepted is never lost or changed, and keeps its original file byte for byte. It opens
   as it was, whichever release stored it, even if its upload would now be refused.
7. The nth sample is the current on a plain file's nth line of data or in a table's nth row, since its
   position is all that places it in time. No line between the heading or first sample and the last
   sample is ever skipped, and a time never moves a sample. So a table gives exactly the steps of a plain
   file of its rounded currents.
8. With a time column, no accepted row is half a sample interval or more out of place, and no row is
   averaged unless its own time is inside its half-period, and not at an edge.
9. In a run with `window_samples`, each forward and reverse current is the mean of just that many
   samples.
10. A table's currents are the numbers in the named column, whatever is quoted in the other cells.

## Other rules

### The form

- An unknown field is refused whether it's sent as text or as a file. A file input that was left empty
  counts as not sent.
- A field that's sent twice is refused. Spaces around a parameter are dropped, even from a column's name,
  and don't count toward its 200 bytes.
- An upload with both `window_samples` and `window_percent` is refused, naming `window_samples`, even if
  the percentage is 25 or is malformed.
- Potentials may have 6 decimal places and be up to 100 V from zero. A step height can't be 0, and an
  amplitude has to be positive. A decimal rate may have 3 places and be up to 100 MHz.
- A fraction's numbers are digits alone, with spaces allowed around the slash.

### Either kind of file

- A line ends with LF or CR LF.
- A current may be up to 1 A from zero. In a plain file it may be spelled like `1.5e3` if that's a whole
  number. In a table, it's the rounded current that has to be within 1 A.
- A line that can't be read refuses the file, and the refusal gives its number. So does a second heading.
- A comment is any `#` line, including `#` alone, apart from one word such as `#N/A`, `#end` or `#,2`, and a
  line with a lone CR in it. Below the last sample, the first `#` line that isn't a comment refuses the file
  by its own number, even with a blank line above it.

### Tables

- A line of only spaces and tabs is blank, but one of only commas or semicolons is a bad row. One that
  starts with a quoted `"#N/A"` is an ordinary row.
- Quotes never run past the end of a line. A broken quote is allowed above the heading, and in a comment
  below the last row.
- Any row with a cell that's exactly `current_column` is a second heading. So if a column is named `1`, a
  row with the cell `1` refuses the file.
- A bad row is still a row, so a blank or `#` line above it is the first bad line. A row that's both bad
  and out of place is reported as bad.
- An averaged row that's timed at or beyond an edge is only reported if nothing else refuses the upload,
  even a bad row further down.
- In a line that `heading_lines` takes in, a number of any size refuses the file, even in a `#` line or
  beyond the heading's last column. So does one such as `"2,5"`, whatever the separator.
- Half a character in UTF-16 is read as U+FFFD, so a current or a time that has one is a bad row.
- Times are compared up to 10^27 s from zero. A row below the first is out of place if its time, or the
  first row's, is beyond that.

### The split

- A mean is rounded to the nearest picoamp, with a tie going away from zero. The difference is taken
  between the rounded currents.
- A step's potential is the staircase's, without the pulse.
- A sample taken exactly as a window opens is in it, unless that's also an edge.
- A period is whole if the file has every sample that was due before its closing edge.
- In a file with too many steps, only the first 100,000 periods are searched for an empty or short window.

### Stored runs

- A rate is its value, however it's spelled, so `1000/30` and `100/3` make the same run, as do `50/2`
  and `25`. A count and a percentage make different runs, even if they give the same currents.
- A file that an earlier release misread makes a new run if it's sent again. The old run stays, and in
  the list and a legend only the time of upload tells the two apart.
- Uploads are split and saved one at a time. One that waits 25 s for its turn gets 503, and can be sent
  again.
- The store holds up to 1,000,000 runs.

### What's shown

- The list and an overlay's legend show each run's file name, parameters and checksum, which is the
  first 8 digits of its file's SHA-256. So a corrected run can be told from the first.
- Like the JSON, a page shows only the window that its run was split with. It leaves out a table's field
  or a quiet time that's at its default, and the quiet samples if there's no quiet time.
- The JSON writes a decimal rate with all 3 places, as in `25.000`.
- An overlay shows one kind of current for up to 16 runs.
- A plot of over 2,000 steps is thinned, keeping its peaks. The CSV and the JSON have every step.
