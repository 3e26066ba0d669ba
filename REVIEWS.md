# Reviews

## 2027-01-07, after `window_samples`

**No bug found.** All of this was tried on the built server. The pages were read as HTML, with no browser.

- 4,000 random uploads against a separate model in exact fractions: plain files and tables, each encoding
  and separator, both windows, fractional rates and quiet times. The 2,448 that were accepted matched it
  in their JSON and CSV, and gave back their originals. Each of the rest named the right field.
- Odd file names, fields, numbers, line ends and addresses, the limits of each axis, and another site's form.
- The largest files, of 10,000,000 samples or nearly 64 MiB, in many shapes. Each took under 2 s. Twenty
  at once were all accepted in 1 GB, and one that took two minutes to send didn't hold up a small one.
- The same upload from 30 callers at once, a second server on the same data, and the three old data folders.
- Twelve kills or stops during uploads. None of 1,073 accepted runs was lost, changed or doubled.

### For the owner to decide

Each of these follows a ticket, README.md or NOTES.md, but could hurt a chemist with no warning. Unless one
says otherwise, it's at 25 Hz, sampled at 200 Hz, with `window_samples=2`, and a table has `current_column=I`
and `current_unit=pA`. File N is README.md's nine lines, which should give 105, -45 and 150.

1. **A separator between quotes can get the wrong column read.** Take the heading `"E, V",I,T` and rows that
   end in a comma, from `-0.2,9000,25,` on through File N. It gives 25, 25 and 0, from column `T`. Without
   the last commas it's refused. Should a heading with a separator between quotes be refused?
2. **So can a `#` that's set apart before a heading.** With tabs between the cells, the heading `#`, `I`, `T`
   over rows of a current, `25` and a last tab also gives 25, 25 and 0.
3. **`heading_lines` can swallow a first sample that isn't a number.** File N under `I`, with `OVERLOAD` for
   its first line and `heading_lines=2`, gives -4450, 4480 and -8930.
4. **`#N/A` at the end shortens a sweep.** Take the heading `E,I` and 24 rows with good currents, of which the
   last 16 have `#N/A` for `E`. It gives one step and not three, with 8 samples and none unused. The same
   happens to `#N/A` lines at the end of a plain file. Should the run say how many lines were left out?
5. **A row that's timed after an edge can be averaged before it.** At `1000/32` Hz the first reverse pulse is
   at 0.016 s. With a time column, a fourth row of `0.017,-9000` is within half an interval of 0.015 s, so
   it's averaged into the forward current, which is -4445 when the third row is 110.
6. **Two plain runs in one file make one sweep.** File N twice gives a second step of 305, -275 and 580.
   With a heading on each, a table is refused.
7. **README.md's mistakes that can't be detected** are all accepted, as it says. Two are worse than they sound:
   - A file that's cut inside an exponent. With the unit `A`, eight rows of `1e-10` of which the last is cut to
     `1e-1` give a reverse current of 50,000,000,050 pA, and not 100.
   - A missing first row, which a time column doesn't catch even though its times start at 0.005. File N then
     gives -4450, 4480 and -8930.
8. **A damaged original can't be mended by sending it again.** Once its copy under `DATA` was altered, cut or
   removed, its download gave 503, and never wrong bytes. With it removed, uploading the same file gave 201 and
   the old run, whose download still gave 503. Under another name it would be a new run.

## 2027-01-07, a second look

**No bug found.** This tried what the review above didn't, on the built server. There was still no browser.

- 1,000 plots and overlays, read back by their axes' labels and compared with the JSON. That took in flat and
  thinned curves, single steps and downward sweeps.
- Paging through the list and the API, with ticks carried across pages, and during 3,000 uploads. No run was
  missed or repeated.
- 1,525 uploads to both this release and the one before `window_samples`. Their currents and refusals were the
  same. Going back to that release worked until a run was saved, as README.md says.
- 400 runs of 100,000 steps, a kill and a restart, and 40 callers at once on each download and on the largest
  overlay. None was refused, and the server stayed under 250 MB.
- Each of the store's files cut, emptied, altered or removed. The server gave the right answers, gave 500 for
  the damaged run, or wouldn't start. It never gave wrong currents.
- Writes that begin to fail, `DATA` replaced while in use or reached by a link, and uploads that are cut off or
  abandoned. No accepted run was lost, and no part of one was saved.
- Resumed downloads, a form inside a file, files full of near-boundaries, and exports with footers and notes.

### For the owner to decide

These follow the written rules too, and have the same parameters as the cases above.

9. **A quoted comma in one row can put another column's number in a window.** This is case 1 in a row, so
   refusing such headings wouldn't cure it, and a time column doesn't catch it. Take the heading
   `T,Note,E,I,Flag` over File N, in rows from `0.000,,-200,9000,` on, with `time_column=T`. If the third row is
   `0.010,"bubble, small",-200,110,`, as a spreadsheet would save it, the run gives -50, -45 and -5. The
   potential was averaged as a current. It takes an empty last column, and the note `bubble` gives the right
   step. Should any line with a separator between quotes be refused?
10. **A time column doesn't catch a rounded rate,** though the upload page says that it's "to check the sample
    rate". Take `T,I` over File N's first eight lines 1,000 times, timed exactly 6 ms apart, at `1000/48` Hz
    with `time_column=T`. A rate of `1000/6` gives 1,000 steps of 105, -45 and 150. `166.667` is accepted too,
    and gives 999 steps of -4450, 4480 and -8930, since every window then has an edge's sample.
11. **Without a time column, a label's row is a sample if it has a number under the current.**
    - `Channel,1` between the heading `T,I` and File N's rows gives 305, -275 and 580. It can't be skipped,
      since `heading_lines=2` is refused.
    - `Mean,151` below File N's first seven rows completes a period, and gives 105, 51 and 54.
12. **Some good headings are refused as if the column weren't there.** The reply is "isn't a cell of any line
    in the file" for `T,I,Range (A; auto)`, for `"T"," I"`, and for lines that end in a lone CR. So it is for
    `current_column=I – raw` in a Windows-1252 file. Nothing wrong is stored, but the chemist isn't told what
    to mend.
