# Square Wave Run Uploads

This web service splits square-wave voltammetry files into forward, reverse and difference currents, so
that nobody has to do it by hand. A chemist uploads the potentiostat's file from the browser, along with the
run's parameters. The service averages the final window of each half-period, and stores the currents against
potential with the original file. Past runs can be browsed, overlaid and downloaded as CSV.

Nobody signs in, so anyone who can reach the server can upload runs and see all of them.

## Running it

    stet build
    tmp/main

Then open http://127.0.0.1:8080. `HOST` and `PORT` say where it listens, `HOSTS` lists the names that
it answers to, and `DATA` is the folder for its data (data/ by default). Give it 1 GB of memory.
Once this release has saved any run, one from before `window_samples` can't open the data. So back `DATA`
up before you upgrade.

## Splitting a run

In the browser, choose "Upload a run" and fill in the form. A program sends the same fields. This example
uploads a table as the potentiostat exports it, and downloads its currents:

    cat > run.csv <<'END'
    Square Wave Voltammetry
    Init E (V) = -0.2

    Time/s, Potential/V, Current/A
    0.000, -0.175, 9.00e-9
    0.005, -0.175, 5.00e-10
    0.010, -0.175, 1.10e-10
    0.015, -0.175, 1.00e-10
    0.020, -0.225, -9.00e-9
    0.025, -0.225, -5.00e-10
    0.030, -0.225, -5.00e-11
    0.035, -0.225, -4.00e-11
    0.040, -0.170, 9.00e-9
    END
    id=$(curl -s 127.0.0.1:8080/api/runs -F file=@run.csv \
      -F current_column=Current/A -F current_unit=A -F time_column=Time/s \
      -F start_potential_mv=-200 -F step_height_mv=5 -F pulse_amplitude_mv=25 \
      -F frequency_hz=25 -F sample_rate_hz=200 -F window_percent=50 | cut -d'"' -f4)
    curl -s 127.0.0.1:8080/runs/$id/currents.csv

It prints:

    potential_mV,forward_pA,reverse_pA,difference_pA
    "-200","105","-45","150"

That's one step at -200 mV. Each half-period has four samples, and the last two are averaged, which gives
105 pA forward, -45 pA reverse and a difference of 150 pA. The ninth sample starts a period that never ends,
so the run reports it as unused.

A plain file has just one current on each line, in whole picoamps, and needs no column or unit. This one
gives the same step:

    printf '%s\n' 9000 500 110 100 -9000 -500 -50 -40 9000 > run.txt
    id=$(curl -s 127.0.0.1:8080/api/runs -F file=@run.txt \
      -F start_potential_mv=-200 -F step_height_mv=5 -F pulse_amplitude_mv=25 \
      -F frequency_hz=25 -F sample_rate_hz=200 -F window_percent=50 | cut -d'"' -f4)
    curl -s 127.0.0.1:8080/runs/$id/currents.csv

Sending the same file again, with the same name and parameters, gives the run that's already stored. A run
can't be changed or deleted. If you mistype a parameter, upload the file again with the right one, and both
runs stay in the list.

## An upload

| Field | What it is |
|-|-|
| `file` | The instrument's file, which is a table or a plain file |
| `start_potential_mv` | The first step's potential |
| `step_height_mv` | What each step adds. It's negative for a downward sweep |
| `pulse_amplitude_mv` | The pulse's amplitude, which is kept with the run and doesn't affect the split |
| `frequency_hz`, `sample_rate_hz` | Each is a decimal, or a fraction of two whole numbers from 1 to 1,000,000, and is at least 0.001. Don't round: type `1000/30` for 30 ms. The rate needn't be a multiple of the frequency |
| `window_percent` | How much of the end of each half-period is averaged, from 1 to 100. It's 25 if both this and `window_samples` are left out |
| `window_samples` | How many samples at the end of each half-period are averaged, from 1 to 1,000,000. It can't be given along with `window_percent`. Each half-period has to have that many, not counting one taken at its edge |
| `quiet_time_s` | The time from the first sample to the first forward pulse, from 0 to 10,000, with up to 6 decimal places. It's 0 if left out, and needn't be a whole number of samples |
| `current_column` | The name of the column of currents, in up to 200 bytes of UTF-8. It makes the file a table, and the next three fields need it |
| `current_unit` | `A`, `mA`, `uA`, `nA` or `pA`. A table has to have one |
| `heading_lines` | How many lines the heading takes up, with any units or blanks below it, from 1 to 5. It's 1 if left out. The lines that it takes in may have no number in any cell |
| `time_column` | The name of a column of times in seconds, which are checked against the sample rate. It has the same limit, and may be left out |

A blank field counts as left out, and a form with any other field is refused. An upload may have 64 MiB,
10,000,000 samples and 100,000 steps.

**A plain file** may have the heading `current_pA`, but no other unit and no other column. Comments such as
`# cell 3` may come at the top or below the last sample, but not among the samples. One word such as `#N/A`
isn't a comment. Blank lines may come below the last sample, and any blank or `#` line may be above the
heading.

**A table** is the potentiostat's export as it comes, and is read by these rules:

- It's UTF-16 if it starts with that byte order mark, else UTF-8 if it's valid, else Latin-1.
- The heading is the first line with a cell that's exactly `current_column`, and anything may be above
  it. Each column that's named has to be in it just once. If one isn't found, the refusal says what to check.
- The separator is a tab if the heading has one, else a semicolon if it has one, else a comma. That counts
  one between quotes. Spaces are dropped from around a cell.
- A cell that starts with a double quote runs to its closing quote, separators included, and inside it `""`
  is one quote. Only spaces may follow it. A line where that fails is a bad row, and is never the heading.
- Each row is one sample. It needs cells as far as the heading's last non-empty one, and only empty
  cells beyond. Blank lines and comments may come below the last row, but not among the rows. A line
  whose first cell is one word such as `#N/A` isn't a comment.
- A current may have any decimals and an exponent. It's rounded to the nearest picoamp, with a tie going
  away from zero. Unless commas separate the cells, a comma in a number is its decimal point. If they do, a
  current or a time with a comma in it makes a bad row.
- A time is rounded likewise to the nanosecond. Counted from the first row's, it has to be less than half
  a sample interval from where the sample rate puts it. If the row is averaged, its time also has to be after
  the edge that opens its half-period and before the one that closes it. So coarse or unsteady times can
  refuse a good file. Times never move a sample.

**Some mistakes can't be detected,** and give wrong currents with no warning:
- A rate that was rounded. A decimal means exactly what's typed, so `33.333` for a period of 30 ms puts
  edges in the windows. A time column catches a rounded sample rate that does that, but not a rounded
  frequency, since the frequency is what says where the edges are.
- A sample whose line was deleted, or a first sample that's commented out with no heading above it.
  Every later sample is then placed too early. A time column catches a row that's missing between two others,
  but not a missing first row.
- An overloaded first sample that `heading_lines` takes in, if it has no number beside it.
- An extra separator that isn't in quotes, or a `#` that's a cell of its own before the heading, over rows
  whose last cell is empty. The wrong column is then read.
- A label's row with a number under the current, such as `Channel,1` or `Mean,151`. It's taken as a sample,
  unless a time column shows that it isn't one.
- Two plain runs in one file, which make one sweep.
- A wrong `current_unit`.
- A thousands separator. In a table with tabs or semicolons, `1,234` is read as 1.234, and so is `1.234`
  in any table.
- A file that's cut off inside a number, since the last line needs no line end. If `-100` is cut to `-10`
  and is the last sample of a period, it's averaged. A cut exponent is worse: `1e-10` cut to `1e-1` is a
  billion times too large.
- A wrong `quiet_time_s`, or a file that starts after the first forward pulse does.

## Routes

| Route | What it does |
|-|-|
| `/`, `/upload`, `/runs/ID`, `/overlay` | The pages |
| `GET /runs/ID/currents.csv` | The currents as a spreadsheet |
| `GET /runs/ID/original` | The file as it was uploaded |
| `POST /api/runs` | Takes the form above, and answers in JSON. A refusal is a 400 with the `field` at fault |
| `GET /api/runs` | The newest 50 runs. For more, pass the reply's `next` as `?from=` |
| `GET /api/runs/ID` | A run with its `steps` and `unused_samples`, and `quiet_samples` if it has a quiet time. Its `parameters` have either `window_percent` or `window_samples`, and leave out a table's field or a quiet time that's at its default. A rate is a number, or a string such as `"100/3"` if three decimal places can't hold it |

If a stored original is damaged, its download gives 503, and sending the file again doesn't restore it.

## What's proved and what's tested

To say that something is proved means that the compiler has checked it for every possible upload, and not just
for examples. It's proved that no sample is skipped or moved as a file is read, and that a sample at a step
edge is never averaged. Each current is its window's mean to within half a picoamp, each difference is exactly
forward minus reverse, and every step appears once and in order. A partial period at the end is never averaged.

All of that takes the rates and the quiet time as you typed them, so it can't catch the mistakes that are
listed above. Some other jobs are only tested on examples. The main ones are turning a table's text into numbers
in the right unit, showing the results on the pages and in the downloads, and keeping runs through a crash. The
rest of this section gives the details.

**Proved of reading an upload** (src/form.stet, src/sweep.stet, src/layout.stet and src/rate.stet):
- A form that's read has none but the thirteen fields, and no file in any field but `file`.
- In a form that's accepted, each parameter is what's in its own field. The window is 25% if both of
  its fields are blank, a blank quiet time is 0 and a blank `heading_lines` is 1. None of a table's fields
  is accepted for a plain file.
- No form that's accepted gives both `window_percent` and `window_samples`, or a column's name of over
  200 bytes.
- A rate's text is read if it's a decimal or a fraction within the limits, and not otherwise. The rate is
  exactly what was typed, and two rates are equal just when their values are.
- The spelling that a rate is given for the pages and the JSON is exact. It's a decimal if three places
  can hold it, and otherwise a fraction in lowest terms.

**Proved of reading a plain file** (src/plain_file.stet and src/lines.stet):
- The nth sample is the current on the file's nth line of data, so none is skipped, repeated or moved.
  That leaves out only the heading, comments at the top, blank or `#` lines above the heading, and blank
  lines or comments below the last sample. Anywhere else, a comment, a blank line or a spreadsheet's `#N/A`
  is a line of data that isn't a current.
- In a file that's read, every line between the heading or first sample and the last sample is a current.
- A file is read if every line of data is a current and there aren't too many. Otherwise it gets a 400
  that names `file`. Reading it never panics.

**Proved of each stage of reading a table** (src/table_file.stet, and the files that it imports):
- A line is cut into cells by the rules above. A cell that's quoted as a spreadsheet does it is one cell,
  whatever it holds, so it never moves the cells after it.
- The heading that's found is the first line with no broken quote and a cell that's the current's name. Each
  named column is in it just once, and is found in its right place.
- The nth sample comes from that column's cell in the nth row, so none is skipped, repeated or moved. The
  rows are all the lines from below the heading to the last that isn't blank or a comment.
- A number is rounded once, from its exact value, to the nearest unit, with a tie going away from zero.
- With a time column, each accepted row's rounded time is less than half a sample interval from where the
  sample rate puts it.
- Once its heading is found, reading a table fails only if `heading_lines` takes in a number or a broken
  quote, a row is bad or out of place, or there are too many rows. Any of those does refuse it.
- Finding the heading and reading the rows never panic.

That a cell's text reaches the rounding as it was written is only tested. So it's proved that a table's
currents and times come from the right cells, but not that they're the numbers which those cells spell.

**Proved of the split,** for all parameters and samples within the limits, with any quiet time, and
whether each rate is a decimal or a fraction (src/timing.stet and src/split.stet):
- A window has exactly the samples that were taken in the last `window_percent` of its half-period,
  or that are its last `window_samples`, apart from one taken at an edge. No edge falls on a window or
  within it.
- With `window_samples`, each window of a run that's accepted has just that many samples.
- The quiet samples are just those taken before the first edge. None is in a window, or counted as unused.
- Each forward and reverse current is within half a picoamp of its window's exact mean, and the
  difference is exactly forward minus reverse.
- There's one step for each whole period, in order, at the start potential plus that many step heights.
- The samples after the last whole period are counted as unused, and no window reaches them.
- The split is refused if a whole period has a window with no sample, or with fewer than `window_samples`.
  Otherwise it's only refused for having no whole period or too many, and it never panics.
- With a percentage, the refusal of an empty window names `window_percent` if 25% would have worked, and
  otherwise `sample_rate_hz`. It never names a window of 25% or more, or a rate of at least 8 samples a period.
- With a count, the refusal of a short window names `window_samples` if 1 would have worked, and otherwise
  `sample_rate_hz`. It never names a rate of over 2 samples a period, or the count if a half-period is longer
  than that many sample intervals.
- The refusal of a file with no whole period names `quiet_time_s` if it would have had one without the quiet
  time, and otherwise `file`.
- Each of those refusals is a 400.

**Proved of saving an upload** (src/uploads.stet):
- A new run has the parameters and file name of its form, and the steps and counts of that file's split.
- With a time column, each row that's averaged has its own rounded time, counted from the first row's, after
  its half-period's opening edge and before its closing one.
- An upload with the same SHA-256, file name, parameters and steps as a stored run gets that run, and
  changes no row. Any other that reaches the store is a new run. So an upload is never answered with currents
  that an earlier release misread.

**Proved for every route, and also checked on every change to the store** (src/state.stet):
- A run and its steps are saved together, and are never changed or removed.
- Its steps are at the potentials that its parameters give, once each and in order.
- It has one step for each whole period of its `sample_count` after the quiet time, and `unused_samples`
  is what follows the last.
- None of its windows is empty, and each has just its `window_samples` if it gives that.

**Where the proofs stop.** They start at the parsed form and end at the stored rows, and take Stet's
libraries, such as the store and the reader of decimal numbers, at their word. The store's rules can't
see the samples, so a new route that saved other currents wouldn't break them. Nor do they look at runs
that are already stored. An edge is where the typed rates and quiet time put it, which is only
where the instrument had it if those are exact and the file has every sample. Without a time column, a
sample's time comes from its position alone.

**Only tested** (src/scenes runs the whole server, and each other .tests file tests the module beside it):
- Parsing the multipart form, accepting valid parameters, and refusing a malformed one by name.
- That both routes refuse an unknown field, and name the first one before any other complaint.
- That a refusal reaches the reply, its wording, and the line number that it gives.
- Which way a mean's tie rounds.
- Of a table: decoding it, the size of each unit, decimal commas, that a good heading is accepted, and
  which field and line a refusal names.
- That a table is only refused for a time at or beyond an edge if that row would be averaged, and that any
  other refusal comes first.
- That an upload's file goes to the right reader, with the run's sample rate.
- That a table gives the same steps as a plain file of its rounded currents.
- That the original file, and so its SHA-256, is the one that was uploaded.
- The JSON, the CSV and the pages, including each parameter that they show and each curve's name in the
  legend. The tests read the pages' HTML, and don't run a browser.
- That runs which an earlier release stored still open as they were.
- Keeping a run and its file through crashes, disk faults and simultaneous uploads.
- That a crowd of uploads fits in memory, and the 503 for one that waits too long behind the others.
