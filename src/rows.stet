// Reads a table as the potentiostat exports it: any notes, a heading, and a row for each sample.
import error
import ./cell_numbers { has_number, number_in, number_of, number_on }
import ./cells {
  cells_of, find_column, has_good_quotes, is_well_quoted, separator_in, separator_of, width_of,
}
import ./encoding
import ./form { invalid }
import ./layout { Layout }
import ./lines { is_blank_or_comment, is_gap, lines_of, reads_as_blank_or_comment, reads_as_gap }
import ./number { Number }
import ./rate { Rate }
import ./samples { Crossing, Picoamps, Reading }
import ./sweep { Sweep }
import ./timing {
  SampleCount, crosses_edge, is_across_edge, stays_in_place, is_in_place, max_samples,
}

// Fails with a 400 that names the first line that can't be read. As in a plain file, a sample's
// position is all that places it in time, so no row can be skipped.
pub fn read(file: [u8], layout: Layout, sweep: Sweep) -> Reading {
  claim if succeeds { result.currents.size <= max_samples }
  claim if succeeds { is_reading_of(decoded(file), layout, sweep, result) }

  if encoding.as_utf8(file) is some(text) {
    read_text(text, layout, sweep)
  } else {
    read_text(encoding.decode(file), layout, sweep)
  }
}

fn read_text(text: [u8], layout: Layout, sweep: Sweep) -> Reading {
  claim if succeeds { is_reading_of(text, layout, sweep, result) }

  find_heading(text, layout).read_rows(text, layout, sweep)
}

fn Heading.read_rows(self, text: [u8], layout: Layout, sweep: Sweep) -> Reading {
  claim never panics

  // The rows are all the lines from just below the heading to the last that isn't blank or a
  // comment.
  spec lines = lines_of(text)
  spec start = @line_number + layout.heading_lines - 1
  spec end = (lines.find_last_where(line => not is_blank_or_comment(line, @separator)) else -1) + 1

  // The nth sample is the current in the nth row, so none is skipped, repeated or moved.
  claim if succeeds { result.currents.size == max(end - start, 0) <= max_samples }
  claim if succeeds {
    every at, current in result.currents { @current_on(lines[start + at], layout) == current }
  }

  // The row that's reported as across an edge is the first that is.
  claim if succeeds {
    every at in 0..(result.first_crossing?.sample else result.currents.size) {
      not @is_row_across_edge(lines[start], lines[start + at], at, sweep)
    }
  }

  claim if succeeds and result.first_crossing is some(row) {
    0 <= row.sample < result.currents.size
      and row.line_number == start + row.sample + 1
      and @is_row_across_edge(lines[start], lines[start + row.sample], row.sample, sweep)
  }

  // A table is read just if its heading may take in the lines that it does, and each row is good
  // and in its place.
  spec rate = sweep.sample_rate_hz
  claim succeeds
    == (end - start <= max_samples
      and (every at in @line_number..min(start, lines.size) { @may_take_in(lines[at]) })
      and every at in start..end {
        @is_good_row(lines[at], layout)
          and @is_row_in_place(lines[start], lines[at], at - start, rate)
      })

  // `gap_at` is a line that refuses the file if a row comes below it. `hash_at` is a # line that
  // isn't a comment, and refuses it even if none does.
  var samples = List<Picoamps>(), line_number = 0, gap_at: Int? = none, hash_at: Int? = none
  var first_time: Number? = none, first_crossing: Crossing? = none

  // A list that grew by doubling would need over twice the memory for the largest file.
  samples.reserve(min(text.count(byte => byte == '\n'), max_samples))
  spec parts = text.parts('\n')
  for raw_line in text.split('\n') {
    invariant 0 <= line_number <= parts.size and parts[line_number..] == _rest.remaining()
    invariant every at in @line_number..min(start, line_number) { @may_take_in(lines[at]) }

    invariant samples.size <= min(max(min(line_number, end) - start, 0), max_samples)
    invariant (gap_at is none) == (line_number <= start + samples.size)

    // The samples are the first rows' currents.
    invariant every at, current in samples { @current_on(lines[start + at], layout) == current }

    // Each line that's been seen since is a gap.
    invariant every at in start + samples.size..line_number { is_gap(lines[at], @separator) }

    invariant match hash_at {
      some(hash) => start + samples.size < hash <= line_number
        and not is_blank_or_comment(lines[hash - 1], @separator)
      none => every at in start + samples.size..line_number {
        is_blank_or_comment(lines[at], @separator)
      }
    }

    invariant every at in start..start + samples.size {
      @is_good_row(lines[at], layout)
        and @is_row_in_place(lines[start], lines[at], at - start, rate)
    }

    invariant if samples.is_empty() {
      first_time is none
    } else {
      first_time == @time_on(lines[start])
    }

    line_number += 1
    if line_number <= @line_number { continue }

    line = without_cr(raw_line)
    prove line == lines[line_number - 1]
    if line_number - @line_number < layout.heading_lines {
      if has_number(line, @separator) {
        fail invalid(
          "heading_lines",
          "line {line_number} has a number, so it isn't part of the heading",
        )
      }

      if not has_good_quotes(line, @separator) { fail bad_quotes(line_number) }
      continue
    }

    if reads_as_gap(line, @separator) {
      gap_at = gap_at else line_number
      if not reads_as_blank_or_comment(line, @separator) { hash_at = hash_at else line_number }
      continue
    }

    if gap_at is some(gap) {
      prove not @is_good_row(lines[start + samples.size], layout)
      fail invalid(
        "file",
        "line {gap} is blank or a # line among the rows, so a sample may be missing",
      )
    }

    if samples.size >= max_samples { fail invalid("file", "has more than {max_samples} samples") }
    row = @read_row(line, line_number, layout)
    if row.time is some(time) {
      if first_time is none {
        first_time = time
      } else {
        elapsed_ns = elapsed_if_in_place(sweep.sample_rate_hz, samples.size, first_time, time)
          else fail invalid(
            "time_column",
            "line {line_number} is half a sample interval or more from where sample_rate_hz puts it",
          )
        if first_crossing is none and crosses_edge(sweep, samples.size, elapsed_ns) {
          first_crossing = Crossing { sample: samples.size, line_number }
        }
      }
    }

    samples.push(row.current)
  }

  if hash_at is some(hash) {
    fail invalid(
      "file",
      "line {hash} starts with # but isn't a comment, so a sample may be missing",
    )
  }

  Reading { currents: samples, first_crossing }
}

// Returns the nanoseconds since the first row, or none if that puts this sample out of place.
fn elapsed_if_in_place(rate: Rate, sample: SampleCount, first: Number?, time: Number) -> i128? {
  :rounded(first_ns) = try first else return none
  :rounded(ns) = time else return none
  if stays_in_place(rate, sample, ns - first_ns) { ns - first_ns } else { none }
}

// Lines are numbered from 1, and columns from 0. `width` leaves out any empty cells at the end.
data Heading { line_number: Size, separator: u8, width: Int, current_at: Int, time_at: Int? }

fn find_heading(text: [u8], layout: Layout) -> Heading {
  claim never panics
  claim terminates

  // It's the first line with good quotes and a cell that's the current's name, and it has each name
  // just once.
  spec lines = lines_of(text)
  spec found = lines.find_where(line => is_heading(line, layout))
  claim if succeeds {
    found is some(at) and result.line_number == at + 1 and result.describes(lines[at], layout)
  }

  spec parts = text.parts('\n')
  var line_number = 0
  for raw_line in text.split('\n') {
    invariant 0 <= line_number <= parts.size and parts[line_number..] == _rest.remaining()
    invariant every at in 0..line_number { not is_heading(lines[at], layout) }

    line_number += 1
    line = without_cr(raw_line)
    prove line == lines[line_number - 1]
    separator = separator_of(line)
    if find_column(line, separator, layout.current_column) is none { continue }
    if not has_good_quotes(line, separator) { continue }

    return Heading {
      line_number,
      separator,
      width: width_of(line, separator).filled,
      current_at: only_column(line, line_number, "current_column", layout.current_column),
      time_at: if layout.time_column is some(name) {
        only_column(line, line_number, "time_column", name)
      } else {
        none
      },
    }
  }

  fail invalid("current_column", "isn't a cell of any line in the file. {what_to_check()}")
}

// Each of these can hide a column that the chemist sees in their file.
fn what_to_check() -> error.Sentence {
  "Check for spaces inside the name's quotes, a tab or semicolon elsewhere in the heading, a quote that doesn't end its cell, and lines that end in CR alone, and try saving the file as UTF-8"
}

// Returns the column that `field` names in the heading.
fn only_column(line: [u8], line_number: Int, field: Str, name: Str) -> Int {
  separator = separator_of(line)
  column = find_column(line, separator, name)
    else fail invalid(field, "isn't in the heading on line {line_number}. {what_to_check()}")
  if find_column(line, separator, name, start: column + 1) is not none {
    fail invalid(field, "is in the heading on line {line_number} twice")
  }

  column
}

// `time` is in nanoseconds, and is none if there's no time column.
data Row { current: Picoamps, time: Number? }

fn Heading.read_row(self, line: [u8], line_number: Int, layout: Layout) -> Row {
  proved require not is_gap(line, @separator)
  claim never panics
  claim succeeds == @is_good_row(line, layout)
  claim if succeeds {
    @current_on(line, layout) == result.current and @time_on(line) == result.time
  }

  if not has_good_quotes(line, @separator) { fail bad_quotes(line_number) }
  if find_column(line, @separator, layout.current_column) is not none {
    fail invalid("file", "line {line_number} is a second heading")
  }

  width = width_of(line, @separator)
  if not (width.filled <= @width <= width.all) {
    fail invalid(
      "file",
      "line {line_number} must have as many cells as the heading, which has {@width}",
    )
  }

  current = @current_in(line, layout) else fail invalid(
    "file",
    "line {line_number} must have a number within ±1 A in the current's column",
  )
  time_at = @time_at else return Row { current, time: none }
  time = number_in(line, @separator, time_at, 9)
    else fail invalid("file", "line {line_number} must have a number in the time's column")
  Row { current, time }
}

fn bad_quotes(line_number: Int) -> error.Error {
  invalid(
    "file",
    "line {line_number} has a cell that starts with a quote, but doesn't end at its closing one",
  )
}

fn Heading.current_in(self, line: [u8], layout: Layout) -> Picoamps? {
  :rounded(units) =
    try number_in(line, @separator, @current_at, layout.current_unit.places) else return none
  Picoamps.of(try Int.of(units))
}

fn without_cr(line: [u8]) -> [u8] { line.strip_suffix("\r") else line }

// Whether each current is the number in its own row, under the current's name. With a time column,
// each row but the first also has a time of its own, and none above `first_crossing` is across an
// edge.
pub spec fn is_reading_of(text: [u8], layout: Layout, sweep: Sweep, reading: Reading) -> Bool {
  (every at, current in reading.currents { current_of(text, layout, at) == current })
    and if layout.time_column is not none {
      every at in 1..(reading.first_crossing?.sample else reading.currents.size) {
        time_of(text, layout, at) is some(ns) and not is_across_edge(sweep, at, ns)
      }
    }
}

pub spec fn decoded(file: [u8]) -> List<u8> {
  if encoding.as_utf8(file) is some(text) { text.bytes } else { encoding.decode(file).bytes }
}

spec fn current_of(text: [u8], layout: Layout, sample: Int) -> Int? {
  heading = try heading_of(text, layout)
  heading.current_on(try heading.row(text, layout, sample), layout)
}

// The nanoseconds from the first row's time to that in this sample's row.
pub spec fn time_of(text: [u8], layout: Layout, sample: Int) -> Int? {
  heading = try heading_of(text, layout)
  heading.time_between(try heading.row(text, layout, 0), try heading.row(text, layout, sample))
}

fn heading_of(text: [u8], layout: Layout) -> Heading? {
  find_heading(text, layout) catch _ { return none }
}

spec fn Heading.row(self, text: [u8], layout: Layout, sample: Int) -> List<u8>? {
  lines_of(text).get(@line_number + layout.heading_lines - 1 + sample)
}

spec fn is_heading(line: [u8], layout: Layout) -> Bool {
  is_well_quoted(line, separator_in(line))
    and cells_of(line, separator_in(line)).has(layout.current_column)
}

spec fn Heading.may_take_in(self, line: [u8]) -> Bool {
  is_well_quoted(line, @separator)
    and every cell in cells_of(line, @separator) { number_of(cell, 0) is none }
}

spec fn Heading.describes(self, line: [u8], layout: Layout) -> Bool {
  cells = cells_of(line, @separator)
  @separator == separator_in(line)
    and 0 <= @width <= cells.size
    and (@width == 0 or cells[@width - 1].size > 0)
    and (every at in @width..cells.size { cells[at].size == 0 })
    and is_only_at(cells, layout.current_column, @current_at)
    and match layout.time_column {
      some(name) => @time_at is some(column) and is_only_at(cells, name, column)
      none => @time_at is none
    }
}

spec fn is_only_at(cells: [List<u8>], name: [u8], column: Int) -> Bool {
  0 <= column < cells.size and every at, cell in cells { (cell == name) == (at == column) }
}

spec fn Heading.is_good_row(self, line: [u8], layout: Layout) -> Bool {
  cells = cells_of(line, @separator)
  not is_gap(line, @separator)
    and is_well_quoted(line, @separator)
    and not cells.has(layout.current_column)
    and cells.size >= @width
    and (every at, cell in cells { at < @width or cell.size == 0 })
    and @current_on(line, layout) is not none
    and (@time_at is none or @time_on(line) is not none)
}

// Whether this sample's row is less than half an interval from its place, if there's a time column.
spec fn Heading.is_row_in_place(self, first_row: [u8], row: [u8], sample: Int, rate: Rate) -> Bool {
  @time_at is none
    or sample == 0
    or (@time_between(first_row, row) is some(ns) and is_in_place(rate, sample, ns))
}

spec fn Heading.is_row_across_edge(
  self,
  first_row: [u8],
  row: [u8],
  sample: Int,
  sweep: Sweep,
) -> Bool {
  sample > 0 and @time_between(first_row, row) is some(ns) and is_across_edge(sweep, sample, ns)
}

spec fn Heading.time_between(self, first_row: [u8], row: [u8]) -> Int? {
  :rounded(first_ns) = try @time_on(first_row) else return none
  :rounded(ns) = try @time_on(row) else return none
  ns - first_ns
}

spec fn Heading.current_on(self, line: [u8], layout: Layout) -> Int? {
  :rounded(picoamps) =
    try number_on(line, @separator, @current_at, layout.current_unit.places) else return none
  if -1_000_000_000_000 <= picoamps <= 1_000_000_000_000 { picoamps } else { none }
}

spec fn Heading.time_on(self, line: [u8]) -> Number? {
  number_on(line, @separator, try @time_at, 9)
}
