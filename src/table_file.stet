// Reads a table as the potentiostat exports it: any notes, a heading, and a row for each sample.
import ./encoding
import ./form { invalid }
import ./heading { Heading, find_heading }
import ./layout { Layout }
import ./lines { Cursor, is_blank_or_comment, is_gap, lines_of, reads_as_gap }
import ./rate { Rate }
import ./row { current_on, is_good_row, read_row, time_on }
import ./samples { Picoamps, Reading }
import ./sweep { Sweep }
import ./time_column { Times }
import ./timing { is_across_edge, is_in_place, max_samples }

// Fails with a 400 that names the first line that can't be read. As in a plain file, a sample's
// position is all that places it in time, so no row can be skipped.
pub fn read(file: [u8], layout: Layout, sweep: Sweep) -> Reading {
  claim if succeeds { result.currents.size <= max_samples }
  claim if succeeds { is_reading_of(decoded(file), layout, sweep, result) }

  if encoding.as_utf8(file) is some(text) {
    read_text(text, layout, sweep)
  } else {
    read_text(encoding.decode(file), layout, sweep)
  }
}

fn read_text(text: [u8], layout: Layout, sweep: Sweep) -> Reading {
  claim if succeeds { is_reading_of(text, layout, sweep, result) }

  var cursor = Cursor(text)
  heading = find_heading(edit cursor, layout)
  read_rows(heading, cursor, layout, sweep)
}

fn read_rows(heading: Heading, take cursor: Cursor, layout: Layout, sweep: Sweep) -> Reading {
  proved require cursor.passed == heading.line_number
  claim never panics

  // The rows are all the lines from just below the heading to the last that isn't blank or a
  // comment.
  spec lines = lines_of(old cursor.text)
  spec start = heading.line_number + layout.heading_lines - 1
  spec end =
    (lines.find_last_where(line => not is_blank_or_comment(line, heading.separator)) else -1) + 1

  // The nth sample is the current in the nth row, so none is skipped, repeated or moved.
  claim if succeeds { result.currents.size == max(end - start, 0) <= max_samples }
  claim if succeeds {
    every at, current in result.currents {
      current_on(heading, lines[start + at], layout) == current
    }
  }

  // The row that's reported as across an edge is the first that is.
  claim if succeeds {
    every at in 0..(result.first_crossing?.sample else result.currents.size) {
      not is_row_across_edge(heading, lines[start], lines[start + at], at, sweep)
    }
  }

  claim if succeeds and result.first_crossing is some(row) {
    0 <= row.sample < result.currents.size
      and row.line_number == start + row.sample + 1
      and is_row_across_edge(heading, lines[start], lines[start + row.sample], row.sample, sweep)
  }

  // A table is read just if its heading may take in the lines that it does, and each row is good
  // and in its place.
  spec rate = sweep.sample_rate_hz
  claim succeeds
    == (end - start <= max_samples
      and (every at in heading.line_number..min(start, lines.size) {
        heading.may_take_in(lines[at])
      })
      and every at in start..end {
        is_good_row(heading, lines[at], layout)
          and is_row_in_place(heading, lines[start], lines[at], at - start, rate)
      })

  heading.take_in(edit cursor, layout)
  var samples = List<Picoamps>(), times = Times.new()

  // A list that grew by doubling would need over twice the memory for the largest file.
  samples.reserve(min(cursor.text.count(byte => byte == '\n'), max_samples))
  while cursor.line is some(line) and not reads_as_gap(line, heading.separator) {
    invariant cursor.text == old cursor.text
      and cursor.passed == min(start + samples.size, lines.size)
    invariant samples.size <= min(max(end - start, 0), max_samples)
    invariant every at, current in samples {
      current_on(heading, lines[start + at], layout) == current
    }

    invariant every at in start..start + samples.size {
      is_good_row(heading, lines[at], layout)
        and is_row_in_place(heading, lines[start], lines[at], at - start, rate)
    }

    invariant if samples.is_empty() {
      times.first is none
    } else {
      times.first == time_on(heading, lines[start])
    }

    line_number = cursor.line_number()
    if samples.size >= max_samples { fail invalid("file", "has more than {max_samples} samples") }
    row = read_row(heading, line, line_number, layout)
    if row.time is some(time) { times.check(sweep, samples.size, line_number, time) }
    samples.push(row.current)
    cursor.advance()
  }

  check_end(cursor, heading.separator)
  Reading { currents: samples, first_crossing: times.first_crossing }
}

// Refuses the file unless the lines from its first gap on are all blank or comments.
fn check_end(take cursor: Cursor, separator: u8) {
  proved require if cursor.line is some(line) { is_gap(line, separator) }
  claim never panics

  spec lines = lines_of(old cursor.text)
  spec start = old cursor.passed
  claim succeeds == every at in start..lines.size { is_blank_or_comment(lines[at], separator) }

  gap = cursor.pass_gaps(separator) else return
  if cursor.is_at_end() {
    fail invalid("file", "line {gap} starts with # but isn't a comment, so a sample may be missing")
  }

  fail invalid("file", "line {gap} is blank or a # line among the rows, so a sample may be missing")
}

// Whether each current is the number in its own row, under the current's name. With a time column,
// each row but the first also has a time of its own, and none above `first_crossing` is across an
// edge.
pub spec fn is_reading_of(text: [u8], layout: Layout, sweep: Sweep, reading: Reading) -> Bool {
  (every at, current in reading.currents { current_of(text, layout, at) == current })
    and if layout.time_column is not none {
      every at in 1..(reading.first_crossing?.sample else reading.currents.size) {
        time_of(text, layout, at) is some(ns) and not is_across_edge(sweep, at, ns)
      }
    }
}

pub spec fn decoded(file: [u8]) -> List<u8> {
  if encoding.as_utf8(file) is some(text) { text.bytes } else { encoding.decode(file).bytes }
}

spec fn current_of(text: [u8], layout: Layout, sample: Int) -> Int? {
  heading = try heading_of(text, layout)
  current_on(heading, try row_of(heading, text, layout, sample), layout)
}

// The nanoseconds from the first row's time to that in this sample's row.
pub spec fn time_of(text: [u8], layout: Layout, sample: Int) -> Int? {
  heading = try heading_of(text, layout)
  first_row = try row_of(heading, text, layout, 0)
  time_between(heading, first_row, try row_of(heading, text, layout, sample))
}

fn heading_of(text: [u8], layout: Layout) -> Heading? {
  var cursor = Cursor(text)
  find_heading(edit cursor, layout) catch _ { return none }
}

spec fn row_of(heading: Heading, text: [u8], layout: Layout, sample: Int) -> List<u8>? {
  lines_of(text).get(heading.line_number + layout.heading_lines - 1 + sample)
}

// Whether this sample's row is less than half an interval from its place, if there's a time column.
spec fn is_row_in_place(
  heading: Heading,
  first_row: [u8],
  row: [u8],
  sample: Int,
  rate: Rate,
) -> Bool {
  heading.time_at is none
    or sample == 0
    or (time_between(heading, first_row, row) is some(ns) and is_in_place(rate, sample, ns))
}

spec fn is_row_across_edge(
  heading: Heading,
  first_row: [u8],
  row: [u8],
  sample: Int,
  sweep: Sweep,
) -> Bool {
  sample > 0
    and time_between(heading, first_row, row) is some(ns)
    and is_across_edge(sweep, sample, ns)
}

spec fn time_between(heading: Heading, first_row: [u8], row: [u8]) -> Int? {
  :rounded(first_ns) = try time_on(heading, first_row) else return none
  :rounded(ns) = try time_on(heading, row) else return none
  ns - first_ns
}
