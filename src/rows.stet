// Reads a table as the potentiostat exports it: any notes, a heading, and a row for each sample.
import ./cells { cell_at, find_column, separator_of, width_of }
import ./encoding
import ./form { invalid }
import ./layout { Layout }
import ./number { Number, Places }
import ./rate { Rate }
import ./samples { Picoamps }
import ./timing { SampleCount, is_on_time, max_samples }

// Fails with a 400 that names the first line that can't be read. As in a plain file, a sample's
// position is all that places it in time, so no row can be skipped.
pub fn read(file: [u8], layout: Layout, rate: Rate) -> List<Picoamps> {
  if encoding.as_utf8(file) is some(text) {
    read_text(text, layout, rate)
  } else {
    read_text(encoding.decode(file), layout, rate)
  }
}

fn read_text(text: [u8], layout: Layout, rate: Rate) -> List<Picoamps> {
  heading = find_heading(text, layout)

  // `gap_at` is a line that refuses the file if a row comes below it.
  var samples = List<Picoamps>(), line_number = 0, gap_at: Int? = none
  var first_time: Number? = none

  // A list that grew by doubling would need over twice the memory for the largest file.
  samples.reserve(min(text.count(byte => byte == '\n'), max_samples))
  for raw_line in text.split('\n') {
    line_number += 1
    if line_number <= heading.line_number { continue }

    line = without_cr(raw_line)
    if line_number - heading.line_number < layout.heading_lines {
      if heading.number_in(line, heading.current_at, 0) is none { continue }
      fail invalid(
        "heading_lines",
        "line {line_number} has a current, so it isn't part of the heading",
      )
    }

    if heading.is_gap(line) {
      gap_at = gap_at else line_number
      continue
    }

    if gap_at is some(gap) {
      fail invalid(
        "file",
        "line {gap} is blank or a # line among the rows, so a sample may be missing",
      )
    }

    if samples.size >= max_samples { fail invalid("file", "has more than {max_samples} samples") }
    row = heading.read_row(line, line_number, layout)
    if row.time is some(time) {
      if first_time is none {
        first_time = time
      } else if not is_in_place(rate, samples.size, first_time, time) {
        fail invalid(
          "time_column",
          "line {line_number} is half a sample interval or more from where sample_rate_hz puts it",
        )
      }
    }

    samples.push(row.current)
  }

  samples
}

fn is_in_place(rate: Rate, sample: SampleCount, first_time: Number?, time: Number) -> Bool {
  first_time is some(:rounded(first_ns))
    and time is :rounded(ns)
    and is_on_time(rate, sample, ns - first_ns)
}

// Lines are numbered from 1, and columns from 0. `width` leaves out any empty cells at the end.
data Heading { line_number: Int, separator: u8, width: Int, current_at: Int, time_at: Int? }

fn find_heading(text: [u8], layout: Layout) -> Heading {
  var line_number = 0
  for raw_line in text.split('\n') {
    line_number += 1
    line = without_cr(raw_line)
    separator = separator_of(line)
    if find_column(line, separator, layout.current_column) is none { continue }

    return Heading {
      line_number,
      separator,
      width: width_of(line, separator).filled,
      current_at: only_column(line, line_number, "current_column", layout.current_column),
      time_at: if layout.time_column is some(name) {
        only_column(line, line_number, "time_column", name)
      } else {
        none
      },
    }
  }

  fail invalid("current_column", "isn't a cell of any line in the file")
}

// Returns the column that `field` names in the heading.
fn only_column(line: [u8], line_number: Int, field: Str, name: Str) -> Int {
  separator = separator_of(line)
  column = find_column(line, separator, name)
    else fail invalid(field, "isn't in the heading on line {line_number}")
  if find_column(line, separator, name, start: column + 1) is not none {
    fail invalid(field, "is in the heading on line {line_number} twice")
  }

  column
}

// `time` is in nanoseconds, and is none if there's no time column.
data Row { current: Picoamps, time: Number? }

fn Heading.read_row(self, line: [u8], line_number: Int, layout: Layout) -> Row {
  if find_column(line, @separator, layout.current_column) is not none {
    fail invalid("file", "line {line_number} is a second heading")
  }

  width = width_of(line, @separator)
  if not (width.filled <= @width <= width.all) {
    fail invalid(
      "file",
      "line {line_number} must have as many cells as the heading, which has {@width}",
    )
  }

  current = @current_in(line, layout) else fail invalid(
    "file",
    "line {line_number} must have a number within ±1 A in the current's column",
  )
  time_at = @time_at else return Row { current, time: none }
  time = @number_in(line, time_at, 9)
    else fail invalid("file", "line {line_number} must have a number in the time's column")
  Row { current, time }
}

fn Heading.current_in(self, line: [u8], layout: Layout) -> Picoamps? {
  :rounded(units) = try @number_in(line, @current_at, layout.current_unit.places) else return none
  Picoamps.of(try Int.of(units))
}

// A cell can only hold a comma if commas don't separate the cells, and then it's a decimal point.
fn Heading.number_in(self, line: [u8], column: Int, places: Places) -> Number? {
  cell = try (try cell_at(line, @separator, column)).utf8()
  if cell.has(',') {
    number.read(cell.replace(",", "."), places)
  } else {
    number.read(cell, places)
  }
}

// Whether it's a blank line or a # line. A # that follows a separating tab only starts a cell.
fn Heading.is_gap(self, line: [u8]) -> Bool {
  line.trim().is_empty() or line.cut(@separator).0.trim().starts_with("#")
}

fn without_cr(line: [u8]) -> [u8] { line.strip_suffix("\r") else line }
