// Reads one row of a table, from the columns that its heading gives.
import ./cell_numbers { number_in, number_on }
import ./cells { cells_of, find_column, has_good_quotes, is_well_quoted, width_of }
import ./form { invalid }
import ./heading { Heading, bad_quotes }
import ./layout { Layout }
import ./lines { is_gap }
import ./number { Number }
import ./samples { Picoamps }

// `time` is in nanoseconds, and is none if there's no time column.
pub data Row { current: Picoamps, time: Number? }

pub fn read_row(heading: Heading, line: [u8], line_number: Int, layout: Layout) -> Row {
  proved require not is_gap(line, heading.separator)
  claim never panics
  claim succeeds == is_good_row(heading, line, layout)
  claim if succeeds {
    current_on(heading, line, layout) == result.current and time_on(heading, line) == result.time
  }

  if not has_good_quotes(line, heading.separator) { fail bad_quotes(line_number) }
  if find_column(line, heading.separator, layout.current_column) is not none {
    fail invalid("file", "line {line_number} is a second heading")
  }

  width = width_of(line, heading.separator)
  if not (width.filled <= heading.width <= width.all) {
    fail invalid(
      "file",
      "line {line_number} must have as many cells as the heading, which has {heading.width}",
    )
  }

  current = current_in(heading, line, layout) else fail invalid(
    "file",
    "line {line_number} must have a number within ±1 A in the current's column",
  )
  time_at = heading.time_at else return Row { current, time: none }
  time = number_in(line, heading.separator, time_at, 9)
    else fail invalid("file", "line {line_number} must have a number in the time's column")
  Row { current, time }
}

fn current_in(heading: Heading, line: [u8], layout: Layout) -> Picoamps? {
  current = try number_in(line, heading.separator, heading.current_at, layout.current_unit.places)
  :rounded(units) = current else return none
  Picoamps.of(try Int.of(units))
}

pub spec fn is_good_row(heading: Heading, line: [u8], layout: Layout) -> Bool {
  cells = cells_of(line, heading.separator)
  not is_gap(line, heading.separator)
    and is_well_quoted(line, heading.separator)
    and not cells.has(layout.current_column)
    and cells.size >= heading.width
    and (every at, cell in cells { at < heading.width or cell.size == 0 })
    and current_on(heading, line, layout) is not none
    and (heading.time_at is none or time_on(heading, line) is not none)
}

pub spec fn current_on(heading: Heading, line: [u8], layout: Layout) -> Int? {
  current = try number_on(line, heading.separator, heading.current_at, layout.current_unit.places)
  :rounded(picoamps) = current else return none
  if -1_000_000_000_000 <= picoamps <= 1_000_000_000_000 { picoamps } else { none }
}

pub spec fn time_on(heading: Heading, line: [u8]) -> Number? {
  number_on(line, heading.separator, try heading.time_at, 9)
}
