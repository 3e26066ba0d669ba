// Finds a table's heading, which says where its columns are and where its rows start.
import error
import ./cell_numbers { has_number, number_of }
import ./cells {
  cells_of, find_column, has_good_quotes, is_well_quoted, separator_in, separator_of, width_of,
}
import ./form { invalid }
import ./layout { Layout }
import ./lines { Cursor, lines_of }

// Lines are numbered from 1, and columns from 0. `width` leaves out any empty cells at the end.
pub data Heading { line_number: Size, separator: u8, width: Int, current_at: Int, time_at: Int? }

// Takes a cursor from the top of a table to the line below its heading.
pub fn find_heading(edit cursor: Cursor, layout: Layout) -> Heading {
  proved require cursor.passed == 0
  claim never panics
  claim terminates

  // It's the first line with good quotes and a cell that's the current's name, and it has each name
  // just once.
  spec lines = lines_of(old cursor.text)
  spec found = lines.find_where(line => is_heading(line, layout))
  claim if succeeds {
    found is some(at) and result.line_number == at + 1 and result.describes(lines[at], layout)
  }

  claim if succeeds {
    cursor.text == old cursor.text and cursor.passed == result.line_number
  }

  cursor.pass_while(line => not reads_as_heading(line, layout))
  line = cursor.line
    else fail invalid("current_column", "isn't a cell of any line in the file. {what_to_check()}")

  (line_number, separator) = (cursor.line_number(), separator_of(line))
  cursor.advance()
  Heading {
    line_number,
    separator,
    width: width_of(line, separator).filled,
    current_at: only_column(line, line_number, "current_column", layout.current_column),
    time_at: if layout.time_column is some(name) {
      only_column(line, line_number, "time_column", name)
    } else {
      none
    },
  }
}

fn reads_as_heading(line: [u8], layout: Layout) -> Bool {
  claim result == is_heading(line, layout)

  separator = separator_of(line)
  find_column(line, separator, layout.current_column) is not none
    and has_good_quotes(line, separator)
}

// Each of these can hide a column that the chemist sees in their file.
pub fn what_to_check() -> error.Sentence {
  "Check for spaces inside the name's quotes, a tab or semicolon elsewhere in the heading, a quote that doesn't end its cell, and lines that end in CR alone, and try saving the file as UTF-8"
}

// Returns the column that `field` names in the heading.
fn only_column(line: [u8], line_number: Int, field: Str, name: Str) -> Int {
  separator = separator_of(line)
  column = find_column(line, separator, name)
    else fail invalid(field, "isn't in the heading on line {line_number}. {what_to_check()}")
  if find_column(line, separator, name, start: column + 1) is not none {
    fail invalid(field, "is in the heading on line {line_number} twice")
  }

  column
}

// Passes the lines below the heading that `heading_lines` takes in. Fails if one may be a row.
pub fn Heading.take_in(self, edit cursor: Cursor, layout: Layout) {
  proved require cursor.passed == @line_number
  claim never panics

  spec lines = lines_of(old cursor.text)
  spec start = min(@line_number + layout.heading_lines - 1, lines.size)
  claim succeeds == every at in @line_number..start { @may_take_in(lines[at]) }
  claim if succeeds { cursor.text == old cursor.text and cursor.passed == start }

  while cursor.line is some(line) and cursor.line_number() - @line_number < layout.heading_lines {
    invariant cursor.text == old cursor.text and @line_number <= cursor.passed <= start
    invariant every at in @line_number..cursor.passed { @may_take_in(lines[at]) }

    line_number = cursor.line_number()
    if has_number(line, @separator) {
      fail invalid(
        "heading_lines",
        "line {line_number} has a number, so it isn't part of the heading",
      )
    }

    if not has_good_quotes(line, @separator) { fail bad_quotes(line_number) }
    cursor.advance()
  }
}

pub fn bad_quotes(line_number: Int) -> error.Error {
  invalid(
    "file",
    "line {line_number} has a cell that starts with a quote, but doesn't end at its closing one",
  )
}

spec fn is_heading(line: [u8], layout: Layout) -> Bool {
  is_well_quoted(line, separator_in(line))
    and cells_of(line, separator_in(line)).has(layout.current_column)
}

pub spec fn Heading.may_take_in(self, line: [u8]) -> Bool {
  is_well_quoted(line, @separator)
    and every cell in cells_of(line, @separator) { number_of(cell, 0) is none }
}

spec fn Heading.describes(self, line: [u8], layout: Layout) -> Bool {
  cells = cells_of(line, @separator)
  @separator == separator_in(line)
    and 0 <= @width <= cells.size
    and (@width == 0 or cells[@width - 1].size > 0)
    and (every at in @width..cells.size { cells[at].size == 0 })
    and is_only_at(cells, layout.current_column, @current_at)
    and match layout.time_column {
      some(name) => @time_at is some(column) and is_only_at(cells, name, column)
      none => @time_at is none
    }
}

spec fn is_only_at(cells: [List<u8>], name: [u8], column: Int) -> Bool {
  0 <= column < cells.size and every at, cell in cells { (cell == name) == (at == column) }
}
