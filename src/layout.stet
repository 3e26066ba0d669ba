// Where a table has its currents and times, and the currents' unit.
import multipart
import ./form { field, invalid, field_text, typed }
import ./number { Places }

// `places` is how many of a current's decimal places make whole picoamps.
pub table Unit | symbol: Str | places: Places {
  amps         | "A"         | 12
  milliamps    | "mA"        | 9
  microamps    | "uA"        | 6
  nanoamps     | "nA"        | 3
  picoamps     | "pA"        | 0
}

pub type HeadingLines = Int where 1 <= it <= 5

// This limits an upload and not a Layout, since runs with longer names were stored before it.
const max_name_bytes = 200

pub data Layout {
  current_column: Text,
  current_unit: Unit,
  heading_lines: HeadingLines = 1,
  time_column: Text? = none,
}

// Returns none for a plain file. Fails with a 400 that names the first field that's at fault.
pub fn Layout.read(fields: multipart.Fields) -> Layout? {
  // Each part is just what was typed in its own field, and none that was typed is ignored.
  spec column = typed(fields, "current_column")
  spec unit = typed(fields, "current_unit")
  spec lines = typed(fields, "heading_lines")
  spec time = typed(fields, "time_column")
  claim if succeeds {
    match result {
      some(layout) => not column.is_empty()
        and layout.current_column == column
        and layout.current_unit.symbol == unit
        and (if lines.is_empty() {
          layout.heading_lines == 1
        } else {
          lines.to_int() == layout.heading_lines
        })
        and (if time.is_empty() {
          layout.time_column is none
        } else {
          layout.time_column == time and time != column
        })
      none => column.is_empty() and unit.is_empty() and lines.is_empty() and time.is_empty()
    }
  }

  claim if succeeds { column.size <= 200 and time.size <= 200 }

  current_column = column_name(fields, "current_column")
  if current_column.is_empty() {
    for name in ["current_unit", "heading_lines", "time_column"] {
      if not field_text(fields, name).is_empty() {
        fail invalid(name, "is only for a table, so it needs a current_column")
      }
    }

    return none
  }

  Layout {
    current_column,
    current_unit: field<Unit>(
      fields,
      "current_unit",
      text => Unit.all.first_where(unit => unit.symbol == text),
      "must be A, mA, uA, nA or pA for a table",
    ),
    heading_lines: field<HeadingLines>(
      fields,
      "heading_lines",
      text => if text.is_empty() { 1 } else { HeadingLines.of(try text.to_int()) },
      "must be a whole number from 1 to 5",
    ),
    time_column: other_column(fields, "time_column", current_column),
  }
}

fn other_column(fields: multipart.Fields, name: Str, current_column: Str) -> Text? {
  column = column_name(fields, name)
  if column == current_column {
    fail invalid(name, "must be another column than current_column")
  }

  if column.is_empty() { none } else { column }
}

fn column_name(fields: multipart.Fields, name: Str) -> Str {
  column = field_text(fields, name)
  if column.size > max_name_bytes {
    fail invalid(name, "must have at most {max_name_bytes} bytes of UTF-8")
  }

  column
}
