// The numbers in the cells of one line of a table.
import ./cells { any_cell, cells_of, read_column }
import ./number { Number, Places }

pub fn number_in(line: [u8], separator: u8, column: Int, places: Places) -> Number? {
  claim result == number_on(line, separator, column, places)

  // Where commas separate the cells, one in a number could as well be there to group its digits.
  read_column(line, separator, column, cell => {
    if separator == ',' and cell.has(',') { none } else { read_cell(cell, places) }
  })
}

// A line of units has none, but a row usually does, even if its current was overloaded.
pub fn has_number(line: [u8], separator: u8) -> Bool {
  claim result == any cell in cells_of(line, separator) { number_of(cell, 0) is not none }

  any_cell(line, separator, cell => read_cell(cell, 0) is not none)
}

// A comma is a decimal point.
fn read_cell(bytes: [u8], places: Places) -> Number? {
  claim never panics
  claim terminates

  cell = try bytes.utf8()
  if cell.has(',') {
    number.read(cell.replace(",", "."), places)
  } else {
    number.read(cell, places)
  }
}

pub spec fn number_on(line: [u8], separator: u8, column: Int, places: Places) -> Number? {
  cell = try cells_of(line, separator).get(column)
  if separator == ',' and cell.has(',') { none } else { number_of(cell, places) }
}

pub spec fn number_of(cell: [u8], places: Places) -> Number? {
  // A proof's lists have no size limit, but no real cell is beyond this one.
  if cell.size <= Size.max_items() { read_cell(cell, places) } else { none }
}
