// The cells of one line of a table. None of this lists them, since a line may have millions.

pub fn separator_of(line: [u8]) -> u8 {
  if line.has('\t') { '\t' } else if line.has(';') { ';' } else { ',' }
}

pub fn cell_at(line: [u8], separator: u8, column: Int) -> [u8]? {
  unwrapped(try line.split(separator).get(column))
}

// Returns the first column, from `start` on, whose cell is exactly this name.
pub fn find_column(line: [u8], separator: u8, name: [u8], start: Int = 0) -> Int? {
  var column = 0
  for part in line.split(separator) {
    if column >= start and unwrapped(part) == name { return column }
    column += 1
  }

  none
}

// How many cells a line has, up to its last one that isn't empty and in all.
pub data Width { filled: Int, all: Int }

pub fn width_of(line: [u8], separator: u8) -> Width {
  var filled = 0, all = 0
  for part in line.split(separator) {
    all += 1
    if not unwrapped(part).is_empty() { filled = all }
  }

  Width { filled, all }
}

fn unwrapped(part: [u8]) -> [u8] {
  cell = part.trim_chars(" ")
  is_quoted = cell.size >= 2 and cell[0] == '"' and cell[cell.size - 1] == '"'
  if is_quoted { cell[1..cell.size - 1] } else { cell }
}
