// The cells of one line of a table. None of this lists them, since a line may have millions.

pub fn separator_of(line: [u8]) -> u8 {
  claim result == separator_in(line)

  if line.has('\t') { '\t' } else if line.has(';') { ';' } else { ',' }
}

pub fn cell_at(line: [u8], separator: u8, column: Int) -> [u8]? {
  claim result == cells_of(line, separator).get(column)

  unwrapped(try line.split(separator).get(column))
}

// Returns the first column, from `start` on, whose cell is exactly this name.
pub fn find_column(line: [u8], separator: u8, name: [u8], start: Size = 0) -> Int? {
  spec cells = cells_of(line, separator)
  claim if result is some(found) { start <= found < cells.size and cells[found] == name }
  claim every at in start..(result else cells.size) { cells[at] != name }

  spec parts = line.parts(separator)
  var column = 0
  for part in line.split(separator) {
    invariant 0 <= column <= parts.size and parts[column..] == _rest.remaining()

    if column >= start and unwrapped(part) == name { return column }
    column += 1
  }

  none
}

// How many cells a line has, up to its last one that isn't empty and in all.
pub data Width { filled: Int, all: Int }

pub fn width_of(line: [u8], separator: u8) -> Width {
  spec cells = cells_of(line, separator)
  claim 0 <= result.filled <= result.all and result.all == cells.size
  claim result.filled == 0 or cells[result.filled - 1].size > 0
  claim every at in result.filled..cells.size { cells[at].size == 0 }

  spec parts = line.parts(separator)
  var filled = 0, all = 0
  for part in line.split(separator) {
    invariant 0 <= filled <= all <= parts.size and parts[all..] == _rest.remaining()
    invariant every at in filled..all { cells[at].size == 0 }

    all += 1
    if not unwrapped(part).is_empty() { filled = all }
  }

  Width { filled, all }
}

fn unwrapped(part: [u8]) -> [u8] {
  claim result == cell_of(part)

  cell = part.trim_chars(" ")
  is_quoted = cell.size >= 2 and cell[0] == '"' and cell[cell.size - 1] == '"'
  if is_quoted { cell[1..cell.size - 1] } else { cell }
}

pub spec fn separator_in(line: [u8]) -> u8 {
  if not line.has('\t') and not line.has(';') { return ',' }
  if line.has('\t') { '\t' } else { ';' }
}

pub spec fn cells_of(line: [u8], separator: u8) -> List<List<u8>> {
  line.parts(separator).map(part => cell_of(part))
}

spec fn cell_of(part: [u8]) -> List<u8> {
  bare = part.trim_chars(" ")
  if bare.strip_prefix("\"") is some(rest) and rest.strip_suffix("\"") is some(inside) {
    inside
  } else {
    bare
  }
}
