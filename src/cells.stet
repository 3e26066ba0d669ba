// The cells of one line of a table. None of this lists them, since a line may have millions.
//
// A part is a cell as it's written, with any spaces and quotes around it.

pub fn separator_of(line: [u8]) -> u8 {
  claim result == separator_in(line)

  if line.has('\t') { '\t' } else if line.has(';') { ';' } else { ',' }
}

// Whether each cell that starts with a quote has a closing one, with only spaces after it.
pub fn has_good_quotes(line: [u8], separator: u8) -> Bool {
  claim result == is_well_quoted(line, separator)

  not line.has('"') or Parts(line, separator).all(part => {
    rest = part.trim_chars(" ").strip_prefix("\"") else return true
    closing_quote(rest) == rest.size - 1
  })
}

// Returns what `read` makes of this column's cell, or none if the line doesn't reach it.
pub fn read_column<T: Owned>(line: [u8], separator: u8, column: Int, read: fn([u8]) -> T?) -> T? {
  claim identical(
    result,
    if cells_of(line, separator).get(column) is some(cell) { read(cell) } else { none },
  )

  with_cell(try Parts(line, separator).get(column), read)
}

pub fn any_cell(line: [u8], separator: u8, is_wanted: fn([u8]) -> Bool) -> Bool {
  Parts(line, separator).any(part => with_cell(part, is_wanted))
}

// Returns the first column, from `start` on, whose cell is exactly this name.
pub fn find_column(line: [u8], separator: u8, name: [u8], start: Size = 0) -> Int? {
  spec cells = cells_of(line, separator)
  claim if result is some(found) { start <= found < cells.size and cells[found] == name }
  claim every at in start..(result else cells.size) { cells[at] != name }

  spec parts = parts_of(line, separator)
  var column = 0
  for part in Parts(line, separator) {
    invariant 0 <= column <= parts.size and parts[column..] == _rest.remaining()

    if column >= start and with_cell(part, cell => cell == name) { return column }
    column += 1
  }

  none
}

// How many cells a line has, up to its last one that isn't empty and in all.
pub data Width { filled: Int, all: Int }

pub fn width_of(line: [u8], separator: u8) -> Width {
  spec cells = cells_of(line, separator)
  claim 0 <= result.filled <= result.all and result.all == cells.size
  claim result.filled == 0 or cells[result.filled - 1].size > 0
  claim every at in result.filled..cells.size { cells[at].size == 0 }

  spec parts = parts_of(line, separator)
  var filled = 0, all = 0
  for part in Parts(line, separator) {
    invariant 0 <= filled <= all <= parts.size and parts[all..] == _rest.remaining()
    invariant every at in filled..all { cells[at].size == 0 }

    all += 1
    if not with_cell(part, cell => cell.is_empty()) { filled = all }
  }

  Width { filled, all }
}

// Passes a part's cell to `use`, and only copies one that has a quote between its quotes.
fn with_cell<T: Owned>(part: [u8], use: fn([u8]) -> T) -> T {
  cell = unwrapped(part)
  if cell.has_doubled_quotes { use(cell.text.replace(`""`, `"`)) } else { use(cell.text) }
}

// A part without the spaces and quotes around it.
data Unwrapped { text: [u8], has_doubled_quotes: Bool }

fn unwrapped(part: [u8]) -> Unwrapped {
  claim cell_of(part)
    == if result.has_doubled_quotes { result.text.replace(`""`, `"`) } else { result.text }

  bare = part.trim_chars(" ")
  is_quoted = bare.size >= 2 and bare[0] == '"' and bare[bare.size - 1] == '"'
  if not is_quoted { return Unwrapped { text: bare, has_doubled_quotes: false } }

  inside = bare[1..bare.size - 1]
  Unwrapped { text: inside, has_doubled_quotes: inside.has('"') }
}

// Goes through a line's parts. `rest` is none once the last has been given.
type Parts { rest: [u8]?, separator: u8 }

fn Parts.new(line: [u8], separator: u8) -> Parts { Parts { rest: line, separator } }

Parts is Iterator {
  fn next(edit self) -> [u8]? {
    claim match result {
      some(part) => (old self).remaining() == [part] + @remaining()
      none => (old self).remaining().size == 0 and @remaining().size == 0
    }

    rest = try @rest
    end = end_of_part(rest, @separator)
    @rest = if end < rest.size { rest[end + 1..] } else { none }
    rest[..end]
  }
}

spec fn Parts.remaining(self) -> List<List<u8>> {
  if @rest is some(rest) { parts_of(rest, @separator) } else { [] }
}

// Returns where the line's first part ends. If its quote is never closed, it takes the whole line.
fn end_of_part(line: [u8], separator: u8) -> Int {
  claim result == first_part_size(line, separator)

  var at = line.skip(0, " ")
  if line.get(at) == '"' { at += 1 + closing_quote(line[at + 1..]) }
  at + line[at..].find_or_end(separator)
}

// Returns where the closing quote is in what follows an opening one, or its size if there's none.
fn closing_quote(text: [u8]) -> Int {
  claim result == quoted_size(text)

  var at = 0
  while at < text.size {
    invariant 0 <= at <= text.size and quoted_size(text) == at + quoted_size(text[at..])

    if text[at] == '"' {
      if text.get(at + 1) != '"' { break }
      at += 1
    }

    at += 1
  }

  at
}

pub spec fn separator_in(line: [u8]) -> u8 {
  if not line.has('\t') and not line.has(';') { return ',' }
  if line.has('\t') { '\t' } else { ';' }
}

pub spec fn cells_of(line: [u8], separator: u8) -> List<List<u8>> {
  parts_of(line, separator).map(part => cell_of(part))
}

pub spec fn is_well_quoted(line: [u8], separator: u8) -> Bool {
  every part in parts_of(line, separator) {
    if part.trim_chars(" ").strip_prefix("\"") is some(rest) { quoted_size(rest) + 1 == rest.size }
  }
}

spec fn parts_of(line: [u8], separator: u8) -> List<List<u8>> {
  claim 1 <= result.size <= line.size + 1
  claim if not line.has('"') {
    every part in result { not part.has('"') }
  }

  size = first_part_size(line, separator)
  if size == line.size { [line] } else { [line[..size]] + parts_of(line[size + 1..], separator) }
}

// A part ends at its first separator, but one that starts with a quote runs to the closing one
// first.
spec fn first_part_size(line: [u8], separator: u8) -> Int {
  claim 0 <= result <= line.size

  spaces = line.skip(0, " ")
  held = if line[spaces..].strip_prefix("\"") is some(rest) {
    spaces + 1 + quoted_size(rest)
  } else {
    spaces
  }

  held + line[held..].find_or_end(separator)
}

// How much of the text comes before its first quote that isn't one of a pair.
spec fn quoted_size(text: [u8]) -> Int {
  claim 0 <= result <= text.size

  if text.size >= 2 and text[0] == '"' and text[1] == '"' { return 2 + quoted_size(text[2..]) }
  if text.size == 0 or text[0] == '"' { 0 } else { 1 + quoted_size(text[1..]) }
}

// Whatever is in a cell that a spreadsheet has quoted, the parts after it stay in their columns.
pub proof fn quoted_is_one_part(text: [u8], separator: u8, rest: [u8]) {
  require separator != '"' and separator != ' '

  spec part = ['"'] + doubled(text) + ['"']
  claim parts_of(part + [separator] + rest, separator) == [part] + parts_of(rest, separator)

  spec line = part + [separator] + rest
  pairs_are_passed(text, ['"', separator] + rest)
  prove line.skip(0, " ") == 0
}

spec fn doubled(text: [u8]) -> List<u8> {
  first = text.first() else return []
  (if first == '"' { [first, first] } else { [first] }) + doubled(text[1..])
}

proof fn pairs_are_passed(text: [u8], rest: [u8]) {
  claim quoted_size(doubled(text) + rest) == doubled(text).size + quoted_size(rest)

  if text.size > 0 { pairs_are_passed(text[1..], rest) }
}

spec fn cell_of(part: [u8]) -> List<u8> {
  bare = part.trim_chars(" ")
  if bare.strip_prefix("\"") is some(rest) and rest.strip_suffix("\"") is some(inside) {
    inside.replace(`""`, `"`)
  } else {
    bare
  }
}
