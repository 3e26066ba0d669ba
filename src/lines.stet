// What both kinds of file have in common: their lines, and which of those hold no sample.

// Goes down a text a line at a time, so that each stage of a reader starts where the last stopped.
// `line` is the one below the `passed` lines, and is none at the end.
pub type Cursor {
  pub readonly text: [u8],
  pub readonly passed: Int,
  pub readonly line: [u8]?,
  below: ByteParts,
}
  claim 0 <= @passed <= lines_of(@text).size
  claim match @line {
    some(line) => @passed < lines_of(@text).size
      and line == lines_of(@text)[@passed]
      and @below.remaining() == @text.parts('\n')[@passed + 1..]
    none => @passed == lines_of(@text).size
  }

pub fn Cursor.new(text: [u8]) -> Cursor {
  claim result.text == text and result.passed == 0

  var below = text.split('\n')
  line = next_line(edit below)
  Cursor { text, passed: 0, line, below }
}

pub fn Cursor.line_number(self) -> Int { @passed + 1 }
pub fn Cursor.is_at_end(self) -> Bool { @line is none }

pub fn Cursor.advance(edit self) {
  proved require @line is not none
  claim @text == old @text and @passed == old @passed + 1

  @line = next_line(edit @below)
  @passed += 1
}

// Stops at the first line that isn't one to pass, or at the end.
pub fn Cursor.pass_while(edit self, should_pass: fn([u8]) -> Bool) {
  spec (text, start) = (@text, @passed)
  while @line is some(line) and should_pass(line) {
    decreases lines_of(text).size - @passed
    invariant @text == text and start <= @passed
    invariant every at in start..@passed { should_pass(lines_of(text)[at]) }

    @advance()
  }
}

// Passes any gaps, and returns the number of the first that may not be there. If they have a line
// below them, that's the first of them, since it may stand for a sample. If they end the file, it's
// the first that isn't blank or a comment.
pub fn Cursor.pass_gaps(edit self, separator: u8?) -> Int? {
  spec lines = lines_of(old @text)
  spec start = old @passed
  claim @text == old @text and start <= @passed
  claim every at in start..@passed { is_gap(lines[at], separator) }
  claim @passed == lines.size or not is_gap(lines[@passed], separator)
  claim (result is none)
    == (@passed == start
      or every at in start..lines.size { is_blank_or_comment(lines[at], separator) })

  first = @line_number()
  @pass_while(line => reads_as_blank_or_comment(line, separator))
  if @is_at_end() { return none }

  first_other = @line_number()
  @pass_while(line => reads_as_gap(line, separator))
  if @is_at_end() { first_other } else if first < @line_number() { first } else { none }
}

fn next_line(edit parts: ByteParts) -> [u8]? {
  part = try parts.next()
  part.strip_suffix("\r") else part
}

pub spec fn lines_of(text: [u8]) -> List<List<u8>> {
  text.parts('\n').map(line => line.strip_suffix("\r") else line)
}

// A *gap* is a blank line or a # line. It may stand where a sample should be, as an empty cell, a
// #N/A or a sample that's commented out does. Only some # lines are *comments*.
//
// Each `reads_as_` function is the running code for the `is_` spec function of the same name. Only
// a table's line has a `separator`.

// A # that follows a separating tab only starts a cell.
pub fn reads_as_gap(line: [u8], separator: u8?) -> Bool {
  claim result == is_gap(line, separator)

  trimmed = line.trim()
  if trimmed.is_empty() { return true }
  first_cell = if separator is some(byte) { line.cut(byte).0.trim() } else { trimmed }
  first_cell.starts_with("#")
}

// These are the gaps that may end a file. A row whose first cell is a spreadsheet's #N/A may have
// spaces further on, and is still no comment.
fn reads_as_blank_or_comment(line: [u8], separator: u8?) -> Bool {
  claim result == is_blank_or_comment(line, separator)

  if line.trim().is_empty() { return true }
  if separator is some(byte) and not reads_as_comment(line.cut(byte).0) { return false }
  reads_as_comment(line)
}

// A spreadsheet's error values start with # too, but each is one word. And a line that has a lone
// CR looks like two in an editor, of which the second may be a sample.
pub fn reads_as_comment(line: [u8]) -> Bool {
  claim result == is_comment(line)

  trimmed = line.trim()
  if not trimmed.starts_with("#") { return false }
  is_one_word = trimmed.size > 1 and trimmed.all(byte => not byte.is_space())
  not is_one_word and not trimmed.has('\r')
}

pub spec fn is_gap(line: [u8], separator: u8?) -> Bool {
  line.trim().size == 0 or match separator {
    some(byte) => line.cut(byte).0.trim().starts_with("#")
    none => line.trim().starts_with("#")
  }
}

pub spec fn is_blank_or_comment(line: [u8], separator: u8?) -> Bool {
  line.trim().size == 0
    or (is_comment(line) and if separator is some(byte) { is_comment(line.cut(byte).0) })
}

pub spec fn is_comment(line: [u8]) -> Bool {
  trimmed = line.trim()
  trimmed.starts_with("#")
    and (trimmed.size == 1 or trimmed.any(byte => byte.is_space()))
    and not trimmed.has('\r')
}
