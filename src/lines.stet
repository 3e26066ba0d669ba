// The lines of a file that hold no sample, in the same words for both kinds of file.
//
// A *gap* is a blank line or a # line. It may stand where a sample should be, as an empty cell, a
// #N/A or a sample that's commented out does. Only some # lines are *comments*.
//
// Each `reads_as_` function is the running code for the `is_` spec function of the same name. Only
// a table's line has a `separator`.

// A # that follows a separating tab only starts a cell.
pub fn reads_as_gap(line: [u8], separator: u8?) -> Bool {
  claim result == is_gap(line, separator)

  trimmed = line.trim()
  if trimmed.is_empty() { return true }
  first_cell = if separator is some(byte) { line.cut(byte).0.trim() } else { trimmed }
  first_cell.starts_with("#")
}

// These are the gaps that may end a file. A row whose first cell is a spreadsheet's #N/A may have
// spaces further on, and is still no comment.
pub fn reads_as_blank_or_comment(line: [u8], separator: u8?) -> Bool {
  claim result == is_blank_or_comment(line, separator)

  if line.trim().is_empty() { return true }
  if separator is some(byte) and not reads_as_comment(line.cut(byte).0) { return false }
  reads_as_comment(line)
}

// A spreadsheet's error values start with # too, but each is one word. And a line that has a lone
// CR looks like two in an editor, of which the second may be a sample.
pub fn reads_as_comment(line: [u8]) -> Bool {
  claim result == is_comment(line)

  trimmed = line.trim()
  if not trimmed.starts_with("#") { return false }
  is_one_word = trimmed.size > 1 and trimmed.all(byte => not byte.is_space())
  not is_one_word and not trimmed.has('\r')
}

pub spec fn is_gap(line: [u8], separator: u8?) -> Bool {
  line.trim().size == 0 or match separator {
    some(byte) => line.cut(byte).0.trim().starts_with("#")
    none => line.trim().starts_with("#")
  }
}

pub spec fn is_blank_or_comment(line: [u8], separator: u8?) -> Bool {
  line.trim().size == 0
    or (is_comment(line) and if separator is some(byte) { is_comment(line.cut(byte).0) })
}

pub spec fn is_comment(line: [u8]) -> Bool {
  trimmed = line.trim()
  trimmed.starts_with("#")
    and (trimmed.size == 1 or trimmed.any(byte => byte.is_space()))
    and not trimmed.has('\r')
}
