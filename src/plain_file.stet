// Reads a plain file, which has one current on each line.
import decimal
import error
import ./form { invalid }
import ./lines { Cursor, is_blank_or_comment, is_comment, is_gap, lines_of, reads_as_comment }
import ./samples { Picoamps }
import ./timing { max_samples }

const heading = "current_pA"

// Fails with a 400 that names the first line that can't be read. A sample's position is all that
// says when it was taken, so a bad or missing one can't be skipped: that would shift every later
// window.
pub fn read(file: [u8]) -> List<Picoamps> {
  claim never panics
  claim if succeeds { result.size <= max_samples }

  // The nth sample is the current on the nth line of data, so none is skipped, repeated or moved.
  spec data_lines = data_lines_of(file)
  claim if succeeds { result.size == data_lines.size }
  claim if succeeds {
    every at, current in result { current_on(data_lines[at].trim()) == current }
  }

  // No other line can stand between the heading or the first sample and the last sample.
  claim if succeeds {
    every at, line in file_lines(file) {
      if is_among_samples(file_lines(file), at) { current_on(line.trim()) is not none }
    }
  }

  // A file is read if all its lines of data are currents, and otherwise it's refused.
  claim succeeds
    == (data_lines.size <= max_samples
      and every line in data_lines { current_on(line.trim()) is not none })
  claim if fails error.Error(e) { e.status == 400 and error.field_of(e) == "file" }

  text = file.strip_prefix("\u{feff}") else file
  var cursor = start_of_data(text), samples = List<Picoamps>()
  spec (lines, start) = (lines_of(text), cursor.passed)

  // A list that grew by doubling would need over twice the memory for the largest file.
  samples.reserve(min(file.count(byte => byte == '\n') + 1, max_samples))
  while samples.size < max_samples and cursor.line is some(line) {
    invariant cursor.text == text and cursor.passed == start + samples.size
    invariant samples.size <= max_samples
    invariant every at, current in samples { current_on(lines[start + at].trim()) == current }

    samples.push(parse_current(line.trim()) else break)
    cursor.advance()
  }

  prove every line in lines {
    if is_gap(line, none) { current_on(line.trim()) is none }
  } by {
    gap_is_no_current(line)
  }

  check_end(cursor, samples.size)
  samples
}

// Returns a cursor that's just below the heading, or below the comments at the top if there's none.
fn start_of_data(text: [u8]) -> Cursor {
  claim never panics

  spec lines = lines_of(text)
  spec start = size_above_data(lines)
  spec has_data = start < size_to_end_of_data(lines)
  claim if fails { has_data and is_gap(lines[start], none) }
  claim if fails error.Error(e) { e.status == 400 and error.field_of(e) == "file" }
  claim if succeeds {
    result.text == text and (result.passed == start or (result.is_at_end() and not has_data))
  }

  var cursor = Cursor(text)
  cursor.pass_while(line => reads_as_comment(line))
  bad_gap = cursor.pass_gaps(none)
  if cursor.line is some(line) and line.trim().equals_no_case_ascii(heading) {
    cursor.advance()  // Nothing above the heading can have been a sample, so any gap may be there.
  } else if bad_gap is some(gap) {
    fail no_current(gap)
  }

  cursor
}

// Refuses the file unless the lines below the samples that were read are all blank or comments.
fn check_end(take cursor: Cursor, sample_count: Int) {
  claim never panics

  spec lines = lines_of(old cursor.text)
  spec start = old cursor.passed
  claim succeeds == every at in start..lines.size { is_blank_or_comment(lines[at], none) }
  claim if fails error.Error(e) { e.status == 400 and error.field_of(e) == "file" }

  first = cursor.line_number()
  cursor.pass_while(line => reads_as_comment(line))
  starts_with_comment = first < cursor.line_number()
  bad_gap = cursor.pass_gaps(none)

  // The first line at fault is named, so these go from the top down. A comment is only at fault if
  // there's a current below it, since one below the last sample is allowed.
  if starts_with_comment and has_current(cursor) {
    fail invalid("file", "line {first} is a comment among the samples, so a sample may be missing")
  }

  if bad_gap is some(gap) { fail no_current(gap) }
  if cursor.is_at_end() { return }
  if sample_count >= max_samples { fail invalid("file", "has more than {max_samples} samples") }
  fail invalid(
    "file",
    "line {cursor.line_number()} must be one current in whole picoamps, within ±1 A",
  )
}

fn no_current(line_number: Int) -> error.Error {
  invalid(
    "file",
    "line {line_number} has no current and isn't a comment, so a sample may be missing",
  )
}

// Whether the cursor's line or any below it is a current.
fn has_current(take cursor: Cursor) -> Bool {
  cursor.pass_while(line => parse_current(line.trim()) is none)
  not cursor.is_at_end()
}

// A file's lines of data run from just below its heading, or from below the comments at its top if
// it has none, to the last line that isn't blank or a comment. So a gap that has a sample below it
// is one of them.
pub spec fn data_lines_of(file: [u8]) -> List<List<u8>> {
  lines = file_lines(file)
  end = size_to_end_of_data(lines)
  lines[min(size_above_data(lines), end)..end]
}

// Whether there's a heading or a current somewhere above this line, and a current below it.
spec fn is_among_samples(lines: [List<u8>], at: Int) -> Bool {
  (any above, line in lines {
    above < at and (is_heading(line.trim()) or current_on(line.trim()) is not none)
  }) and (any below, line in lines { below > at and current_on(line.trim()) is not none })
}

spec fn file_lines(file: [u8]) -> List<List<u8>> {
  lines_of(file.strip_prefix("\u{feff}") else file)
}

spec fn is_heading(line: [u8]) -> Bool { line.equals_no_case_ascii("current_pA") }

// A heading only counts if there's nothing above it but gaps.
spec fn size_above_data(lines: [List<u8>]) -> Int {
  if lines.find_where(line => not is_gap(line, none)) is some(at) and is_heading(lines[at].trim()) {
    at + 1
  } else {
    lines.find_where(line => not is_comment(line)) else lines.size
  }
}

spec fn size_to_end_of_data(lines: [List<u8>]) -> Int {
  (lines.find_last_where(line => not is_blank_or_comment(line, none)) else -1) + 1
}

// The whole number of picoamps that a line spells, if it's within 1 A of zero.
pub spec fn current_on(line: [u8]) -> Int? {
  current = try decimal.read(try line.utf8(), 0)
  if -1_000_000_000_000 <= current <= 1_000_000_000_000 { current } else { none }
}

proof fn gap_is_no_current(line: [u8]) {
  claim if is_gap(line, none) { current_on(line.trim()) is none }
}

fn parse_current(line: [u8]) -> Picoamps? {
  claim result == current_on(line)
  claim every current: Picoamps {
    if line == signed_decimal(current) { result == current }
  }

  Picoamps.of(try decimal.read(try line.utf8(), 0))
}
