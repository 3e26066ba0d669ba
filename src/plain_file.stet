// Reads a plain file, which has one current on each line.
import decimal
import error
import ./form { invalid }
import ./lines { is_blank_or_comment, is_comment, is_gap, reads_as_comment, reads_as_gap }
import ./samples { Picoamps }
import ./timing { max_samples }

const heading = "current_pA"

// Fails with a 400 that names the first line that can't be read. A sample's position is all that
// says when it was taken, so a bad or missing one can't be skipped: that would shift every later
// window.
pub fn read(file: [u8]) -> List<Picoamps> {
  claim never panics
  claim if succeeds { result.size <= max_samples }

  // The nth sample is the current on the nth line of data, so none is skipped, repeated or moved.
  spec data_lines = data_lines_of(file)
  claim if succeeds { result.size == data_lines.size }
  claim if succeeds {
    every at, current in result { current_on(data_lines[at].trim()) == current }
  }

  // No other line can stand between the heading or the first sample and the last sample.
  claim if succeeds {
    every at, line in lines_of(file) {
      if is_among_samples(lines_of(file), at) { current_on(line.trim()) is not none }
    }
  }

  // A file is read if all its lines of data are currents, and otherwise it's refused.
  claim succeeds
    == (data_lines.size <= max_samples
      and every line in data_lines { current_on(line.trim()) is not none })
  claim if fails error.Error(e) { e.status == 400 and error.field_of(e) == "file" }

  // For the proof, `next` is the line that the next sample has to be on.
  spec lines = lines_of(file)
  spec start = size_above_data(lines)
  spec var next = 0

  // `gap_at` and `comment_at` are lines that refuse the file if a sample comes below them.
  // `hash_at` is a # line that isn't a comment, which is only allowed above the heading.
  var samples = List<Picoamps>(), line_number = 0, has_begun = false
  var gap_at: Int? = none, comment_at: Int? = none, hash_at: Int? = none

  // A list that grew by doubling would need over twice the memory for the largest file.
  samples.reserve(min(file.count(byte => byte == '\n') + 1, max_samples))
  for raw_line in (file.strip_prefix("\u{feff}") else file).split('\n') {
    invariant 0 <= next <= line_number <= lines.size and lines[line_number..] == _rest.remaining()
    invariant (gap_at is none and comment_at is none) == (next == line_number)
    invariant every at in next..line_number { is_gap(lines[at], none) }
    invariant match hash_at {
      some(hash) => next < hash <= line_number and not is_blank_or_comment(lines[hash - 1], none)
      none => every at in next..line_number { is_blank_or_comment(lines[at], none) }
    }

    invariant if has_begun {
      next == start + samples.size
    } else {
      samples.is_empty()
        and comment_at is none
        and (every at in 0..next { is_comment(lines[at]) })
        and (next == line_number or not is_comment(lines[next]))
    }

    invariant every at, current in samples { current_on(lines[start + at].trim()) == current }
    invariant samples.size <= max_samples

    prove line_number < lines.size and lines[line_number] == raw_line
    line_number += 1
    line = raw_line.trim()
    if reads_as_comment(raw_line) {
      if has_begun and gap_at is none { comment_at = comment_at else line_number }
      spec next = if has_begun or gap_at is not none { next } else { line_number }
      continue
    }

    if reads_as_gap(raw_line, none) {
      gap_at = gap_at else line_number
      if not line.is_empty() { hash_at = hash_at else line_number }
      continue
    }

    // Nothing above the heading can have been a sample.
    if not has_begun and line.equals_no_case_ascii(heading) {
      has_begun = true
      gap_at = none
      hash_at = none
      spec next = line_number
      continue
    }

    // This is a line of data, so the next sample's line is one too.
    prove next == start + samples.size
    prove start < line_number <= size_to_end_of_data(lines)
    prove samples.size < data_lines.size and data_lines[samples.size] == lines[next]
    proof gap_is_no_current(lines[next])
    current = parse_current(line)
    if comment_at is some(comment)
        and (current is not none or has_current_below(file, line_number)) {
      fail invalid(
        "file",
        "line {comment} is a comment among the samples, so a sample may be missing",
      )
    }

    if gap_at is some(gap) {
      fail invalid(
        "file",
        "line {gap} has no current and isn't a comment, so a sample may be missing",
      )
    }

    if samples.size >= max_samples { fail invalid("file", "has more than {max_samples} samples") }
    samples.push(
      current else fail invalid(
        "file",
        "line {line_number} must be one current in whole picoamps, within ±1 A",
      )
    )
    has_begun = true
    spec next = line_number
  }

  if hash_at is some(hash) {
    fail invalid(
      "file",
      "line {hash} has no current and isn't a comment, so a sample may be missing",
    )
  }

  samples
}

// A file's lines of data run from just below its heading, or from below the comments at its top if
// it has none, to the last line that isn't blank or a comment. So a gap that has a sample below it
// is one of them.
pub spec fn data_lines_of(file: [u8]) -> List<List<u8>> {
  lines = lines_of(file)
  end = size_to_end_of_data(lines)
  lines[min(size_above_data(lines), end)..end]
}

// Whether there's a heading or a current somewhere above this line, and a current below it.
spec fn is_among_samples(lines: [List<u8>], at: Int) -> Bool {
  (any above, line in lines {
    above < at and (is_heading(line.trim()) or current_on(line.trim()) is not none)
  }) and (any below, line in lines { below > at and current_on(line.trim()) is not none })
}

spec fn lines_of(file: [u8]) -> List<List<u8>> {
  (file.strip_prefix("\u{feff}") else file).parts('\n')
}

spec fn is_heading(line: [u8]) -> Bool { line.equals_no_case_ascii("current_pA") }

// A heading only counts if there's nothing above it but gaps.
spec fn size_above_data(lines: [List<u8>]) -> Int {
  if lines.find_where(line => not is_gap(line, none)) is some(at) and is_heading(lines[at].trim()) {
    at + 1
  } else {
    lines.find_where(line => not is_comment(line)) else lines.size
  }
}

spec fn size_to_end_of_data(lines: [List<u8>]) -> Int {
  (lines.find_last_where(line => not is_blank_or_comment(line, none)) else -1) + 1
}

// The whole number of picoamps that a line spells, if it's within 1 A of zero.
pub spec fn current_on(line: [u8]) -> Int? {
  current = try decimal.read(try line.utf8(), 0)
  if -1_000_000_000_000 <= current <= 1_000_000_000_000 { current } else { none }
}

proof fn gap_is_no_current(line: [u8]) {
  claim if is_gap(line, none) { current_on(line.trim()) is none }
}

// A comment below the last sample is allowed, so it isn't blamed for a bad line that follows it.
fn has_current_below(file: [u8], line_number: Int) -> Bool {
  var above = line_number
  for line in file.split('\n') {
    if above > 0 { above -= 1 } else if parse_current(line.trim()) is not none { return true }
  }

  false
}

fn parse_current(line: [u8]) -> Picoamps? {
  claim result == current_on(line)
  claim every current: Picoamps {
    if line == signed_decimal(current) { result == current }
  }

  Picoamps.of(try decimal.read(try line.utf8(), 0))
}
