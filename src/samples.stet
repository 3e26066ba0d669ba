// Reads the instrument's file, which has one current on each line.
import decimal
import error
import ./timing { max_samples }

const one_amp = 1_000_000_000_000
const heading = "current_pA"

pub type Picoamps = Int where -one_amp <= it <= one_amp

// Fails with a 400 that names the first line that can't be read. A sample's position is all that
// says when it was taken, so a bad or missing one can't be skipped: that would shift every later
// window.
pub fn read(file: [u8]) -> List<Picoamps> {
  claim never panics
  claim if succeeds { result.size <= max_samples }

  // The nth sample is the current on the nth line of data, so none is skipped, repeated or moved.
  spec data_lines = data_lines_of(file)
  claim if succeeds { result.size == data_lines.size }
  claim if succeeds {
    every at, current in result { current_on(data_lines[at]) == current }
  }

  // No other line can stand between the heading or the first sample and the last sample.
  claim if succeeds {
    every at, line in lines_of(file) {
      if is_among_samples(lines_of(file), at) { current_on(line.trim()) is not none }
    }
  }

  // A file is read if all those lines are currents, and otherwise it's refused.
  claim succeeds
    == (data_lines.size <= max_samples
      and every line in data_lines { current_on(line) is not none })
  claim if fails error.Error(e) { e.status == 400 and error.field_of(e) == "file" }

  // For the proof, `seen` counts the lines so far that aren't comments, and `next` is the one that
  // the next sample has to be on.
  spec lines = uncommented(lines_of(file))
  spec start = size_through_heading(lines)
  spec var seen = 0
  spec var next = 0
  var samples = List<Picoamps>(), line_number = 0, gap_at: Int? = none

  // A list that grew by doubling would need over twice the memory for the largest file.
  samples.reserve(min(file.count(byte => byte == '\n') + 1, max_samples))
  for raw_line in (file.strip_prefix("\u{feff}") else file).split('\n') {
    invariant 0 <= seen <= lines.size and lines[seen..] == uncommented(_rest.remaining())
    invariant if samples.is_empty() {
      seen <= preamble_size(lines)
    } else {
      next == start + samples.size
    }

    invariant if samples.is_empty() { next == 0 or is_heading(lines[next - 1]) }
    invariant 0 <= next <= seen and (gap_at is none) == (seen == next)
    invariant every at, current in samples { current_on(lines[start + at]) == current }
    invariant every at in next..seen { is_gap(lines[at]) }
    invariant samples.size <= max_samples

    line_number += 1
    line = raw_line.trim()
    if line.starts_with("#") and not may_hide_sample(line) { continue }

    prove seen < lines.size and lines[seen] == line
    spec seen += 1
    if line.is_empty() or line.starts_with("#") {
      gap_at = gap_at else line_number
      continue
    }

    // Nothing above the heading can have been a sample.
    if samples.is_empty() and line.equals_no_case_ascii(heading) {
      gap_at = none
      spec next = seen
      continue
    }

    // This is a line of data, so the next sample's line is one too.
    prove if samples.is_empty() { preamble_size(lines) == seen - 1 }
    prove next == start + samples.size
    prove start < seen <= size_without_last_gaps(lines)
    prove samples.size < data_lines.size and data_lines[samples.size] == lines[start + samples.size]
    if gap_at is some(gap) {
      proof gap_is_no_current(data_lines[samples.size])
      fail refusal("line {gap} has no current and isn't a comment, so a sample may be missing")
    }

    if samples.size >= max_samples { fail refusal("has more than {max_samples} samples") }
    current = parse_current(line)
      else fail refusal("line {line_number} must be one current in whole picoamps, within ±1 A")
    samples.push(current)
    spec next = seen
  }

  samples
}

// Comments aside, a file's lines of data run from just below its heading, or from its top if it has
// none, to the last line that isn't a gap. So a gap that has a sample below it is one of them.
pub spec fn data_lines_of(file: [u8]) -> List<List<u8>> {
  lines = uncommented(lines_of(file))
  end = size_without_last_gaps(lines)
  lines[min(size_through_heading(lines), end)..end]
}

// Whether there's a heading or a current somewhere above this line, and a current below it.
spec fn is_among_samples(lines: [List<u8>], at: Int) -> Bool {
  (any above, line in lines {
    above < at and (is_heading(line.trim()) or current_on(line.trim()) is not none)
  }) and (any below, line in lines { below > at and current_on(line.trim()) is not none })
}

spec fn lines_of(file: [u8]) -> List<List<u8>> {
  (file.strip_prefix("\u{feff}") else file).parts('\n')
}

spec fn uncommented(lines: [List<u8>]) -> List<List<u8>> {
  if lines.size == 0 { return [] }
  line = lines[0].trim()
  if is_comment(line) { uncommented(lines[1..]) } else { [line] + uncommented(lines[1..]) }
}

spec fn is_comment(line: [u8]) -> Bool {
  line.starts_with("#")
    and (line.size == 1 or line.any(byte => byte.is_space()))
    and not line.has('\r')
}

// A line that may stand where a sample should be, as an empty cell or a spreadsheet's #N/A does.
spec fn is_gap(line: [u8]) -> Bool { line.size == 0 or line.starts_with("#") }

spec fn is_heading(line: [u8]) -> Bool { line.equals_no_case_ascii("current_pA") }

// A heading only counts if there's nothing above it but gaps and other headings.
spec fn size_through_heading(lines: [List<u8>]) -> Int {
  (lines[..preamble_size(lines)].find_last_where(line => is_heading(line)) else -1) + 1
}

spec fn preamble_size(lines: [List<u8>]) -> Int {
  lines.find_where(line => not is_gap(line) and not is_heading(line)) else lines.size
}

spec fn size_without_last_gaps(lines: [List<u8>]) -> Int {
  (lines.find_last_where(line => not is_gap(line)) else -1) + 1
}

// The whole number of picoamps that a line spells, if it's within 1 A of zero.
pub spec fn current_on(line: [u8]) -> Int? {
  current = try decimal.read(try line.utf8(), 0)
  if -1_000_000_000_000 <= current <= 1_000_000_000_000 { current } else { none }
}

proof fn gap_is_no_current(line: [u8]) {
  require is_gap(line)
  claim current_on(line) is none
}

// A spreadsheet's error values start with # too, but each is one word. And a line that has a lone
// CR looks like two in an editor, of which the second may be a sample.
fn may_hide_sample(line: [u8]) -> Bool {
  (line.size > 1 and line.all(byte => not byte.is_space())) or line.has('\r')
}

fn parse_current(line: [u8]) -> Picoamps? {
  claim result == current_on(line)
  claim every current: Picoamps {
    if line == signed_decimal(current) { result == current }
  }

  Picoamps.of(try decimal.read(try line.utf8(), 0))
}

fn refusal(take reason: error.Sentence) -> error.Error {
  error.with_field(error.bad_request(reason), "file")
}
