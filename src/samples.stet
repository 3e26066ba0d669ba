// Reads the instrument's file, which has one current on each line.
import decimal
import error
import ./timing { max_samples }

const one_amp = 1_000_000_000_000
const heading = "current_pA"

pub type Picoamps = Int where -one_amp <= it <= one_amp

// Fails with a 400 that names the first line that can't be read. A sample's position is all that
// says when it was taken, so a bad or missing one can't be skipped: that would shift every later
// window.
pub fn read(file: [u8]) -> List<Picoamps> {
  claim if succeeds { result.size <= max_samples }

  var samples = List<Picoamps>(), line_number = 0, gap_at: Int? = none

  // A list that grew by doubling would need over twice the memory for the largest file.
  samples.reserve(min(file.count(byte => byte == '\n') + 1, max_samples))
  for raw_line in (file.strip_prefix("\u{feff}") else file).split('\n') {
    line_number += 1
    line = raw_line.trim()
    if line.starts_with("#") { continue }
    if samples.is_empty() and (line.is_empty() or line.equals_no_case_ascii(heading)) { continue }
    if line.is_empty() {
      gap_at = gap_at else line_number
      continue
    }

    if gap_at is some(gap) {
      fail refusal("line {gap} is blank, so a sample may be missing")
    }

    if samples.size >= max_samples { fail refusal("has more than {max_samples} samples") }
    current = parse_current(line)
      else fail refusal("line {line_number} must be one current in whole picoamps, within ±1 A")
    samples.push(current)
  }

  samples
}

fn parse_current(line: [u8]) -> Picoamps? { Picoamps.of(try decimal.read(try line.utf8(), 0)) }

fn refusal(take reason: error.Sentence) -> error.Error {
  error.with_field(error.bad_request(reason), "file")
}
