// Makes the two checks of each row's time, which src/timing.stet describes.
import error
import ./form { invalid }
import ./number { Number }
import ./samples { Crossing }
import ./sweep { Sweep }
import ./timing { SampleCount, crosses_edge, stays_in_place }

// What's known of the rows' times so far. The others are counted from the `first`.
pub type Times { pub readonly first: Number?, pub readonly first_crossing: Crossing? }

pub fn Times.new() -> Times { Times { first: none, first_crossing: none } }

// Fails if this row is out of place. One that's across an edge is only noted, for the split to
// judge.
pub fn Times.check(edit self, sweep: Sweep, sample: SampleCount, line_number: Int, time: Number) {
  first = @first else {
    @first = time
    return
  }

  elapsed_ns = elapsed(first, time) else fail out_of_place(line_number)
  if not stays_in_place(sweep.sample_rate_hz, sample, elapsed_ns) { fail out_of_place(line_number) }
  if @first_crossing is none and crosses_edge(sweep, sample, elapsed_ns) {
    @first_crossing = Crossing { sample, line_number }
  }
}

// Returns none if either time is too large to compare.
fn elapsed(first: Number, time: Number) -> i128? {
  :rounded(first_ns) = first else return none
  :rounded(ns) = time else return none
  ns - first_ns
}

fn out_of_place(line_number: Int) -> error.Error {
  invalid(
    "time_column",
    "line {line_number} is half a sample interval or more from where sample_rate_hz puts it",
  )
}
