// Says which samples each half-period averages. The edge that starts half-period 0 comes the quiet
// time after sample 0. Even half-periods are forward, and odd ones are reverse.
//
// A period needn't be a whole number of samples, so each window is placed from the start of the
// run, in whole numbers. Adding up rounded half-periods would drift across the edges.
import ./rate { Rate }
import ./sweep { Sweep }

pub const max_samples = 10_000_000
pub const max_steps = 100_000

pub type SampleCount = Int where 0 <= it <= max_samples
pub type Half = Int where 0 <= it < 2 * max_steps

// The samples from `first` up to but not including `end`.
pub data Window { first: Int, end: Int } where 0 <= first <= end

pub fn Window.is_empty(self) -> Bool { @first == @end }
pub fn Window.size(self) -> Int { @end - @first }

// In seconds, sample n is at n / sample rate, and edge n is at quiet time + n / (2 × frequency).
// Multiplying those by 2,000,000 times the product of the rates' numerators gives whole ticks.
pub spec fn sample_time(sweep: Sweep, sample: Int) -> Int {
  sample * (2_000_000 * (sweep.sample_rate_hz.denominator * sweep.frequency_hz.numerator))
}

pub spec fn edge_time(sweep: Sweep, edge: Int) -> Int {
  2 * sweep.quiet_time_s.units * (sweep.frequency_hz.numerator * sweep.sample_rate_hz.numerator)
    + edge * half_period(sweep)
}

pub spec fn half_period(sweep: Sweep) -> Int {
  1_000_000 * (sweep.frequency_hz.denominator * sweep.sample_rate_hz.numerator)
}

// Whether the sample was taken after the edge that starts this half-period, and before the next.
pub spec fn is_inside(sweep: Sweep, half: Int, sample: Int) -> Bool {
  edge_time(sweep, half) < sample_time(sweep, sample) < edge_time(sweep, half + 1)
}

// Whether it was also taken in the half-period's last `window_percent`, or is one of its last
// `window_samples`.
pub spec fn is_in_window(sweep: Sweep, half: Int, sample: Int) -> Bool {
  time_left = edge_time(sweep, half + 1) - sample_time(sweep, sample)
  is_inside(sweep, half, sample) and match sweep.window_size {
    :percent(percent) => 100 * time_left <= percent * half_period(sweep)
    :samples(count) => not is_inside(sweep, half, sample + count)
  }
}

// Whether a file of `sample_count` samples has just this many whole periods, of which the last ends
// once `used` samples have been taken.
pub spec fn has_periods(sweep: Sweep, sample_count: Int, periods: Int, used: Int) -> Bool {
  opaque
  sample_time(sweep, sample_count) < edge_time(sweep, 2 * periods + 2)
    and sample_time(sweep, used - 1) < edge_time(sweep, 2 * periods) <= sample_time(sweep, used)
}

// A window never reaches back to its edge, so it may have fewer samples than the sweep asks for.
pub fn window(sweep: Sweep, half: Half) -> Window {
  claim every sample: Int {
    (result.first <= sample < result.end) == is_in_window(sweep, half, sample)
  }

  // No edge, of this half-period or any other, falls on the window or within it.
  claim every edge: Int {
    result.is_empty()
      or edge_time(sweep, edge) < sample_time(sweep, result.first)
      or edge_time(sweep, edge) > sample_time(sweep, result.end - 1)
  }

  // Nor does it have a sample from the quiet time.
  claim sample_time(sweep, result.first) > edge_time(sweep, 0)

  ticks = ticks_of(sweep)
  starts = ticks.quiet + half * ticks.half_period
  ends = starts + ticks.half_period
  after_edge = Int(starts / ticks.interval) + 1
  end = ceil_div(ends, ticks.interval)
  opens = match sweep.window_size {
    :percent(percent) => ceil_div(100 * ends - percent * ticks.half_period, 100 * ticks.interval)
    :samples(count) => end - count
  }

  Window { first: max(after_edge, opens), end }
}

// How many samples are taken before the first edge.
pub fn quiet_samples(sweep: Sweep) -> Int {
  claim every sample: Int {
    (sample < result) == (sample_time(sweep, sample) < edge_time(sweep, 0))
  }

  ticks = ticks_of(sweep)
  ceil_div(ticks.quiet, ticks.interval)
}

// The whole periods in a file, and how many of its samples they and the quiet time take up.
pub data WholePeriods { count: Int, samples: SampleCount }

// A period is whole if the file has every sample that was due before the edge that ends it.
pub fn whole_periods(sweep: Sweep, sample_count: SampleCount) -> WholePeriods {
  claim result.count >= 0 and result.samples <= sample_count
  claim sample_time(sweep, sample_count) < edge_time(sweep, 2 * result.count + 2)
  claim sample_time(sweep, result.samples - 1) < edge_time(sweep, 2 * result.count)
  claim if sample_time(sweep, sample_count) < edge_time(sweep, 0) {
    result.count == 0 and result.samples == sample_count
  } else {
    edge_time(sweep, 2 * result.count) <= sample_time(sweep, sample_count)
      and edge_time(sweep, 2 * result.count) <= sample_time(sweep, result.samples)
  }

  claim if result.count > 0 {
    has_periods(sweep, sample_count, result.count, result.samples)
  }

  ticks = ticks_of(sweep)
  after_quiet = sample_count * ticks.interval - ticks.quiet
  if after_quiet < 0 { return WholePeriods { count: 0, samples: sample_count } }

  period = 2 * ticks.half_period
  count = Int(after_quiet / period)
  WholePeriods { count, samples: ceil_div(ticks.quiet + count * period, ticks.interval) }
}

// A row that has a time of its own is checked in two ways. It has to be *in place*, which is less
// than half an interval from where the rate puts it. And if it's averaged, it mustn't be *across an
// edge*. It can be in place and still be across an edge, since an edge may be very near it.

// No run lasts this long, and keeping a time within it keeps the products in range.
const longest_ns: i128 = 100_000_000_000_000_000_000

// Whether a sample that was taken this many nanoseconds after sample 0 is less than half an
// interval from where the rate puts it.
pub fn stays_in_place(rate: Rate, sample: SampleCount, elapsed_ns: i128) -> Bool {
  claim never panics
  claim result == is_in_place(rate, sample, elapsed_ns)

  if not (-longest_ns < elapsed_ns < longest_ns) { return false }

  // These are in nanoseconds times the rate's numerator.
  interval: i128 = 1_000_000_000 * rate.denominator
  2 * (elapsed_ns * rate.numerator - sample * interval).abs() < interval
}

// (sample - ½) / rate < the time in seconds < (sample + ½) / rate, in whole numbers.
pub spec fn is_in_place(rate: Rate, sample: Int, elapsed_ns: Int) -> Bool {
  (2 * sample - 1) * rate.denominator * 500_000_000
    < elapsed_ns * rate.numerator
    < (2 * sample + 1) * rate.denominator * 500_000_000
}

// Whether a window has this sample, though it was taken at or beyond an edge of that window's
// half-period.
pub fn crosses_edge(sweep: Sweep, sample: SampleCount, elapsed_ns: i128) -> Bool {
  proved require is_in_place(sweep.sample_rate_hz, sample, elapsed_ns)
  claim never panics
  claim result == is_across_edge(sweep, sample, elapsed_ns)

  prove -longest_ns < elapsed_ns < longest_ns
  ticks = ticks_of(sweep)
  after_quiet = sample * ticks.interval - ticks.quiet
  if not (0 <= after_quiet < 2 * max_steps * ticks.half_period) { return false }
  half = Int(after_quiet / ticks.half_period)

  // These are in nanoseconds times the frequency's numerator.
  half_period: i128 = 500_000_000 * sweep.frequency_hz.denominator
  taken = (elapsed_ns - 1_000 * sweep.quiet_time_s.units) * sweep.frequency_hz.numerator
  if half * half_period < taken < (half + 1) * half_period { return false }

  span = window(sweep, half)
  span.first <= sample < span.end
}

pub spec fn is_across_edge(sweep: Sweep, sample: Int, elapsed_ns: Int) -> Bool {
  any half in 0..2 * max_steps {
    is_in_window(sweep, half, sample) and not is_timed_inside(sweep, half, elapsed_ns)
  }
}

// Whether this many nanoseconds after sample 0 is after the edge that starts this half-period, and
// before the next. A nanosecond is 1/500 of the product of the rates' numerators, in ticks.
pub spec fn is_timed_inside(sweep: Sweep, half: Int, elapsed_ns: Int) -> Bool {
  500 * edge_time(sweep, half)
    < elapsed_ns * (sweep.frequency_hz.numerator * sweep.sample_rate_hz.numerator)
    < 500 * edge_time(sweep, half + 1)
}

// The quiet time, a half-period and the interval between samples.
data Ticks { quiet: i128, half_period: i128, interval: i128 }

fn ticks_of(sweep: Sweep) -> Ticks {
  frequency = sweep.frequency_hz
  rate = sweep.sample_rate_hz
  Ticks {
    quiet: 2 * sweep.quiet_time_s.units * (frequency.numerator * rate.numerator),
    half_period: 1_000_000 * (frequency.denominator * rate.numerator),
    interval: 2_000_000 * (rate.denominator * frequency.numerator),
  }
}

fn ceil_div(dividend: i128, divisor: i128) -> Int { Int((dividend + divisor - 1) / divisor) }
