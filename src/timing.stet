// Says which samples each half-period averages. Sample 0 is taken at the edge that starts
// half-period 0. Even half-periods are forward, and odd ones are reverse.
//
// A period needn't be a whole number of samples, so each window is placed from the start of the
// run, in whole numbers. Adding up rounded half-periods would drift across the edges.
import ./sweep { Sweep }

pub const max_samples = 10_000_000
pub const max_steps = 100_000

pub type SampleCount = Int where 0 <= it <= max_samples
pub type Half = Int where 0 <= it < 2 * max_steps

// The samples from `first` up to but not including `end`.
pub data Window { first: Int, end: Int } where 0 <= first <= end

pub fn Window.is_empty(self) -> Bool { @first == @end }

// In seconds, sample n is at n / sample rate, and edge n is at n / (2 × frequency). The claims
// multiply those by twice the product of the rates' numerators, which makes them whole numbers.
pub spec fn sample_time(sweep: Sweep, sample: Int) -> Int {
  sample * 2 * (sweep.sample_rate_hz.denominator * sweep.frequency_hz.numerator)
}

pub spec fn edge_time(sweep: Sweep, edge: Int) -> Int {
  edge * (sweep.frequency_hz.denominator * sweep.sample_rate_hz.numerator)
}

// Whether the sample was taken after the edge that starts this half-period, and before the next.
pub spec fn is_inside(sweep: Sweep, half: Int, sample: Int) -> Bool {
  edge_time(sweep, half) < sample_time(sweep, sample) < edge_time(sweep, half + 1)
}

// Whether it was also taken in the half-period's last `window_percent`.
pub spec fn is_in_window(sweep: Sweep, half: Int, sample: Int) -> Bool {
  time_left = edge_time(sweep, half + 1) - sample_time(sweep, sample)
  is_inside(sweep, half, sample) and 100 * time_left <= sweep.window_percent * edge_time(sweep, 1)
}

pub fn window(sweep: Sweep, half: Half) -> Window {
  claim every sample: Int {
    (result.first <= sample < result.end) == is_in_window(sweep, half, sample)
  }

  // No edge, of this half-period or any other, falls on the window or within it.
  claim every edge: Int {
    result.is_empty()
      or edge_time(sweep, edge) < sample_time(sweep, result.first)
      or edge_time(sweep, edge) > sample_time(sweep, result.end - 1)
  }

  (frequency, rate) = scaled_rates(sweep)
  half_rate = 2 * frequency
  after_edge = Int(half * rate / half_rate) + 1
  opens = ceil_div((100 * (half + 1) - sweep.window_percent) * rate, 100 * half_rate)
  Window { first: max(after_edge, opens), end: ceil_div((half + 1) * rate, half_rate) }
}

// The whole periods in a file, and how many of its samples they take up.
pub data WholePeriods { count: Int, samples: SampleCount }

// A period is whole if the file has every sample that was due before the edge that ends it.
pub fn whole_periods(sweep: Sweep, sample_count: SampleCount) -> WholePeriods {
  claim result.count >= 0 and result.samples <= sample_count
  claim edge_time(sweep, 2 * result.count) <= sample_time(sweep, sample_count)
  claim sample_time(sweep, sample_count) < edge_time(sweep, 2 * result.count + 2)
  claim sample_time(sweep, result.samples - 1) < edge_time(sweep, 2 * result.count)
  claim edge_time(sweep, 2 * result.count) <= sample_time(sweep, result.samples)

  (frequency, rate) = scaled_rates(sweep)
  count = Int(sample_count * frequency / rate)
  WholePeriods { count, samples: ceil_div(count * rate, frequency) }
}

// The frequency and the sample rate over a common denominator. Only their ratio matters.
fn scaled_rates(sweep: Sweep) -> (i128, i128) {
  frequency = sweep.frequency_hz
  rate = sweep.sample_rate_hz
  (frequency.numerator * rate.denominator, rate.numerator * frequency.denominator)
}

fn ceil_div(dividend: i128, divisor: i128) -> Int { Int((dividend + divisor - 1) / divisor) }
