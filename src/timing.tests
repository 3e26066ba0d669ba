import ./fixtures { sweep_at }
import ./rate { Rate }

fn windows(sweep: Sweep, halves: Half) -> List<(Int, Int)> {
  List.filled_by(halves, half => (window(sweep, half).first, window(sweep, half).end))
}

test "a window is the end of its half-period, without the sample at the next edge" {
  expect windows(sweep_at(25, 400), 3) == [(6, 8), (14, 16), (22, 24)]
}

test "a window as wide as the half-period still leaves out the sample at its edge" {
  expect windows(sweep_at(25, 400, 100), 2) == [(1, 8), (9, 16)]

  // Edges fall at samples 0, 3⅓, 6⅔ and 10.
  expect windows(sweep_at(15, 100, 100), 4) == [(1, 4), (4, 7), (7, 10), (11, 14)]
}

test "at an uneven rate, some windows can be empty while others aren't" {
  expect windows(sweep_at(15, 100), 3) == [(3, 4), (6, 7), (10, 10)]
}

test "windows don't drift over a long run" {
  // This half-period runs from sample 3,333,316⅔ to sample 3,333,333⅓.
  expect window(sweep_at(30, 1_000), 199_999) == Window { first: 3_333_330, end: 3_333_334 }
}

test "the extreme rates stay in range" {
  expect window(sweep_at(0.001, 100_000_000), 199_999).end == 10_000_000_000_000_000
  expect whole_periods(sweep_at(100_000_000, 0.001), max_samples).samples == max_samples
}

test "the rates with the largest terms stay in range" {
  fraction = Rate(1_001, 999_998)
  slow_wave = Sweep { ..sweep_at(1, 99_999_999.999), frequency_hz: fraction }
  expect window(slow_wave, 199_999).end == 9_989_990_009_890_111
  expect whole_periods(slow_wave, max_samples) == WholePeriods { count: 0, samples: 0 }

  slow_samples = Sweep { ..sweep_at(99_999_999.999, 1), sample_rate_hz: fraction }
  expect whole_periods(slow_samples, max_samples).count == 998_999_000_989_011_008
}

test "a quiet time makes every edge later, and needn't be a whole number of samples" {
  on_a_sample = Sweep { ..sweep_at(25, 200, 100), quiet_time_s: 0.015 }
  expect windows(on_a_sample, 2) == [(4, 7), (8, 11)] and quiet_samples(on_a_sample) == 3

  between_samples = Sweep { ..on_a_sample, quiet_time_s: 0.014 }
  expect windows(between_samples, 2) == [(3, 7), (7, 11)] and quiet_samples(between_samples) == 3
  expect whole_periods(between_samples, 2) == WholePeriods { count: 0, samples: 2 }
  expect whole_periods(between_samples, 10) == WholePeriods { count: 0, samples: 3 }
  expect whole_periods(between_samples, 11) == WholePeriods { count: 1, samples: 11 }
}

test "the longest quiet time stays in range, at the rates with the largest terms" {
  fast = Sweep { ..sweep_at(99_999_999.997, 99_999_999.999), quiet_time_s: 10_000 }
  expect quiet_samples(fast) == 999_999_999_990
  expect window(fast, 199_999).end == 1_000_000_099_991
  expect whole_periods(fast, max_samples).count == 0
}

test "the last sample of the slowest run can be in place" {
  due: i128 = 10_000_000_000_000_000_000
  expect stays_in_place(Rate(1, 1_000), max_samples, due + 499_999_999_999)
  expect not stays_in_place(Rate(1, 1_000), max_samples, due + 500_000_000_000)
}

test "a period is whole once its last sample is there" {
  expect whole_periods(sweep_at(25, 400), 15) == WholePeriods { count: 0, samples: 0 }
  expect whole_periods(sweep_at(25, 400), 16) == WholePeriods { count: 1, samples: 16 }
  expect whole_periods(sweep_at(15, 100), 13) == WholePeriods { count: 1, samples: 7 }
  expect whole_periods(sweep_at(15, 100), 14) == WholePeriods { count: 2, samples: 14 }
}

test "a sample's own time is held to its edges to the nanosecond, even in the last half-period" {
  // This half-period closes at 3,333⅓ s, and its last sample is due at 3,333.333 s.
  sweep = sweep_at(30, 1_000)
  expect not crosses_edge(sweep, 3_333_333, 3_333_333_333_333)
  expect crosses_edge(sweep, 3_333_333, 3_333_333_333_334)
}
