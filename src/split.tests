import ./fixtures { sweep_at }
import ./rate { Rate }
import ./sweep { Percent, Seconds }

// Each sample's current is its own position, so a mean shows which samples were averaged.
fn ramp(count: SampleCount) -> List<Picoamps> { List.filled_by(count, at => at) }

test "each whole period is a step, and the rest is unused" {
  expect split(sweep_at(25, 400), ramp(47)) == Split {
    sweep: sweep_at(25, 400),
    sample_count: 47,
    steps: [
      Step { potential_mv: -200, forward_pa: 7, reverse_pa: 15, difference_pa: -8 },
      Step { potential_mv: -197.5, forward_pa: 23, reverse_pa: 31, difference_pa: -8 },
    ],
    unused_samples: 15,
  }
}

test "a negative step height sweeps downward" {
  downward = Sweep { ..sweep_at(25, 400), step_height_mv: -2.5 }
  expect split(downward, ramp(48)).steps.map(step => step.potential_mv) == [-200, -202.5, -205]
}

test "the difference is that of the rounded currents" {
  // The exact means are 0.5 and -0.5.
  step = split(sweep_at(1, 6, 100), [99, 0, 1, 99, 0, -1]).steps[0]
  expect (step.forward_pa, step.reverse_pa, step.difference_pa) == (1, -1, 2)
}

test "a mean is rounded to the nearest picoamp" {
  expect mean([1, 1, 2]) == 1 and mean([1, 2, 2]) == 2 and mean([2, 3]) == 3
  expect mean([-1, -1, -2]) == -1 and mean([-1, -2, -2]) == -2 and mean([-2, -3]) == -3
}

test "an empty window is blamed on the sample rate, unless the window was narrowed" {
  expect split(sweep_at(25, 100), ramp(40)) fails :sample_rate_too_low
  expect split(sweep_at(25, 100, 10), ramp(40)) fails :sample_rate_too_low
  expect split(sweep_at(25, 400, 10), ramp(40)) fails :window_too_narrow

  // Every sample is at an edge.
  expect split(sweep_at(25, 50, 100), ramp(40)) fails :sample_rate_too_low
  expect split(sweep_at(100_000_000, 0.001), ramp(40)) fails :sample_rate_too_low
}

test "a sample rate that's too low is named even if the file also looks too long" {
  expect split(sweep_at(1, 4), ramp(4 * max_steps + 4)) fails :sample_rate_too_low
}

test "one empty window refuses the run, unless it's in the unused part" {
  // The third half-period's window is empty.
  expect split(sweep_at(15, 100), ramp(14)) fails :sample_rate_too_low
  expect split(sweep_at(15, 100), ramp(13)).unused_samples == 6
}

test "one half-period that's short of the count refuses the run, unless it's in the unused part" {
  // Edges fall at samples 0.2, 2.7, 5.2, 7.7 and 10.2, so the half-periods have 2, 3, 2 and 3.
  uneven = Sweep { ..sweep_at(20, 100), quiet_time_s: 0.002, window_size: :samples(2) }
  expect split(uneven, ramp(11)).steps.map(step => (step.forward_pa, step.reverse_pa))
    == [(2, 5), (7, 10)]
  expect split(Sweep { ..uneven, window_size: :samples(3) }, ramp(11)) fails :count_too_large

  // Here they fall at 0.58, 3.48, 6.38, 9.28, 12.18, 15.08 and 17.98, so only the sixth is short.
  late = Sweep { ..sweep_at(10, 58), quiet_time_s: 0.01, window_size: :samples(3) }
  expect split(late, ramp(17)).unused_samples == 4
  expect split(late, ramp(18)) fails :count_too_large
}

test "a run has from one step to the limit" {
  expect split(sweep_at(25, 400), ramp(each(0, 15))) fails :no_whole_period
  expect split(sweep_at(1, 4, 50), ramp(4 * max_steps + 3)).steps.size == max_steps
  expect split(sweep_at(1, 4, 50), ramp(4 * max_steps + 4)) fails :too_many_steps
}

// Each whole half-period's averaged samples, and how many samples came before the first edge and
// after the last whole period.
data Modeled { halves: List<List<Int>>, quiet: Int, unused: Int }

// A model that goes the other way: it asks of each sample where in the wave it fell. The three
// times may be in any one unit.
fn model(
  half_period: Int,
  interval: Int,
  quiet_time: Int,
  percent: Int,
  samples: [Picoamps],
) -> Modeled {
  period_of_next_sample = max(samples.size * interval - quiet_time, 0) / (2 * half_period)
  var halves = List.filled(2 * period_of_next_sample, List<Int>()), quiet = 0, unused = 0
  for at, current in samples {
    time = at * interval - quiet_time
    (half, phase) = (time / half_period, time % half_period)
    if time < 0 {
      quiet += 1
    } else if half >= halves.size {
      unused += 1
    } else if phase != 0 and 100 * phase >= (100 - percent) * half_period {
      halves[half].push(current)
    }
  }

  Modeled { halves, quiet, unused }
}

fn model_mean(currents: [Int]) -> Int? {
  (F64(currents.sum()) / F64(currents.size)).round().to_int()
}

type SmallFrequency = Int where 1 <= it <= 12
type SmallRate = Int where 1 <= it <= 150
type SmallDivisor = Int where 1 <= it <= 7
type SmallCount = Int where 0 <= it <= 400
type SmallTenths = Int where 1 <= it <= 60

test "matches the model" (
  periods: SmallFrequency,
  period_seconds: SmallDivisor,
  taken: SmallRate,
  taken_seconds: SmallDivisor,
  percent: Percent,
  count: SmallCount,
  tenths: SmallTenths,
) {
  quiet_us = each(0, 100_000 * tenths, 100_000 * tenths - 1, 100_000 * tenths + 1)
  samples = List.filled_by<Picoamps>(count, at => at * at * 7_919 % 2_003 - 1_000)
  sweep = Sweep {
    ..sweep_at(1, 1, percent),
    frequency_hz: Rate(periods, period_seconds),
    sample_rate_hz: Rate(taken, taken_seconds),
    quiet_time_s: Seconds.units(quiet_us),
  }

  // The model's unit is a microsecond divided by periods × taken.
  (half_period, interval) = (500_000 * period_seconds * taken, 1_000_000 * taken_seconds * periods)
  quiet_time = quiet_us * periods * taken
  Modeled { halves, quiet, unused } = model(half_period, interval, quiet_time, percent, samples)
  if model(half_period, interval, 0, percent, samples).halves.is_empty() {
    expect split(sweep, samples) fails :no_whole_period
  } else if halves.is_empty() {
    expect split(sweep, samples) fails :quiet_too_long
  } else if halves.any(half => half.is_empty()) {
    if model(half_period, interval, quiet_time, 25, samples).halves.any(half => half.is_empty()) {
      expect split(sweep, samples) fails :sample_rate_too_low
    } else {
      expect split(sweep, samples) fails :window_too_narrow
    }
  } else {
    done = split(sweep, samples)
    expect done.unused_samples == unused and 2 * done.steps.size == halves.size
    expect timing.quiet_samples(sweep) == quiet
    for index, step in done.steps {
      expect step.forward_pa == model_mean(halves[2 * index])
      expect step.reverse_pa == model_mean(halves[2 * index + 1])
    }
  }
}

type SmallWindow = Int where 1 <= it <= 12

test "matches the model, with a count" (
  periods: SmallFrequency,
  period_seconds: SmallDivisor,
  taken: SmallRate,
  taken_seconds: SmallDivisor,
  drawn: SmallWindow,
  count: SmallCount,
  tenths: SmallTenths,
) {
  quiet_us = each(0, 100_000 * tenths, 100_000 * tenths - 1, 100_000 * tenths + 1)
  samples = List.filled_by<Picoamps>(count, at => at * at * 7_919 % 2_003 - 1_000)
  (half_period, interval) = (500_000 * period_seconds * taken, 1_000_000 * taken_seconds * periods)

  // At 100%, the model has all of a half-period's samples but one at its edge.
  Modeled { halves, unused, .. } =
    model(half_period, interval, quiet_us * periods * taken, 100, samples)
  fewest = halves.map(half => half.size).min() else 0
  last = each(drawn, max(fewest, 1), fewest + 1)
  sweep = Sweep {
    ..sweep_at(1, 1),
    frequency_hz: Rate(periods, period_seconds),
    sample_rate_hz: Rate(taken, taken_seconds),
    window_size: :samples(last),
    quiet_time_s: Seconds.units(quiet_us),
  }

  if model(half_period, interval, 0, 100, samples).halves.is_empty() {
    expect split(sweep, samples) fails :no_whole_period
  } else if halves.is_empty() {
    expect split(sweep, samples) fails :quiet_too_long
  } else if fewest == 0 {
    expect split(sweep, samples) fails :half_period_empty
  } else if fewest < last {
    expect split(sweep, samples) fails :count_too_large
  } else {
    done = split(sweep, samples)
    expect done.unused_samples == unused and 2 * done.steps.size == halves.size
    for index, step in done.steps {
      expect step.forward_pa == model_mean(halves[2 * index].last_items(last))
      expect step.reverse_pa == model_mean(halves[2 * index + 1].last_items(last))
    }
  }
}
