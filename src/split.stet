// Splits a run's samples into forward, reverse and difference currents.
import json { Json }
import ./samples { Picoamps, Reading }
import ./sweep { Millivolts, Sweep, default_window }
import ./timing { Half, SampleCount, max_samples, max_steps, whole_periods, window }

pub data Step {
  potential_mv: Millivolts,  // the staircase's potential, without the pulse
  forward_pa: Picoamps,
  reverse_pa: Picoamps,
  difference_pa: Int,
} where difference_pa == forward_pa - reverse_pa

pub Step is Json

// Only this module can make one. Its claims are what the store's rules are proved from.
pub type Split {
  pub readonly sweep: Sweep,
  pub readonly sample_count: SampleCount,
  pub readonly steps: List<Step>,
  pub readonly unused_samples: SampleCount,
}
  claim 1 <= @steps.size <= max_steps and @steps.size == whole_periods(@sweep, @sample_count).count
  claim @unused_samples == @sample_count - whole_periods(@sweep, @sample_count).samples
  claim timing.has_periods(@sweep, @sample_count, @steps.size, @sample_count - @unused_samples)
  claim fills_every_window(@sweep, @steps.size)
  claim every index, step in @steps {
    step.potential_mv.units == @sweep.start_potential_mv.units + index * @sweep.step_height_mv.units
  }

pub type Refusal =
  | sample_rate_too_low
  | window_too_narrow
  | half_period_empty
  | count_too_large
  | quiet_too_long
  | no_whole_period
  | too_many_steps
  | row_across_edge(line_number: Int)

// Splits a file's currents, unless that would average a row that's timed across an edge.
pub fn split_reading(sweep: Sweep, reading: Reading) -> Split {
  require reading.currents.size <= max_samples

  done = split(sweep, reading.currents)
  if reading.first_crossing is some(row) and row.sample < done.sample_count - done.unused_samples {
    fail Refusal.row_across_edge(row.line_number)
  }

  done
}

pub fn split(sweep: Sweep, samples: [Picoamps]) -> Split {
  require samples.size <= max_samples
  claim never panics

  // A run is refused if a window is empty or short of its count, and otherwise only for its length.
  spec periods = whole_periods(sweep, samples.size)
  claim succeeds == (1 <= periods.count <= max_steps and fills_every_window(sweep, periods.count))

  // That's blamed on a percentage if the usual one would have done, on a count if 1 would have, and
  // otherwise on the sample rate. The file's length is only blamed if the parameters aren't at
  // fault.
  spec is_count = sweep.window_size is :samples(_)
  spec fills = fills_every_window(sweep, periods.count)
  spec usual_fills = fills_every_window(with_usual_window(sweep), periods.count)
  spec one_fills = fills_every_window(with_one_sample(sweep), periods.count)
  claim (fails :window_too_narrow) == (not is_count and not fills and usual_fills)
  claim (fails :sample_rate_too_low) == (not is_count and not fills and not usual_fills)
  claim (fails :count_too_large) == (is_count and not fills and one_fills)
  claim (fails :half_period_empty) == (is_count and not fills and not one_fills)
  claim (fails :too_many_steps) == (fills and periods.count > max_steps)

  // The quiet time is blamed for leaving no whole period if the file is at least a period long.
  spec lasts_a_period = timing.sample_time(sweep, samples.size) >= 2 * timing.half_period(sweep)
  claim (fails :quiet_too_long) == (periods.count == 0 and lasts_a_period)
  claim (fails :no_whole_period) == (periods.count == 0 and not lasts_a_period)

  // A chemist is never sent to mend a parameter that's fine: a window that they didn't narrow, or a
  // rate of 8 samples a period, which puts one in every quarter of a half-period.
  claim if fails :window_too_narrow { sweep.window_size is :percent(percent) and percent < 25 }
  claim if fails :sample_rate_too_low {
    2 * timing.half_period(sweep) < timing.sample_time(sweep, 8)
  }

  // Nor is a count blamed if it's 1, or if a half-period is longer than that many intervals. And
  // with a count, a rate of over 2 samples a period isn't.
  claim if fails :count_too_large {
    sweep.window_size is :samples(count)
      and count > 1
      and timing.half_period(sweep) <= timing.sample_time(sweep, count)
  }

  claim if fails :half_period_empty { timing.half_period(sweep) <= timing.sample_time(sweep, 1) }

  claim if succeeds {
    result.sweep == sweep and result.sample_count == samples.size
  }

  // There's one step for each whole period, in order, and it comes from that period's two windows.
  claim if succeeds { result.steps.size == periods.count }
  claim if succeeds {
    every index, step in result.steps { is_step_of(sweep, samples, index, step) }
  }

  // With a count, each of those windows has just that many samples.
  claim if succeeds and sweep.window_size is :samples(count) {
    every half in 0..2 * result.steps.size {
      window(sweep, half).end - window(sweep, half).first == count
    }
  }

  // The rest of the file is reported as unused, and no window reaches into it.
  claim if succeeds { result.unused_samples == samples.size - periods.samples }
  claim if succeeds {
    every half in 0..2 * result.steps.size {
      window(sweep, half).end <= samples.size - result.unused_samples
    }
  }

  // The quiet samples aren't among the unused ones, and no window reaches into them either.
  claim if succeeds {
    timing.quiet_samples(sweep) < samples.size - result.unused_samples
  }

  claim if succeeds {
    every half in 0..2 * result.steps.size {
      timing.quiet_samples(sweep) <= window(sweep, half).first
    }
  }

  whole = whole_periods(sweep, samples.size)
  if refusal(sweep, samples.size, whole.count) is some(reason) {
    proof wider_percent_fills(sweep, whole.count)
    proof fast_rate_fills_usual(with_usual_window(sweep), whole.count)
    proof long_half_fills_count(sweep, whole.count)
    proof long_half_fills_count(with_one_sample(sweep), whole.count)
    fail reason
  }

  var steps = List<Step>()
  for index in 0..whole.count {
    prove is_filled(sweep, 2 * index) and is_filled(sweep, 2 * index + 1)
    proof ends_within_periods(sweep, samples.size, 2 * index)
    proof ends_within_periods(sweep, samples.size, 2 * index + 1)
    prove window(sweep, 2 * index).first < window(sweep, 2 * index).end <= whole.samples
    prove window(sweep, 2 * index + 1).first < window(sweep, 2 * index + 1).end <= whole.samples
    forward_pa = window_mean(sweep, samples, 2 * index)
    reverse_pa = window_mean(sweep, samples, 2 * index + 1)
    steps.push(Step {
      potential_mv: sweep.start_potential_mv + sweep.step_height_mv * index,
      forward_pa,
      reverse_pa,
      difference_pa: forward_pa - reverse_pa,
    })
  }

  Split { sweep, sample_count: samples.size, steps, unused_samples: samples.size - whole.samples }
}

spec fn fills_every_window(sweep: Sweep, periods: Int) -> Bool {
  every half in 0..2 * min(periods, max_steps) { is_filled(sweep, half) }
}

spec fn is_filled(sweep: Sweep, half: Half) -> Bool {
  span = window(sweep, half)
  span.first < span.end
    and if sweep.window_size is :samples(count) { span.end - span.first == count }
}

spec fn with_usual_window(sweep: Sweep) -> Sweep { Sweep { ..sweep, window_size: :percent(25) } }

spec fn with_one_sample(sweep: Sweep) -> Sweep { Sweep { ..sweep, window_size: :samples(1) } }

spec fn is_step_of(sweep: Sweep, samples: [Picoamps], index: Int, step: Step) -> Bool {
  0 <= index < max_steps
    and step.potential_mv.units
      == sweep.start_potential_mv.units + index * sweep.step_height_mv.units
    and is_window_mean(sweep, samples, 2 * index, step.forward_pa)
    and is_window_mean(sweep, samples, 2 * index + 1, step.reverse_pa)
    and step.difference_pa == step.forward_pa - step.reverse_pa
}

// Whether the current is within half a picoamp of the exact mean of the half-period's window.
spec fn is_window_mean(sweep: Sweep, samples: [Picoamps], half: Half, current: Int) -> Bool {
  span = window(sweep, half)
  count = span.end - span.first
  count > 0
    and span.end <= samples.size
    and -count <= 2 * (current * count - samples[span.first..span.end].sum()) <= count
}

// Returns why a run with this many samples and whole periods can't be split, or none if it can.
fn refusal(sweep: Sweep, sample_count: SampleCount, periods: Int) -> Refusal? {
  // The parameters come first, since a sample rate that's far too low also makes a file look too
  // long.
  if has_short_window(sweep, periods) {
    if sweep.window_size is :samples(_) {
      smallest = Sweep { ..sweep, window_size: :samples(1) }
      return if has_short_window(smallest, periods) { :half_period_empty } else { :count_too_large }
    }

    // The window is only to blame if the chemist narrowed it, and the usual one would have done.
    usual = Sweep { ..sweep, window_size: :percent(default_window) }
    return if has_short_window(usual, periods) { :sample_rate_too_low } else { :window_too_narrow }
  }

  if periods < 1 {
    without_quiet = whole_periods(Sweep { ..sweep, quiet_time_s: 0 }, sample_count)
    return if without_quiet.count < 1 { :no_whole_period } else { :quiet_too_long }
  }

  if periods > max_steps { :too_many_steps } else { none }
}

// At an uneven sample rate, one window can be short when the others aren't, so this tries each.
fn has_short_window(sweep: Sweep, periods: Int) -> Bool {
  claim result == not fills_every_window(sweep, periods)

  for half in 0..2 * min(periods, max_steps) {
    if window(sweep, half).size() < sweep.window_size.samples_needed() { return true }
  }

  false
}

fn window_mean(sweep: Sweep, samples: [Picoamps], half: Half) -> Picoamps {
  proved require samples.size <= max_samples
  proved require window(sweep, half).first < window(sweep, half).end <= samples.size
  claim never panics
  claim is_window_mean(sweep, samples, half, result)

  span = window(sweep, half)
  mean(samples[span.first..span.end])
}

// Rounds to the nearest picoamp. A tie goes away from zero, as it does in a spreadsheet.
fn mean(currents: [Picoamps]) -> Picoamps {
  require 1 <= currents.size <= max_samples
  claim -currents.size <= 2 * (result * currents.size - currents.sum()) <= currents.size

  var total: i128 = 0
  for current in currents { total += current }

  count = i128(currents.size)
  away_from_zero = if total < 0 { -count } else { count }
  Int((2 * total + away_from_zero) / (2 * count))
}

// A wider percentage has every sample that the usual one has.
proof fn wider_percent_fills(sweep: Sweep, periods: Int) {
  claim if sweep.window_size is :percent(percent) and percent >= 25 {
    if fills_every_window(with_usual_window(sweep), periods) { fills_every_window(sweep, periods) }
  }

  if sweep.window_size is :percent(percent) and percent >= 25 {
    prove every half in 0..2 * min(periods, max_steps) {
      if is_filled(with_usual_window(sweep), half) { is_filled(sweep, half) }
    } by {
      prove window(sweep, half).first <= window(with_usual_window(sweep), half).first
      prove window(sweep, half).end == window(with_usual_window(sweep), half).end
    }
  }
}

// At 8 samples a period, a quarter of a half-period is a whole interval.
proof fn fast_rate_fills_usual(sweep: Sweep, periods: Int) {
  require sweep.window_size is :percent(25)
  claim if 2 * timing.half_period(sweep) >= timing.sample_time(sweep, 8) {
    fills_every_window(sweep, periods)
  }
}

// A half-period that's longer than `count` intervals has that many samples, wherever it starts.
proof fn long_half_fills_count(sweep: Sweep, periods: Int) {
  claim if sweep.window_size is :samples(count) {
    if timing.half_period(sweep) > timing.sample_time(sweep, count) {
      fills_every_window(sweep, periods)
    }
  }
}

proof fn ends_within_periods(sweep: Sweep, sample_count: SampleCount, half: Half) {
  spec whole = whole_periods(sweep, sample_count)

  require half < 2 * whole.count

  claim window(sweep, half).end <= whole.samples
}
