// The parameters that a run was recorded with, each of which is exact.
import multipart
import server/store
import ./form { field, invalid, field_text, typed }
import ./layout { Layout }
import ./rate { Rate }

pub type Millivolts = Decimal(6)
pub type Seconds = Decimal(6)

// These limits are far beyond what a potentiostat does. They keep the arithmetic in range.
pub type StartPotential = Millivolts where -100_000 <= it <= 100_000
pub type StepHeight = Millivolts where -100_000 <= it <= 100_000 and it != 0
pub type Amplitude = Millivolts where 0 < it <= 100_000
pub type Percent = Int where 1 <= it <= 100
pub type WindowSamples = Int where 1 <= it <= 1_000_000
pub type QuietTime = Seconds where 0 <= it <= 10_000

// How much of each half-period is averaged, counted from its end.
pub type WindowSize = percent(Percent) | samples(WindowSamples)

// The fewest samples that each of a run's windows may have.
pub fn WindowSize.samples_needed(self) -> WindowSamples {
  if self is :samples(count) { count } else { 1 }
}

pub const default_window: Percent = 25

pub data Sweep {
  start_potential_mv: StartPotential,
  step_height_mv: StepHeight,  // negative for a sweep toward lower potentials
  pulse_amplitude_mv: Amplitude,
  frequency_hz: Rate,
  sample_rate_hz: Rate,
  window_size: WindowSize,
  layout: Layout? = none,       // none for a plain file
  quiet_time_s: QuietTime = 0,  // from the first sample to the first forward pulse
}

pub Sweep is store.Row {
  version = 2
  fn upgrade(take old: SweepV1) -> Sweep {
    Sweep {
      start_potential_mv: old.start_potential_mv,
      step_height_mv: old.step_height_mv,
      pulse_amplitude_mv: old.pulse_amplitude_mv,
      frequency_hz: old.frequency_hz,
      sample_rate_hz: old.sample_rate_hz,
      window_size: :percent(old.window_percent),
      layout: old.layout,
      quiet_time_s: old.quiet_time_s,
    }
  }
}

// A sweep as it was stored when every window was a percentage.
data SweepV1 {
  start_potential_mv: StartPotential,
  step_height_mv: StepHeight,
  pulse_amplitude_mv: Amplitude,
  frequency_hz: Rate,
  sample_rate_hz: Rate,
  window_percent: Percent,
  layout: Layout? = none,
  quiet_time_s: QuietTime = 0,
}

pub SweepV1 is store.Row

// Fails with a 400 that names the first field that's missing or invalid.
pub fn Sweep.read(fields: multipart.Fields) -> Sweep {
  // Each parameter is exactly the number that was typed in its own field.
  claim if succeeds {
    Millivolts.read(typed(fields, "start_potential_mv")) == result.start_potential_mv
      and Millivolts.read(typed(fields, "step_height_mv")) == result.step_height_mv
      and Millivolts.read(typed(fields, "pulse_amplitude_mv")) == result.pulse_amplitude_mv
      and Rate.read(typed(fields, "frequency_hz")) == result.frequency_hz
      and Rate.read(typed(fields, "sample_rate_hz")) == result.sample_rate_hz
  }

  claim if succeeds {
    percent = typed(fields, "window_percent")
    count = typed(fields, "window_samples")
    match result.window_size {
      :percent(size) => count.is_empty()
        and (if percent.is_empty() { size == 25 } else { percent.to_int() == size })
      :samples(size) => percent.is_empty() and count.to_int() == size
    }
  }

  claim if succeeds { Layout.read(fields) == result.layout }
  claim if succeeds {
    quiet = typed(fields, "quiet_time_s")
    if quiet.is_empty() {
      result.quiet_time_s == 0
    } else {
      Seconds.read(quiet) == result.quiet_time_s
    }
  }

  Sweep {
    start_potential_mv: field<StartPotential>(
      fields,
      "start_potential_mv",
      text => StartPotential.of(try Millivolts.read(text)),
      "must be a number from -100000 to 100000, with at most 6 decimal places",
    ),
    step_height_mv: field<StepHeight>(
      fields,
      "step_height_mv",
      text => StepHeight.of(try Millivolts.read(text)),
      "must be a number from -100000 to 100000 other than 0, with at most 6 decimal places",
    ),
    pulse_amplitude_mv: field<Amplitude>(
      fields,
      "pulse_amplitude_mv",
      text => Amplitude.of(try Millivolts.read(text)),
      "must be a number above 0 and up to 100000, with at most 6 decimal places",
    ),
    frequency_hz: rate_field(fields, "frequency_hz"),
    sample_rate_hz: rate_field(fields, "sample_rate_hz"),
    window_size: window_field(fields),
    layout: Layout.read(fields),
    quiet_time_s: field<QuietTime>(
      fields,
      "quiet_time_s",
      text => if text.is_empty() { 0 } else { QuietTime.of(try Seconds.read(text)) },
      "must be a number from 0 to 10000, with at most 6 decimal places",
    ),
  }
}

fn window_field(fields: multipart.Fields) -> WindowSize {
  if field_text(fields, "window_samples").is_empty() {
    percent = field<Percent>(
      fields,
      "window_percent",
      text => if text.is_empty() { default_window } else { Percent.of(try text.to_int()) },
      "must be a whole number from 1 to 100",
    )
    return :percent(percent)
  }

  if not field_text(fields, "window_percent").is_empty() {
    fail invalid("window_samples", "can't be given along with window_percent")
  }

  count = field<WindowSamples>(
    fields,
    "window_samples",
    text => WindowSamples.of(try text.to_int()),
    "must be a whole number from 1 to 1000000",
  )
  :samples(count)
}

fn rate_field(fields: multipart.Fields, name: Str) -> Rate {
  field<Rate>(
    fields,
    name,
    text => Rate.read(text),
    "must be a number above 0 and up to 100000000, with at most 3 decimal places, or a fraction such as 1000/30 that's at least 0.001, of whole numbers from 1 to 1000000",
  )
}
