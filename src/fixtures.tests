// Values that several files' tests share.
import ./sweep { Percent, Rate, Sweep }

// A sweep that starts at -200 mV and rises by 2.5 mV a step.
pub fn sweep_at(frequency_hz: Rate, sample_rate_hz: Rate, window_percent: Percent = 25) -> Sweep {
  Sweep {
    start_potential_mv: -200,
    step_height_mv: 2.5,
    pulse_amplitude_mv: 25,
    frequency_hz,
    sample_rate_hz,
    window_percent,
  }
}
