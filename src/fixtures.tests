// Values that several files' tests share.
import ./rate { DecimalRate, Rate }
import ./sweep { Percent, Sweep }

// The text with its byte order mark.
pub fn in_utf16(text: Str, is_big_endian: Bool) -> List<u8> {
  var bytes = List<u8>()
  for unit in "\u{feff}{text}".to_utf16() {
    if is_big_endian { bytes.put_be16(unit) } else { bytes.put_le16(unit) }
  }

  bytes
}

// A sweep that starts at -200 mV and rises by 2.5 mV a step.
pub fn sweep_at(
  frequency: DecimalRate,
  sample_rate: DecimalRate,
  window_percent: Percent = 25,
) -> Sweep {
  Sweep {
    start_potential_mv: -200,
    step_height_mv: 2.5,
    pulse_amplitude_mv: 25,
    frequency_hz: Rate.of_decimal(frequency),
    sample_rate_hz: Rate.of_decimal(sample_rate),
    window_size: :percent(window_percent),
  }
}
