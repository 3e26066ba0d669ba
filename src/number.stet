// Reads a number that may have any decimals and an exponent, and rounds it once. Going by way of a
// float would round it twice, which can take it across a tie.
import decimal

// This leaves room in an i128 for another digit, or for the difference of two numbers.
const max_units: i128 = 1_000_000_000_000_000_000_000_000_000_000_000_000

pub type Units = i128 where -max_units <= it <= max_units
pub type Places = Int where 0 <= it <= 12
pub type Number = rounded(Units) | too_large

// Returns the nearest whole number of units, of which 10^places make 1. A tie goes away from zero.
// Returns none if the text isn't a number.
pub fn read(text: Str, places: Places) -> Number? {
  written = try decimal.split(text)
  size = round(written.digits(), written.scale() + places) else return :too_large
  :rounded(if written.is_negative { -size } else { size })
}

// Returns the whole number that's nearest to digits × 10^power, unless that's too large.
fn round(digits: [u8], power: Int) -> Units? {
  point = digits.size + power
  var units: i128 = 0
  for digit in digits[..point.clamp(0, digits.size)] {
    units = 10 * units + (digit - '0')
    if units > max_units { return none }
  }

  if digits.get(point) is some(first_dropped) and first_dropped >= '5' { units += 1 }

  // However large the power is, any number but 0 soon passes the limit.
  if units > 0 {
    for _ in 0..power {
      units *= 10
      if units > max_units { return none }
    }
  }

  Units.of(units)
}
