// Reads a number that may have any decimals and an exponent, and rounds it once. Going by way of a
// float would round it twice, which can take it across a tie.
import decimal

// This leaves room in an i128 for another digit, or for the difference of two numbers.
const max_units: i128 = 1_000_000_000_000_000_000_000_000_000_000_000_000

pub type Units = i128 where -max_units <= it <= max_units
pub type Places = Int where 0 <= it <= 12
pub type Number = rounded(Units) | too_large

// Returns the nearest whole number of units, of which 10^places make 1. A tie goes away from zero.
// Returns none if the text isn't a number.
pub fn read(text: Str, places: Places) -> Number? {
  claim never panics
  claim match decimal.split(text) {
    some(written) => {
      size = nearest(
        value_of_digits(written.whole + written.fraction, 10),
        written.exponent - written.fraction.size + places,
      )
      if size > max_units {
        result is some(:too_large)
      } else {
        result is some(:rounded(units)) and units == if written.is_negative { -size } else { size }
      }
    }
    none => result is none
  }

  written = try decimal.split(text)
  size = round(written.digits(), written.scale() + places) else return :too_large
  :rounded(if written.is_negative { -size } else { size })
}

// Returns the whole number that's nearest to digits × 10^power, unless that's too large.
fn round(digits: [u8], power: Int) -> Units? {
  proved require every digit in digits { '0' <= digit <= '9' }
  proved require -(1 << 58) <= power <= 1 << 58
  spec exact = nearest(value_of_digits(digits, 10), power)
  claim never panics
  claim if exact <= max_units { result is some(units) and units == exact } else { result is none }

  point = digits.size + power
  kept = digits[..point.clamp(0, digits.size)]
  proof rounds_by_one_digit(digits, power)
  var units: i128 = 0
  for at, digit in kept {
    invariant units == value_of_digits(kept[..at], 10) and 0 <= units <= max_units

    units = 10 * units + (digit - '0')
    proof valued_on(kept, 10, at + 1)
    if units > max_units { return none }
  }

  if digits.get(point) is some(first_dropped) and first_dropped >= '5' { units += 1 }

  // However large the power is, any number but 0 soon passes the limit.
  if units > 0 {
    spec start = units
    for zeros in 0..power {
      invariant units == start * Int(10).power(zeros) and 0 < units <= max_units + 1

      units *= 10
      proof power_grows_with_exponent(10, zeros + 1, power)
      if units > max_units { return none }
    }
  }

  Units.of(units)
}

// The whole number that's nearest to value × 10^power. A tie goes up.
spec fn nearest(value: Int, power: Int) -> Int {
  if power >= 0 { return value * Int(10).power(power) }
  divisor = Int(10).power(-power)
  value / divisor + if 2 * (value % divisor) >= divisor { 1 } else { 0 }
}

// The first digit that's dropped settles which way a number rounds, whatever comes after it.
proof fn rounds_by_one_digit(digits: [u8], power: Int) {
  require every digit in digits { '0' <= digit <= '9' }

  spec point = digits.size + power
  spec exact = nearest(value_of_digits(digits, 10), power)
  claim if power >= 0 { exact >= value_of_digits(digits, 10) }
  claim if point < 0 { exact == 0 }
  claim if 0 <= point < digits.size {
    exact == value_of_digits(digits[..point], 10) + if digits[point] >= '5' { 1 } else { 0 }
  }

  if point < 0 {
    digits_split(digits, 0)
    power_grows_with_exponent(10, digits.size + 1, -power)
  } else if point < digits.size {
    digits_split(digits, point + 1)
    spec unit = Int(10).power(-power - 1)
    spec (whole, digit) = (value_of_digits(digits[..point], 10), digits[point] - '0')
    spec dropped = value_of_digits(digits, 10) - whole * (10 * unit)

    // All that's dropped is worth its first digit, and less than one more in that place.
    prove digit * unit <= dropped < (digit + 1) * unit
  }
}

// The digits from `at` on are worth less than 1 in the place before them.
proof fn digits_split(digits: [u8], at: Int) {
  require 0 <= at <= digits.size, every digit in digits { '0' <= digit <= '9' }
  decreases digits.size

  spec (first, unit) = (value_of_digits(digits[..at], 10), Int(10).power(digits.size - at))
  claim first * unit <= value_of_digits(digits, 10) < (first + 1) * unit

  if at < digits.size { digits_split(digits[..digits.size - 1], at) }
}
