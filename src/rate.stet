// A frequency or a sample rate. It's an exact fraction, since any rounding could move a sample from
// one side of an edge to the other.
import json { Json }
import server/store

pub type Hertz = Decimal(3)

// These limits are far beyond what a potentiostat does. They keep the arithmetic in range.
pub type DecimalRate = Hertz where 0 < it <= 100_000_000
pub type Numerator = Int where 1 <= it <= 100_000_000_000
pub type Denominator = Int where 1 <= it <= 1_000_000

// In hertz. `new` puts it in lowest terms, so two rates are equal if their values are.
pub type Rate { pub readonly numerator: Numerator, pub readonly denominator: Denominator }
  claim is_in_range(@numerator, @denominator)

// Version 1 was a decimal.
pub Rate is store.Row {
  version = 2
  fn upgrade(take old: DecimalRate) -> Rate { Rate.of_decimal(old) }
}

// Whether the fraction is from 0.001 to 100,000,000.
fn is_in_range(numerator: Numerator, denominator: Denominator) -> Bool {
  denominator <= 1_000 * numerator and numerator <= 100_000_000 * denominator
}

pub spec fn Rate.is_exactly(self, numerator: Int, denominator: Int) -> Bool {
  @numerator * denominator == numerator * @denominator
}

pub spec fn Rate.is_in_lowest_terms(self) -> Bool { @numerator.gcd(@denominator) == 1 }

pub fn Rate.new(numerator: Numerator, denominator: Denominator) -> Rate {
  require is_in_range(numerator, denominator)
  claim result.is_exactly(numerator, denominator) and result.is_in_lowest_terms()

  common = numerator.gcd(denominator)
  proof leaves_no_common_factor(numerator, denominator)
  Rate { numerator: numerator / common, denominator: denominator / common }
}

pub fn Rate.of_decimal(hertz: DecimalRate) -> Rate {
  claim never panics
  claim result.is_exactly(hertz.units, 1_000) and result.is_in_lowest_terms()

  Rate(hertz.units, 1_000)
}

// Reads a decimal such as 12.5, or a fraction such as 1000/30.
pub fn Rate.read(text: Str) -> Rate? {
  claim never panics

  // Just the rates that the rules allow are read, and each is exactly what was typed.
  claim match typed_value(text) {
    some((top, bottom)) =>
      result is some(rate) and rate.is_exactly(top, bottom) and rate.is_in_lowest_terms()
    none => result is none
  }

  (before, after) = text.cut('/')
  below = after else return Rate.of_decimal(try DecimalRate.of(try Hertz.read(text)))
  numerator = try read_term(before)
  denominator = try read_term(below)
  if is_in_range(numerator, denominator) { Rate(numerator, denominator) } else { none }
}

type Term = Int where 1 <= it <= 1_000_000

fn read_term(text: Str) -> Term? { Term.of(try text.trim_chars(" ").parse_digits(10)) }

// The numerator and denominator that a text spells, if it's a rate that may be typed.
spec fn typed_value(text: Str) -> (Int, Int)? {
  if text.cut('/') is (before, some(after)) {
    top = try before.trim_chars(" ").parse_digits(10)
    bottom = try after.trim_chars(" ").parse_digits(10)
    is_allowed = 1 <= top <= 1_000_000 and 1 <= bottom <= 1_000_000 and 1_000 * top >= bottom
    if is_allowed { (top, bottom) } else { none }
  } else {
    hertz = try Hertz.read(text)
    if 0 < hertz <= 100_000_000 { (hertz.units, 1_000) } else { none }
  }
}

// How a rate is shown. In JSON, a decimal is a number and a fraction is a string.
pub type Spelling = decimal(Hertz) | fraction(Text)
pub Spelling is Json { tag = :untagged }

// A rate is never shown rounded, so it's a fraction unless three decimal places hold it exactly.
pub fn Rate.spelling(self) -> Spelling {
  claim match result {
    :decimal(hertz) => @is_exactly(hertz.units, 1_000)
    :fraction(text) => text == "{@numerator}/{@denominator}"
      and every units: Int { not @is_exactly(units, 1_000) }
  }

  if 1_000 * @numerator % @denominator == 0 {
    :decimal(Hertz.units(1_000 * @numerator / @denominator))
  } else {
    :fraction("{@numerator}/{@denominator}")
  }
}

// So an upload is a repeat of another if its rates have the same values, however they're spelled.
pub proof fn equal_values_are_equal(x: Rate, y: Rate) {
  require x.is_in_lowest_terms(), y.is_in_lowest_terms()
  claim (x == y) == x.is_exactly(y.numerator, y.denominator)

  if x.is_exactly(y.numerator, y.denominator) {
    divides_other(x.denominator, x.numerator, y.denominator, y.numerator)
    divides_other(y.denominator, y.numerator, x.denominator, x.numerator)
    prove x.denominator == y.denominator
  }
}

// If b/a is in lowest terms and equals d/c, then a divides c. This follows Euclid's algorithm.
proof fn divides_other(a: Int, b: Int, c: Int, d: Int) {
  require 0 < a <= 100_000_000_000, 0 <= b <= 100_000_000_000, c > 0, b * c == d * a, b.gcd(a) == 1
  decreases b
  claim c % a == 0

  if b > 0 {
    divides_other(b, a % b, d, c - a / b * d)
    prove c == d / b * a
  }
}

proof fn leaves_no_common_factor(a: Numerator, b: Denominator) {
  spec common = a.gcd(b)
  claim (a / common).gcd(b / common) == 1

  spec left = (a / common).gcd(b / common)
  divides_product(a, common, left)     // Whatever is left in both, times `common`, divides a.
  divides_product(b, common, left)     // It divides b too.
  prove common % (common * left) == 0  // So it divides `common` itself.
}

proof fn divides_product(n: Int, first: Int, second: Int) {
  require n > 0, first > 0, second > 0, n % first == 0, n / first % second == 0
  claim n % (first * second) == 0
}
