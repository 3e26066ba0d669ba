// A frequency or a sample rate. It's an exact fraction, since any rounding could move a sample from
// one side of an edge to the other.
import json { Json }
import server/store

pub type Hertz = Decimal(3)

// These limits are far beyond what a potentiostat does. They keep the arithmetic in range.
pub type DecimalRate = Hertz where 0 < it <= 100_000_000
pub type Numerator = Int where 1 <= it <= 100_000_000_000
pub type Denominator = Int where 1 <= it <= 1_000_000

// In hertz. `new` puts it in lowest terms, so two rates are equal if their values are.
pub type Rate { pub readonly numerator: Numerator, pub readonly denominator: Denominator }
  claim is_in_range(@numerator, @denominator)

// Version 1 was a decimal.
pub Rate is store.Row {
  version = 2
  fn upgrade(take old: DecimalRate) -> Rate { Rate.of_decimal(old) }
}

// Whether the fraction is from 0.001 to 100,000,000.
fn is_in_range(numerator: Numerator, denominator: Denominator) -> Bool {
  denominator <= 1_000 * numerator and numerator <= 100_000_000 * denominator
}

pub spec fn Rate.is_exactly(self, numerator: Int, denominator: Int) -> Bool {
  @numerator * denominator == numerator * @denominator
}

pub fn Rate.new(numerator: Numerator, denominator: Denominator) -> Rate {
  require is_in_range(numerator, denominator)
  claim result.is_exactly(numerator, denominator)
  claim result.numerator.gcd(result.denominator) == 1

  common = numerator.gcd(denominator)
  proof leaves_no_common_factor(numerator, denominator)
  Rate { numerator: numerator / common, denominator: denominator / common }
}

proof fn leaves_no_common_factor(a: Numerator, b: Denominator) {
  spec common = a.gcd(b)
  claim (a / common).gcd(b / common) == 1

  spec left = (a / common).gcd(b / common)
  divides_product(a, common, left)
  divides_product(b, common, left)
  prove common % (common * left) == 0
}

proof fn divides_product(n: Int, first: Int, second: Int) {
  require n > 0, first > 0, second > 0, n % first == 0, n / first % second == 0
  claim n % (first * second) == 0

  prove n == n / first / second * (first * second)
}

pub fn Rate.of_decimal(hertz: DecimalRate) -> Rate {
  claim never panics
  claim result.is_exactly(hertz.units, 1_000)

  Rate(hertz.units, 1_000)
}

pub fn Rate.read(text: Str) -> Rate? { Rate.of_decimal(try DecimalRate.of(try Hertz.read(text))) }

// How a rate is shown. In JSON, a decimal is a number and a fraction is a string.
pub type Spelling = decimal(Hertz) | fraction(Text)
pub Spelling is Json { tag = :untagged }

// A rate is never shown rounded, so it's a fraction unless three decimal places hold it exactly.
pub fn Rate.spelling(self) -> Spelling {
  claim match result {
    :decimal(hertz) => @is_exactly(hertz.units, 1_000)
    :fraction(text) => text == "{@numerator}/{@denominator}"
  }

  if 1_000 * @numerator % @denominator == 0 {
    :decimal(Hertz.units(1_000 * @numerator / @denominator))
  } else {
    :fraction("{@numerator}/{@denominator}")
  }
}
