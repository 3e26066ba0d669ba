test "a number may have a sign, any decimals and an exponent" {
  for text in [
    "9.000e-9", "+9E-009", "0.000000009", ".9e-8", "9.e-9", "900e-11", "0.00000000009e+2",
  ] {
    expect read(text, 12) == :rounded(9000)
  }

  expect read("0.{"0".repeat(2_000)}7e2001", 0) == :rounded(7)
  expect read("-7{"0".repeat(2_000)}e-2000", 3) == :rounded(-7000)
}

test "a tie goes away from zero, and a number that's just short of one doesn't" {
  expect read("1.005e-10", 12) == :rounded(101) and read("-4.95e-11", 12) == :rounded(-50)
  expect read("0.5", 0) == :rounded(1) and read("-5e-1", 0) == :rounded(-1)
  expect read("-4.0499999999999999999999e-11", 12) == :rounded(-40)
  expect read("0.4{"9".repeat(100)}", 0) == :rounded(0) and read("5e-2", 0) == :rounded(0)
}

test "an exponent may be of any size" {
  huge = each("400", "999999999", "9".repeat(40))
  expect read("1e-{huge}", 12) == :rounded(0) and read("-0.0e{huge}", 12) == :rounded(0)
  expect read("1e{huge}", 12) == :too_large and read("-1e{huge}", 0) == :too_large
}

test "a number may reach the limit, but not pass it" {
  expect read("1e27", 9) == :rounded(max_units) and read("-1e36", 0) == :rounded(-max_units)
  expect read("{max_units}.4", 0) == :rounded(max_units) and read("{max_units}.5", 0) == :too_large
}

test "anything else isn't a number" {
  text = each(
    "",
    ".",
    "-",
    "e5",
    "1e",
    "1e+",
    "--1",
    "NaN",
    "inf",
    "0x10",
    "1_000",
    "1 0",
    " 1",
    "1.2.3",
  )
  expect read(text, 12) is none
}

type SmallPower = Int where -6 <= it <= 2
type Decimals = Int where 0 <= it <= 6

test "matches the rounding of a quotient" (
  digits: i16,
  decimals: Decimals,
  power: SmallPower,
  places: Places,
) {
  shift = power + places - decimals
  (top, bottom) = (digits * Int(10).pow(max(shift, 0)), Int(10).pow(max(-shift, 0)))
  size = top.abs() / bottom + if 2 * (top.abs() % bottom) >= bottom { 1 } else { 0 }
  expect read("{decimal.text(digits, decimals)}e{power}", places) == :rounded(top.sign() * size)
}
