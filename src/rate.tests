test "any decimal is read, and shown as it was" (hertz: DecimalRate) {
  expect Rate.read(hertz.text()) == Rate.of_decimal(hertz)
  expect Rate.of_decimal(hertz).spelling() == :decimal(hertz)
}

test "a rate is shown as a fraction only if three places can't hold it" {
  expect Rate(50, 2).spelling() == :decimal(25) and Rate(3, 24).spelling() == :decimal(0.125)
  expect Rate(1_000, 30).spelling() == :fraction("100/3")
  expect Rate(1, 16).spelling() == :fraction("1/16")
}

test "a fraction may have spaces around its slash, and reach its limits" {
  expect Rate.read(each("1000/30", "100 / 3", "100/  3", "0100/03")) == Rate(100, 3)
  expect Rate.read("1/1000") == Rate.read("0.001") and Rate.read("1000/1000000") == Rate(1, 1_000)
  expect Rate.read("1000000/1") == Rate(1_000_000, 1)
}

test "any other fraction is refused" {
  expect Rate.read(each("+100/3", "100/+3", "1e2/3", "100/3.0", "1 0/3", "/3", "/", "100\t/3"))
    is none
  expect Rate.read(each("2000/1000001", "999/999001", "99999999999999999999/3")) is none
}

type SmallTerm = Int where 1 <= it <= 1_000

test "a rate is its value, however it's spelled" (
  top: SmallTerm,
  bottom: SmallTerm,
  factor: SmallTerm,
) {
  expect Rate.read("{top * factor}/{bottom * factor}") == Rate(top, bottom)
}

test "what's shown of any fraction reads back as the same rate" (top: Term, bottom: Term) {
  rate = Rate.read("{top}/{bottom}") else return
  match rate.spelling() {
    :decimal(hertz) => expect Rate.read(hertz.text()) == rate
    :fraction(text) => expect Rate.read(text) == rate
  }
}
