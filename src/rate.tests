test "any decimal is read, and shown as it was" (hertz: DecimalRate) {
  expect Rate.read(hertz.text()) == Rate.of_decimal(hertz)
  expect Rate.of_decimal(hertz).spelling() == :decimal(hertz)
}

test "a rate is shown as a fraction only if three places can't hold it" {
  expect Rate(50, 2).spelling() == :decimal(25) and Rate(3, 24).spelling() == :decimal(0.125)
  expect Rate(1_000, 30).spelling() == :fraction("100/3")
  expect Rate(1, 16).spelling() == :fraction("1/16")
}
