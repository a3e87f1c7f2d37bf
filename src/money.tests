test "a tied spare cent goes to the earliest part" {
  expect split(1.00, [1, 1, 1]) == [0.34, 0.33, 0.33]
}

test "a spare cent goes to the part that rounding cut the most" {
  expect split(1.00, [1, 0, 2]) == [0.33, 0.00, 0.67]
}

test "the largest amounts and weights can be split" {
  most = Int.max_value()
  expect split(Money.units(most), [most, most])
    == [Money.units(most / 2 + 1), Money.units(most / 2)]
}

test "a result that doesn't fit is refused" {
  most = Money.units(Int.max_value())
  expect plus(most, 0.01) fails Problem.too_large
  expect minus(-most, 0.02) fails Problem.too_large
  expect times(most, 2) fails Problem.too_large
  expect times(most, -1) == -most
}
