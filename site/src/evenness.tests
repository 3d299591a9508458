test "the CV is the standard deviation over the mean" {
  expect variation([7, 7, 7]) == 0
  expect variation([2, 4, 4, 4, 5, 5, 7, 9]) == 400
  expect variation([0, 10]) == 1000
}

test "a CV that's just over a figure isn't rounded down to it" {
  expect variation([85_000, 115_000]) == 150
  expect variation([84_999, 115_001]) == 151
}

test "the CV agrees with the textbook's formula" (first: u16, rest: List<u16>) {
  totals = [Int(first) + 1] + rest.map(total => Int(total))
  mean = F64(totals.sum()) / F64(totals.size)
  squares = totals.sum(total => (F64(total) - mean) * (F64(total) - mean))
  tenths = 1000.0 * (squares / F64(totals.size)).sqrt() / mean
  expect tenths - 0.000_001 <= F64(variation(totals)) < tenths + 1.000_001
}
