test "a weight is read to a hundredth of a gram" {
  expect Entry.parse("12") == :caught(1200)
  expect Entry.parse(" 12.05 ") == :caught(1205)
  expect Entry.parse("12,5") == :caught(1250)
  expect Entry.parse(".5") == :caught(50)
  expect Entry.parse("5.") == :caught(500)
  expect Entry.parse("9999.99") == :caught(999_999)
}

test "an empty tray, a blank and a tray that's left out are all different" {
  expect Entry.parse("0") == :caught(0)
  expect Entry.parse("  ") == :blank
  expect Entry.parse("x") == :left_out and Entry.parse("X") == :left_out
}

test "a slip isn't taken for a weight" {
  slip = each("-", "-3", "1.2.3", "12g", "1o", ".", "1,234", "0.001", "10000", "1 2", "1e2", "5..")
  expect Entry.parse(slip) == :unreadable
}

test "a comma that may mark the thousands isn't taken for a decimal point" {
  expect Entry.parse(each("1,200", "1,000", "2,050")) == :unreadable
  expect Entry.parse("1,20") == :caught(120) and Entry.parse("1.200") == :caught(120)
}

test "every weight reads back" (weight: Catch) {
  expect Entry.parse("{weight / 100}.{(weight % 100).zero_pad(2)}") == :caught(weight)
  expect Entry.parse("{weight / 100},{(weight % 100).zero_pad(2)}") == :caught(weight)
}
