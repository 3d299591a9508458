import ./helpers { pasted }

test "a whole run fills the row, however it's separated and wherever the cursor is" {
  text = each("1\t\t3\t4\t5\r\n", "1,,3,4,5", "1; ;3; 4;5", "1\n\n3\n4\n5\n")
  expect pasted(text, each(0, 3)) == ["1||3|4|5"]
}

test "a run that has no values for the wheels goes round them" {
  expect pasted("1 3  4 5", each(0, 2, 4)) == ["1|9|3|4|5"]
}

test "part of a run stays at the cursor, even if it's as long as a run without its wheels" {
  expect pasted("4\t0\t4\t1", 1, wheels: [false, false, true, false, false]) == ["9|4|0|4|1"]
}

test "a block starts at the cursor, and adds the runs that it needs" {
  expect pasted("1\t2\n\n3\t4\n", 3) == ["9|9|9|1|2", "|||3|4"]
}

test "a block that doesn't fit is refused" {
  expect pasted("1 2 3", 3) fails Misfit.too_wide(3, 2)
  expect pasted("1 2\n".repeat(13), 0) fails Misfit.too_many_runs
  expect pasted("1 2\n".repeat(12), 0).size == 12
}
