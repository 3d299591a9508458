const no_wheels = [false, false, false]

fn reading(cells: List<Text>, wheels: [Bool]) -> Reading { read_run(entries_of(cells, wheels)) }

test "a wheel's tray is estimated, whatever was typed there" {
  expect reading(["4", each("", "0", "99", "oops"), "8"], [false, true, false]).trays() == [
    Tray { weight: 400, is_estimated: false },
    Tray { weight: 600, is_estimated: true },
    Tray { weight: 800, is_estimated: false },
  ]
}

test "a spilled tray is estimated as a wheel's is, and an empty one isn't" {
  expect reading(["4", "x", "8"], no_wheels) == reading(["4", "", "8"], [false, true, false])
  expect reading(["4", "0", "8"], no_wheels).trays()?.get(1)
    == Tray { weight: 0, is_estimated: false }
}

test "a run with a blank, a slip or no catch isn't complete" {
  expect reading(["4", "", ""], no_wheels) == :flawed(:blank(2))
  expect reading(["4", "", "8o"], no_wheels) == :flawed(:unreadable(1))
  expect reading(["0", "x", "0"], no_wheels) == :flawed(:nothing_caught)
  expect reading(["1", "2", "3"], [true, true, true]) == :flawed(:too_few_weighed(0, 3))
}

test "too few weighed trays are reported after a slip or a blank, and before an empty run" {
  expect reading(["x", "8o", "x"], no_wheels) == :flawed(:unreadable(1))
  expect reading(["x", "", "x"], no_wheels) == :flawed(:blank(1))
  expect reading(["x", each("0", "8"), "x"], no_wheels) == :flawed(:too_few_weighed(1, 3))
}
