import ./run { entries_of, read_run }

// Each odd catch among these runs, as its run, its tray, its weight and twice its median.
fn odd_in(runs: [Str]) -> List<(Int, Int, Int, Int)> {
  counted = runs.map(run => {
    cells = run.words().map(typed => Text(typed))
    read_run(entries_of(cells, cells.map(_ => false))).trays()
  })

  odd_catches(counted, 5)
    .map(odd => (Int(odd.cell.run), Int(odd.cell.tray), Int(odd.weight), odd.twice_median))
}

test "a catch is odd once it's over a third of the largest median from its own" {
  expect odd_in(["0 3 6 3 0", "0 3 6 3 0", each("0 5 6 3 0", "0 1 6 3 0")]).is_empty()
  expect odd_in(["0 3 6 3 0", "0 3 6 3 0", "0 5.01 6 3 0"]) == [(2, 1, 501, 600)]
  expect odd_in(["0 0.99 6 3 0", "0 3 6 3 0", "0 3 6 3 0"]) == [(0, 1, 99, 600)]
}

test "with one run nothing is odd, and with two, both catches are" {
  expect odd_in(["0 30 6 3 0"]).is_empty()
  expect odd_in(["0 3 6 3 0", "0 30 6 3 0"]) == [(0, 1, 300, 3300), (1, 1, 3000, 3300)]
}

// The catches at the left are 2.005 from their median. A third of 6.015 is just that.
test "a median that's halfway between two hundredths isn't rounded" {
  expect odd_in(["0 3 6.01 3 0", "4.01 3 6.02 3 0"]).is_empty()
  expect odd_in(["0 3 6.01 3 0", "4.01 3 6.01 3 0"]) == [(0, 0, 0, 401), (1, 0, 401, 401)]
}

test "an estimate is never odd, and is in no median" {
  expect odd_in(["0 3 6 3 0", "0 3 x 3 0", "0 3 6 3 0"]).is_empty()
  expect odd_in(["0 3 x 3 0", "0 3 x 3 0", "0 3 60 3 0"]).is_empty()
  expect odd_in(["0 3 x 3 0", "0 3 x 3 0", "0 3 x 4.01 0"]) == [(2, 3, 401, 600)]
}

test "a run that isn't counted has no odd catch and is in no median, but keeps its number" {
  expect odd_in(["0 90 6o 3 0", "0 90 6o 3 0", "0 3 6 3 0"]).is_empty()
  expect odd_in(["0 90 6o 3 0", "0 3 6 3 0", "0 3 6 3 9", "0 3 6 3 0"]) == [(2, 4, 900, 0)]
  expect odd_in(["0 90 6o 3 0"]).is_empty()
}

test "if every median is zero, any catch is odd" {
  expect odd_in(["0 0 1 0 0", "0 1 0 0 0", "0.01 0 0 0 0"])
    == [(0, 2, 100, 0), (1, 1, 100, 0), (2, 0, 1, 0)]
}
