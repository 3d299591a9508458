fn circling(width: Width) -> Route { Route { driving: :circling, width } }
fn back_and_forth(width: Width) -> Route { Route { driving: :back_and_forth, width } }

// Each tray has a digit of its own, so a total shows which trays went into it.
const lopsided = [1, 10, 100, 1000, 10_000]

test "circling lays each pass's right edge over the next one's left" {
  expect circling(3).overlap(lopsided) == [1001, 10_010, 100]
}

test "driving back and forth lays right on right, and left on left" {
  expect back_and_forth(3).overlap(lopsided) == [11, 11, 100, 11_000, 11_000, 100]
}

test "a tray on the join between two passes is counted once by each" {
  expect back_and_forth(4).overlap(lopsided) == [2, 10, 100, 1000, 20_000, 1000, 100, 10]
}

test "a row may have no middle tray" {
  expect back_and_forth(2).overlap([1, 10, 100, 1000]) == [11, 11, 1100, 1100]
}

test "at a narrow width, passes beyond the nearest ones count too" {
  expect circling(2).overlap(lopsided) == [10_101, 1010]
  expect circling(1).overlap(lopsided) == [11_111]
}

test "passes that don't meet leave bare ground" {
  expect circling(4).overlap([5, 7]) == [5, 7, 0, 0]
}

// This drives over a long strip of ground, turning the row round at each headland if it should.
test "the repeat matches a field that's really driven" (row: List<u16>, width: Width, turns: Bool) {
  pattern = row.map(weight => Int(weight))
  route = if turns { back_and_forth(width) } else { circling(width) }
  run_up = 2 * pattern.size
  var ground = List.filled((run_up + 4) * width + pattern.size, 0)
  var facing = copy pattern
  for pass in 0..run_up + 4 {
    for tray, weight in facing { ground[pass * width + tray] += weight }
    if turns { facing.reverse() }
  }

  totals = route.overlap(pattern)
  for spot in 0..4 * width {
    expect ground[run_up * width + spot] == totals[spot % totals.size]
  }
}
