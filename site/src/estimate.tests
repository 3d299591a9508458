fn weights(row: [Catch?]) -> List<Int> { fill_gaps(row).map(tray => tray.weight) }

test "one missing tray is halfway between its neighbours" {
  expect weights([100, 400, none, 800, 100]) == [100, 400, 600, 800, 100]
  expect fill_gaps([400, none, 800]).map(tray => tray.is_estimated) == [false, true, false]
}

test "a wider gap is bridged by a straight line" {
  expect weights([300, none, none, 900]) == [300, 500, 700, 900]
  expect weights([900, none, none, 300]) == [900, 700, 500, 300]
}

test "each wheel's tray is estimated from its own neighbours" {
  expect weights([200, none, 1000, none, 400]) == [200, 600, 1000, 700, 400]
}

test "a missing tray at the end of a row takes after its one neighbour" {
  expect weights([none, none, 50, 70, none]) == [50, 50, 50, 70, 70]
}

test "a trace isn't rounded away" { expect weights([0, none, none, 1]) == [0, 1, 1, 1] }

test "a row is estimated the same from either end" (row: List<Catch?>) {
  if row.all(tray => tray is none) { return }
  expect weights(row.reversed()) == weights(row).reversed()
}
