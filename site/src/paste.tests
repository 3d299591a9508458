import ./layout { Layout }
import ./sheet { Setting }

// Pastes into a row of five trays, the second of which is under a wheel.
fn pasted(text: Str, tray: Size) -> List<Text> {
  layout = Layout { spacing: 1, wheels: [false, true, false, false, false] }
  var sheet =
    Sheet.of(layout, [Setting { name: "", runs: [List.filled(5, "9")] }]) else panic("it fits")
  paste(edit sheet, 0, Cell { run: 0, tray }, runs_in(text))
  sheet.settings[0].runs.map(cells => cells.join("|"))
}

test "a whole run fills the row, however it's separated and wherever the cursor is" {
  text = each("1\t\t3\t4\t5\r\n", "1,,3,4,5", "1; ;3; 4;5", "1\n\n3\n4\n5\n")
  expect pasted(text, each(0, 3)) == ["1||3|4|5"]
}

test "a run that has no values for the wheels goes round them" {
  expect pasted("1 3  4 5", 0) == ["1|9|3|4|5"]
}

test "a column with decimal commas isn't split at them" {
  expect pasted("1,5\n2,5\n\n", 2) == ["9|9|1,5|2,5|9"]
}

test "a block starts at the cursor, and adds the runs that it needs" {
  expect pasted("1\t2\n\n3\t4\n", 3) == ["9|9|9|1|2", "|||3|4"]
}

test "a block that doesn't fit is refused" {
  expect pasted("1 2 3", 3) fails Misfit.too_wide(3, 2)
  expect pasted("1 2\n".repeat(13), 0) fails Misfit.too_many_runs
  expect pasted("1 2\n".repeat(12), 0).size == 12
}
