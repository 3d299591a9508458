import ./words { tray_place, width_text }

fn row(tray_count: TrayCount, spacing: Spacing) -> Layout {
  Layout { spacing, wheels: List.filled(tray_count, false) }
}

fn places(layout: Layout) -> List<Text> {
  List.filled_by(layout.tray_count(), tray => tray_place(tray, layout))
}

test "a row is centred on the tractor, with or without a middle tray" {
  expect places(row(3, 1.5)) == ["1.5 m left", "centre", "1.5 m right"]
  expect places(row(4, 0.25)) == ["0.375 m left", "0.125 m left", "0.125 m right", "0.375 m right"]
}

test "a width is shown in metres" {
  expect width_text(40, row(50, 0.5)) == "20" and width_text(21, row(50, 0.5)) == "10.5"
}

test "a distance snaps to a width that the row can score" {
  expect row(10, 2).width_near(12.9) == 6 and row(10, 2).width_near(13) == 7
  expect row(10, 2).width_near(0) == 2 and row(10, 2).width_near(99) == 10
}

test "a row grows and shrinks about its middle" {
  expect recentred([1, 2, 3], 5, 0) == [0, 1, 2, 3, 0]
  expect recentred([1, 2, 3, 4, 5], 3, 0) == [2, 3, 4]
  expect recentred(recentred([1, 2, 3], 4, 0), 5, 0) == [0, 1, 2, 3, 0]
}
