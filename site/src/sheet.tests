fn sheet_of(runs: List<List<Text>>) -> Sheet {
  layout = Layout { spacing: 1, wheels: [false, true, false, false] }
  Sheet.of(layout, [Setting { name: "", runs }]) else panic("a run doesn't fit")
}

test "a setting's pattern has its complete runs, and no part of the others" {
  sheet = sheet_of([["1", "", "3", "4"], ["9", "", "", "9"], ["3", "0", "5", "0"]])
  expect sheet.pattern(0)?.totals == [400, 600, 800, 400]
  expect sheet.pattern(0)?.run_count == 2
  expect sheet_of([["9", "", "", "9"]]).pattern(0) is none
}

test "a wheel keeps its neighbours when the row is resized, to an odd size or an even one" {
  var sheet = sheet_of([["2", "0", "6", "9"]])
  expect sheet.resize(each(5, 6, 7, 150)) == 0
  wheel = sheet.layout.wheels.find(true) else panic("the wheel has gone")
  expect sheet.settings[0].runs[0][wheel - 1..wheel + 3] == ["2", "0", "6", "9"]
  expect sheet.resize(4) == 0 and sheet == sheet_of([["2", "0", "6", "9"]])
  expect sheet.resize(3) == 1 and sheet.layout.wheels == [true, false, false]
  expect sheet.settings[0].runs == [["0", "6", "9"]]
}

test "a saved sheet whose run has lost a cell isn't read" {
  saved = json.encode(sheet_of([["1", "", "3", "4"]]))
  expect json.try_decode<Sheet>(saved) is not none
  expect json.try_decode<Sheet>(saved.replace(`"3",`, "")) is none
}

fn three_runs() -> Sheet {
  sheet_of([["1", "", "3", "4"], ["9", "", "9", "x"], ["3", "0", "5", "0"]])
}

test "a run that's set aside is no part of the pattern, until it's brought back" {
  var sheet = three_runs()
  sheet.toggle_set_aside(0, 1)
  expect sheet.pattern(0)?.totals == [400, 600, 800, 400]
  expect sheet.pattern(0)?.has_estimate == [false, true, false, false]
  sheet.toggle_set_aside(0, 1)
  expect sheet == three_runs()
  for run in 0..3 { sheet.toggle_set_aside(0, run) }
  expect sheet.pattern(0) is none
}

test "a mark stays with its run, and goes when the run does" {
  var sheet = three_runs()
  sheet.toggle_set_aside(0, 1)
  _ = sheet.resize(6)
  sheet.add_run(0)
  (removed, left) = each((0, Set.of([0])), (1, Set<Int>()), (2, Set.of([1])))
  sheet.remove_run(0, removed)
  expect sheet.settings[0].set_aside == left
}

test "the blank run that takes the place of the only one isn't set aside" {
  var sheet = sheet_of([["1", "", "3", "4"]])
  sheet.toggle_set_aside(0, 0)
  sheet.remove_run(0, 0)
  expect sheet == sheet_of([["", "", "", ""]])
}

test "a saved sheet keeps its marks, and isn't read if one has no run" {
  var sheet = three_runs()
  sheet.toggle_set_aside(0, 2)
  saved = json.encode(sheet)
  expect json.try_decode<Sheet>(saved) == sheet
  expect json.try_decode<Sheet>(saved.replace(`,"set_aside":[2]`, "")) == three_runs()
  expect json.try_decode<Sheet>(saved.replace("[2]", each("[3]", "[-1]"))) is none
}

test "turning a run round moves its entries as they were typed, and no wheel or mark" {
  var sheet = sheet_of([["1", "", "3", "4"], ["2,50", "X", "1o", ""]])
  var expected = sheet_of([["1", "", "3", "4"], ["", "1o", "X", "2,50"]])
  sheet.toggle_set_aside(0, 1)
  expected.toggle_set_aside(0, 1)
  lopsided = copy sheet
  expect not sheet.turn_round(0, 1)
  expect sheet == lopsided

  sheet.toggle_wheel(2)
  expected.toggle_wheel(2)
  before = copy sheet
  expect sheet.turn_round(0, 1)
  expect sheet == expected
  expect sheet.turn_round(0, 1)
  expect sheet == before
}
