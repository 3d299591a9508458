fn sheet_of(runs: List<List<Text>>) -> Sheet {
  layout = Layout { spacing: 1, wheels: [false, true, false, false] }
  Sheet.of(layout, [Setting { name: "", runs }]) else panic("a run doesn't fit")
}

test "a setting's pattern has its complete runs, and no part of the others" {
  sheet = sheet_of([["1", "", "3", "4"], ["9", "", "", "9"], ["3", "0", "5", "0"]])
  expect sheet.pattern(0)?.totals == [400, 600, 800, 400]
  expect sheet.pattern(0)?.run_count == 2
  expect sheet_of([["9", "", "", "9"]]).pattern(0) is none
}

test "a wheel keeps its neighbours when the row is resized, to an odd size or an even one" {
  var sheet = sheet_of([["2", "0", "6", "9"]])
  expect sheet.resize(each(5, 6, 7, 150)) == 0
  wheel = sheet.layout.wheels.find(true) else panic("the wheel has gone")
  expect sheet.settings[0].runs[0][wheel - 1..wheel + 3] == ["2", "0", "6", "9"]
  expect sheet.resize(4) == 0 and sheet == sheet_of([["2", "0", "6", "9"]])
  expect sheet.resize(3) == 1 and sheet.layout.wheels == [true, false, false]
  expect sheet.settings[0].runs == [["0", "6", "9"]]
}

test "a saved sheet whose run has lost a cell isn't read" {
  saved = json.encode(sheet_of([["1", "", "3", "4"]]))
  expect json.try_decode<Sheet>(saved) is not none
  expect json.try_decode<Sheet>(saved.replace(`"3",`, "")) is none
}
