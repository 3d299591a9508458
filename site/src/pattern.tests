import ./entry { Catch }
import ./estimate { fill_gaps }

fn pattern(rows: [List<Catch?>]) -> Pattern {
  Pattern.of(rows.map(row => fill_gaps(row)), rows[0].size) else panic("nothing was caught")
}

test "runs are added tray by tray, and a tray is marked if any run estimated it" {
  both = pattern([[100, none, 300], [200, 500, 0]])
  expect both.totals == [300, 700, 300]
  expect both.has_estimate == [false, true, false]
  expect both.average(both.totals[1]) == 3.5
}

test "with no runs there's no pattern" { expect Pattern.of([], 3) is none }

test "the middle tray counts half to each side" {
  expect pattern([[10, 60, 30]]).left_percent() == 40
  expect pattern([[10, 10, 10, 0]]).left_percent() == 67
}

test "a pattern is cut off if either end tray is over a tenth of the fullest" {
  expect not pattern([[10, 100, 10]]).is_cut_off()
  expect pattern([[11, 100, 0]]).is_cut_off() and pattern([[0, 100, 11]]).is_cut_off()
}
