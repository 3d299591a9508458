// Moving through the grid by the keys, and typing in the cell that they reach.
import test_tabs { css, open_tab }
import ./helpers { entries, press_keys, saved_job, small_test_at_10m, small_test_at_4m }
import ./sheet { max_runs }

with test_tabs

test "Enter and the arrows move among the cells, and skip the wheels" {
  tab = open_tab("/")
  tab.press_in("Run 1, 2 m left", "enter")
  expect tab.is_focused("Run 1, centre")
  tab.press("down")
  tab.press("right")
  expect tab.is_focused("Run 2, 2 m right")
  tab.press("left")
  tab.press("up")
  tab.press("up")
  expect tab.is_focused("Run 1, centre")
  tab.press_in("Run 1, 15 m right", "enter")
  expect tab.is_focused("Run 2, 15 m left")
}

test "typing replaces the entry in a cell that the keys have moved to" {
  tab = open_tab("/")
  tab.press_in("Run 1, 2 m left", "enter")
  tab.press("7")
  tab.press("enter")
  expect tab.value("Run 1, centre") == "7"
}

test "an entry can be typed a key at a time" {
  tab = small_test_at_10m("1 2 4 3 2")
  tab.press_in("Run 1, 2 m left", "enter")
  for key in ["1", "2", ".", "5", "enter"] { tab.press(key) }
  expect tab.value("Run 1, centre") == "12.5"
}

test "Enter in the last cell moves on to Add a run, and another starts the next run" {
  tab = small_test_at_4m([""])
  tab.focus("Run 1, 4 m left")
  press_keys(tab, "0 enter 2 enter 1 0 enter 4 enter 1 enter")
  is_on_the_button = tab.is_focused("Add a run")
  press_keys(tab, "0 enter")
  expect entries(tab, 1) == ["0", "2", "10", "4", "1"] and tab.texts(css(".score")) == ["33.8%"]
  expect is_on_the_button and tab.is_focused("Run 2, 4 m left")
  expect entries(tab, 2) == ["", "", "", "", ""]
}

test "each catch goes in its own cell, and digits after the last go in none" {
  set_time_limit(120s)
  run_count = each(1, 2, max_runs - 1, max_runs)
  wheels = each("", "4 m right", "2 m right,4 m right", "4 m left,centre")
  tab = small_test_at_4m(List.filled(run_count, "9 9 9 9 9"))
  for place in wheels.split(',') {
    if not place.is_empty() { tab.click("Wheel at {place}") }
  }

  // The last two runs are typed over, with 1, 2, 3 and so on.
  var expected = copy saved_job(tab).sheet.settings[0].runs, typed = 0
  for run in max(0, run_count - 2)..run_count {
    for tray, is_wheel in saved_job(tab).sheet.layout.wheels {
      if is_wheel { continue }
      if typed == 0 { tab.focus(css("#cell-{run}-{tray}")) }
      typed += 1
      for digit in "{typed}".chars { tab.press("{digit}") }
      tab.press("enter")
      expected[run][tray] = "{typed}"
    }
  }

  expect saved_job(tab).sheet.settings[0].runs == expected
  press_keys(tab, "7 7 enter")
  if run_count < max_runs { expected.push(List.filled(5, "")) }
  expect saved_job(tab).sheet.settings[0].runs == expected
  expect tab.count(css("input:focus")) == Int(run_count < max_runs)
}
