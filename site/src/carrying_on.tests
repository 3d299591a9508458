// A catch holds just what was typed for it, when the dealer types past the last cell or is
// interrupted.
import test_tabs { BrowserTab, css, open_tab }
import ./helpers { entries, saved_job, with_runs }
import ./sheet { max_runs }

with test_tabs

fn press_keys(tab: BrowserTab, keys: Str) {
  for key in keys.words() { tab.press(key) }
}

test "Enter in the last cell moves on to Add a run, and another starts the next run" {
  tab = with_runs([""])
  tab.focus("Run 1, 4 m left")
  press_keys(tab, "0 enter 2 enter 1 0 enter 4 enter 1 enter")
  is_on_the_button = tab.is_focused("Add a run")
  press_keys(tab, "0 enter")
  expect entries(tab, 1) == ["0", "2", "10", "4", "1"] and tab.texts(css(".score")) == ["33.8%"]
  expect is_on_the_button and tab.is_focused("Run 2, 4 m left")
  expect entries(tab, 2) == ["", "", "", "", ""]
}

test "each catch goes in its own cell, and digits after the last go in none" {
  set_time_limit(120s)
  run_count = each(1, 2, max_runs - 1, max_runs)
  wheels = each("", "4 m right", "2 m right,4 m right", "4 m left,centre")
  tab = with_runs(List.filled(run_count, "9 9 9 9 9"))
  for place in wheels.split(',') {
    if not place.is_empty() { tab.click("Wheel at {place}") }
  }

  // The last two runs are typed over, with 1, 2, 3 and so on.
  var expected = copy saved_job(tab).sheet.settings[0].runs, typed = 0
  for run in max(0, run_count - 2)..run_count {
    for tray, is_wheel in saved_job(tab).sheet.layout.wheels {
      if is_wheel { continue }
      if typed == 0 { tab.focus(css("#cell-{run}-{tray}")) }
      typed += 1
      for digit in "{typed}".chars { tab.press("{digit}") }
      tab.press("enter")
      expected[run][tray] = "{typed}"
    }
  }

  expect saved_job(tab).sheet.settings[0].runs == expected
  press_keys(tab, "7 7 enter")
  if run_count < max_runs { expected.push(List.filled(5, "")) }
  expect saved_job(tab).sheet.settings[0].runs == expected
  expect tab.count(css("input:focus")) == Int(run_count < max_runs)
}

// A browser sends these to the field that has the cursor, and leaves the cursor there. `hide` alone
// sends neither.
fn look_away(tab: BrowserTab, field: Str, meanwhile: fn()) {
  tab.fire_event(field, "blur")
  tab.hide()
  meanwhile()
  tab.show()
  tab.fire_event(field, "focus")
}

test "a catch can be finished after a look at another tab" {
  set_time_limit(120s)
  tab = open_tab("/")
  tab.click("Run 2, 4 m left")
  tab.press("1")
  look_away(tab, "Run 2, 4 m left", () => expect open_tab("/").value("Run 2, 4 m left") == "1")
  press_keys(tab, "0 . 7 enter")
  expect tab.value("Run 2, 4 m left") == "10.7" and tab.texts(css(".score")) == ["20.9%"]
}

// Printing saves it in the same way, but a test's print styles take the cursor out of the grid.
test "a catch that was saved half typed can be put back as it was" {
  set_time_limit(120s)
  tab = open_tab("/")
  tab.click("Run 2, 4 m left")
  press_keys(tab, "1 2")
  tab.hide()
  tab.show()
  press_keys(tab, "backspace 1 enter")
  expect tab.value("Run 2, 4 m left") == "11" and tab.texts(css(".score")) == ["20.9%"]
}
