// A catch holds just what was typed for it, when the dealer types past the last cell or is
// interrupted.
import test_tabs { BrowserTab, css, open_tab }
import ./helpers { enter, entries, saved_job, storage_key, with_runs }
import ./sheet { max_runs }

with test_tabs

fn press_keys(tab: BrowserTab, keys: Str) {
  for key in keys.words() { tab.press(key) }
}

test "Enter in the last cell moves on to Add a run, and another starts the next run" {
  tab = with_runs([""])
  tab.focus("Run 1, 4 m left")
  press_keys(tab, "0 enter 2 enter 1 0 enter 4 enter 1 enter")
  is_on_the_button = tab.is_focused("Add a run")
  press_keys(tab, "0 enter")
  expect entries(tab, 1) == ["0", "2", "10", "4", "1"] and tab.texts(css(".score")) == ["33.8%"]
  expect is_on_the_button and tab.is_focused("Run 2, 4 m left")
  expect entries(tab, 2) == ["", "", "", "", ""]
}

test "each catch goes in its own cell, and digits after the last go in none" {
  set_time_limit(120s)
  run_count = each(1, 2, max_runs - 1, max_runs)
  wheels = each("", "4 m right", "2 m right,4 m right", "4 m left,centre")
  tab = with_runs(List.filled(run_count, "9 9 9 9 9"))
  for place in wheels.split(',') {
    if not place.is_empty() { tab.click("Wheel at {place}") }
  }

  // The last two runs are typed over, with 1, 2, 3 and so on.
  var expected = copy saved_job(tab).sheet.settings[0].runs, typed = 0
  for run in max(0, run_count - 2)..run_count {
    for tray, is_wheel in saved_job(tab).sheet.layout.wheels {
      if is_wheel { continue }
      if typed == 0 { tab.focus(css("#cell-{run}-{tray}")) }
      typed += 1
      for digit in "{typed}".chars { tab.press("{digit}") }
      tab.press("enter")
      expected[run][tray] = "{typed}"
    }
  }

  expect saved_job(tab).sheet.settings[0].runs == expected
  press_keys(tab, "7 7 enter")
  if run_count < max_runs { expected.push(List.filled(5, "")) }
  expect saved_job(tab).sheet.settings[0].runs == expected
  expect tab.count(css("input:focus")) == Int(run_count < max_runs)
}

// A browser sends these to the field that has the cursor, and leaves the cursor there. `hide` alone
// sends neither.
fn look_away(tab: BrowserTab, field: Str, meanwhile: fn()) {
  tab.fire_event(field, "blur")
  tab.hide()
  meanwhile()
  tab.show()
  tab.fire_event(field, "focus")
}

test "a catch can be finished after a look at another tab" {
  set_time_limit(120s)
  tab = open_tab("/")
  tab.click("Run 2, 4 m left")
  tab.press("1")
  look_away(tab, "Run 2, 4 m left", () => expect open_tab("/").value("Run 2, 4 m left") == "1")
  press_keys(tab, "0 . 7 enter")
  expect tab.value("Run 2, 4 m left") == "10.7" and tab.texts(css(".score")) == ["20.9%"]
}

// Printing saves it in the same way, but a test's print styles take the cursor out of the grid.
test "a catch that was saved half typed can be put back as it was" {
  set_time_limit(120s)
  tab = open_tab("/")
  tab.click("Run 2, 4 m left")
  press_keys(tab, "1 2")
  tab.hide()
  tab.show()
  press_keys(tab, "backspace 1 enter")
  expect tab.value("Run 2, 4 m left") == "11" and tab.texts(css(".score")) == ["20.9%"]
}

// A phone may hide a tab without taking the focus, and another window takes it without hiding it.
type Interruption = another_tab | hidden | another_window | another_tab_twice

fn interrupt(tab: BrowserTab, field: Str, interruption: Interruption) {
  match interruption {
    :another_tab => look_away(tab, field, () => {})
    :another_tab_twice => for _ in 0..2 {
      look_away(tab, field, () => {})
    }
    :another_window => for event in ["blur", "focus"] { tab.fire_event(field, event) }
    :hidden => {
      tab.hide()
      tab.show()
    }
  }
}

test "an interruption before any key makes no difference to the catch" {
  set_time_limit(120s)
  (keys, expected) = each(("1 0 . 7", "10.7"), ("1 1", "11"), ("backspace 4 5 left 3", "435"))
  (at, interruption) = (each(0..=keys.words().list().size), each(Interruption.all))
  tab = with_runs(["0 2 11 4 1"])
  tab.press_in("Run 1, 2 m left", "enter")
  for position, key in "{keys} enter".words().list() {
    if position == at { interrupt(tab, "Run 1, centre", interruption) }
    tab.press(key)
  }

  expect saved_job(tab).sheet.settings[0].runs == [["0", "2", expected, "4", "1"]]
}

test "after a look at another tab, clicking or moving into the cell still selects its entry" {
  tab = with_runs(["0 2 11 4 1"])
  tab.type("Run 1, centre", "1")
  look_away(tab, "Run 1, centre", () => {})
  match each("keys", "Run 1, 2 m left", "Circling") {
    "keys" => press_keys(tab, "enter left")
    elsewhere => for target in [elsewhere, "Run 1, centre"] { tab.click(target) }
  }

  press_keys(tab, "7 enter")
  expect entries(tab, 1) == ["0", "2", "7", "4", "1"]
}

test "digits aren't joined on to an entry that another tab has put in the cell" {
  tab = with_runs(["0 2 11 4 1"])
  tab.type("Run 1, centre", "1")
  look_away(tab, "Run 1, centre", () => enter(open_tab("/"), "Run 1, centre", "8"))
  press_keys(tab, "7 enter")
  expect entries(tab, 1) == ["0", "2", "7", "4", "1"]
}

// Before the blur, a browser also sends a change for what has been typed.
fn look_away_from_trays(tab: BrowserTab) {
  tab.fire_event("Trays", "change")
  look_away(tab, "Trays", () => {})
}

test "half a number of trays doesn't cut the row during a look at another tab" {
  set_time_limit(120s)
  tab = open_tab("/")
  catches = entries(tab, 1)
  tab.type("Trays", "3")
  look_away_from_trays(tab)
  press_keys(tab, "3 enter")
  expect entries(tab, 1) == [""] + catches + [""]
}

test "after a look at another tab, Trays does what it would have done" {
  set_time_limit(120s)
  keys = each("enter", "tab", "0 enter", "0 0 enter", "0 0 tab", "backspace tab", "ctrl+z tab")
  outcomes = [false, true].map(is_interrupted => {
    tab = with_runs(["0 2 10 4 1"])
    tab.type("Trays", "3")
    if is_interrupted { look_away_from_trays(tab) }
    press_keys(tab, keys)
    outcome = (saved_job(tab).sheet, tab.value("Trays"))
    tab.store(:local, storage_key, none)
    tab.close()
    outcome
  })

  expect outcomes[0] == outcomes[1]
}
