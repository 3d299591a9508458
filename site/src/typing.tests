// What becomes of a half-typed field when the dealer is interrupted, or leaves the page.
import test_tabs { BrowserTab, css, open_tab }
import ./example { example_job }
import ./helpers {
  choose, click_elsewhere, enter, entries, example_name, press_keys, saved_job, saved_runs,
  small_test_at_10m, small_test_at_4m, storage_key,
}

with test_tabs

// A browser sends these to the field that has the cursor, and leaves the cursor there. `hide` alone
// sends neither.
fn look_away(tab: BrowserTab, field: Str, meanwhile: fn()) {
  tab.fire_event(field, "blur")
  tab.hide()
  meanwhile()
  tab.show()
  tab.fire_event(field, "focus")
}

test "a catch can be finished after a look at another tab" {
  set_time_limit(120s)
  tab = open_tab("/")
  tab.click("Run 2, 4 m left")
  tab.press("1")
  look_away(tab, "Run 2, 4 m left", () => expect open_tab("/").value("Run 2, 4 m left") == "1")
  press_keys(tab, "0 . 7 enter")
  expect tab.value("Run 2, 4 m left") == "10.7" and tab.texts(css(".score")) == ["20.9%"]
}

// Printing saves it in the same way, but a test's print styles take the cursor out of the grid.
test "a catch that was saved half typed can be put back as it was" {
  set_time_limit(120s)
  tab = open_tab("/")
  tab.click("Run 2, 4 m left")
  press_keys(tab, "1 2")
  tab.hide()
  tab.show()
  press_keys(tab, "backspace 1 enter")
  expect tab.value("Run 2, 4 m left") == "11" and tab.texts(css(".score")) == ["20.9%"]
}

// A phone may hide a tab without taking the focus, and another window takes it without hiding it.
type Interruption = another_tab | hidden | another_window | another_tab_twice

fn interrupt(tab: BrowserTab, field: Str, interruption: Interruption) {
  match interruption {
    :another_tab => look_away(tab, field, () => {})
    :another_tab_twice => for _ in 0..2 {
      look_away(tab, field, () => {})
    }
    :another_window => for event in ["blur", "focus"] { tab.fire_event(field, event) }
    :hidden => {
      tab.hide()
      tab.show()
    }
  }
}

test "an interruption before any key makes no difference to the catch" {
  set_time_limit(120s)
  (keys, expected) = each(("1 0 . 7", "10.7"), ("1 1", "11"), ("backspace 4 5 left 3", "435"))
  (at, interruption) = (each(0..=keys.words().list().size), each(Interruption.all))
  tab = small_test_at_4m(["0 2 11 4 1"])
  tab.press_in("Run 1, 2 m left", "enter")
  for position, key in "{keys} enter".words().list() {
    if position == at { interrupt(tab, "Run 1, centre", interruption) }
    tab.press(key)
  }

  expect saved_job(tab).sheet.settings[0].runs == [["0", "2", expected, "4", "1"]]
}

test "after a look at another tab, clicking or moving into the cell still selects its entry" {
  tab = small_test_at_4m(["0 2 11 4 1"])
  tab.type("Run 1, centre", "1")
  look_away(tab, "Run 1, centre", () => {})
  match each("keys", "Run 1, 2 m left", "Circling") {
    "keys" => press_keys(tab, "enter left")
    elsewhere => for target in [elsewhere, "Run 1, centre"] { tab.click(target) }
  }

  press_keys(tab, "7 enter")
  expect entries(tab, 1) == ["0", "2", "7", "4", "1"]
}

test "digits aren't joined on to an entry that another tab has put in the cell" {
  tab = small_test_at_4m(["0 2 11 4 1"])
  tab.type("Run 1, centre", "1")
  look_away(tab, "Run 1, centre", () => enter(open_tab("/"), "Run 1, centre", "8"))
  press_keys(tab, "7 enter")
  expect entries(tab, 1) == ["0", "2", "7", "4", "1"]
}

test "after a look at another tab, Ctrl+Z takes back half a catch, and a target can be finished" {
  set_time_limit(120s)
  tab = open_tab("/")
  tab.click("Run 2, 4 m left")
  tab.press("1")
  look_away(tab, "Run 2, 4 m left", () => {})
  tab.press("ctrl+z")
  click_elsewhere(tab)
  if each(false, true) { tab.reload() }
  expect tab.value("Run 2, 4 m left") == "11" and tab.texts(css(".score")) == ["20.9%"]

  tab.type("Target CV", "2")
  look_away(tab, "Target CV", () => {})
  press_keys(tab, "5 enter")
  expect tab.texts(css(".widths :is(h2, p)")) == ["Widths that meet 25.0%", "2–20 m"]
}

// Before the blur, a browser also sends a change for what has been typed.
fn look_away_from_trays(tab: BrowserTab) {
  tab.fire_event("Trays", "change")
  look_away(tab, "Trays", () => {})
}

test "half a number of trays doesn't cut the row during a look at another tab" {
  set_time_limit(120s)
  tab = open_tab("/")
  catches = entries(tab, 1)
  tab.type("Trays", "3")
  look_away_from_trays(tab)
  press_keys(tab, "3 enter")
  expect entries(tab, 1) == [""] + catches + [""]
}

test "after a look at another tab, Trays does what it would have done" {
  set_time_limit(120s)
  keys = each("enter", "tab", "0 enter", "0 0 enter", "0 0 tab", "backspace tab", "ctrl+z tab")
  outcomes = [false, true].map(is_interrupted => {
    tab = small_test_at_4m(["0 2 10 4 1"])
    tab.type("Trays", "3")
    if is_interrupted { look_away_from_trays(tab) }
    press_keys(tab, keys)
    outcome = (saved_job(tab).sheet, tab.value("Trays"))
    tab.store(:local, storage_key, none)
    tab.close()
    outcome
  })

  expect outcomes[0] == outcomes[1]
}

test "an entry that wasn't finished with Enter stays with its own test" {
  tab = small_test_at_10m("1 2 4 3 2")
  enter(tab, "Name of this test", "Byrne")
  tab.type("Run 1, centre", "9")
  tab.click("New test")
  expect tab.value("Run 1, centre") == ""
  choose(tab, "Byrne")
  expect tab.value("Run 1, centre") == "9"
}

test "a catch that wasn't finished with Enter is there after a reload" {
  tab = small_test_at_10m("1 2 4 3")
  tab.type("Run 1, 4 m right", "7")
  tab.reload()
  expect tab.value("Run 1, 4 m right") == "7"
}

type Leaving = reload | close | hide

// A phone may discard a hidden tab with no warning.
test "what's typed in any text field is saved, however the page is left" {
  set_time_limit(120s)
  field = each("Run 1, centre", "Name of setting A", "Name of this test")
  tab = open_tab("/")
  tab.type(field, "77")
  match each(Leaving.all) {
    :reload => tab.reload()
    :close => tab.close()
    :hide => tab.hide()
  }

  expect open_tab("/").value(field) == "77"
}

test "a half-typed number of trays doesn't cut the row when the page is left" {
  tab = small_test_at_10m("1 2 4 3 2")
  tab.type("Trays", "3")
  tab.reload()
  expect tab.value("Run 1, 4 m right") == "2"
}

test "a number of trays that's finished by New test goes into both tests" {
  set_time_limit(120s)
  tab = open_tab("/")
  tab.type("Trays", "33")
  tab.click("New test")
  expect tab.value("Trays") == "33" and saved_runs(tab) == [List.filled(33, "")]
  choose(tab, example_name)
  expect tab.value("Trays") == "33"
  before = example_job().sheet.settings.flat_map(setting => setting.runs)
  expect saved_runs(tab) == before.map(cells => [""] + cells + [""])
}
