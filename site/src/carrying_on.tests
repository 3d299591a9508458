// A catch holds just what was typed for it, when the dealer types on without looking.
import test_tabs { BrowserTab, css }
import ./helpers { entries, with_runs }

with test_tabs

fn press_keys(tab: BrowserTab, keys: Str) {
  for key in keys.words() { tab.press(key) }
}

test "Enter in the last cell moves on to Add a run, and another starts the next run" {
  tab = with_runs([""])
  tab.focus("Run 1, 4 m left")
  press_keys(tab, "0 enter 2 enter 1 0 enter 4 enter 1 enter")
  is_on_the_button = tab.is_focused("Add a run")
  press_keys(tab, "0 enter")
  expect entries(tab, 1) == ["0", "2", "10", "4", "1"] and tab.texts(css(".score")) == ["33.8%"]
  expect is_on_the_button and tab.is_focused("Run 2, 4 m left")
  expect entries(tab, 2) == ["", "", "", "", ""]
}
