import test_tabs { css, open_tab }
import ./helpers { averages, enter, press_keys, small_test_at_10m }

with test_tabs

test "the worked example in README.md runs as it's shown" {
  set_time_limit(120s)
  tab = open_tab("/")
  tab.click("New test")
  enter(tab, "Trays", "9")
  enter(tab, "Spacing, m", "2")
  tab.click("Run 1, 8 m left")
  press_keys(tab, "0 enter 2 enter 6 enter 1 0 enter 8 enter 5 enter 1 enter")
  expect tab.texts(averages) == ["0", "2.0", "6.0", "≈8.0", "10.0", "≈9.0", "8.0", "5.0", "1.0"]

  verdict = css("output, .evenness p, .widths p")
  tab.type("Pass width", "6")
  expect tab.texts(verdict) == ["12 m", "22.3%", "Misses the target", "4–6 m"]
  tab.click("Circling")
  expect tab.texts(verdict) == ["12 m", "13.1%", "Meets the target", "4–12 m"]
}

test "alternate tractors face the other way, unless they're circling" {
  tab = open_tab("/")
  expect tab.count(css(".pass")) == 5 and tab.count(css(".pass.returning")) == 2
  tab.click("Circling")
  expect tab.count(css(".pass")) == 5 and tab.count(css(".pass.returning")) == 0
}

test "the slider moves the passes apart" {
  tab = open_tab("/")
  tab.type("Pass width", "30")
  expect tab.texts(css(".dimension")) == ["30 m"] and tab.count(css(".pass")) == 3
}

test "an empty test leads the dealer to its first tray" {
  tab = open_tab("/")
  tab.click("New test")
  tab.click("Type the catches")
  expect tab.is_focused("Run 1, 15 m left")
}

test "the page fits a phone" {
  tab = open_tab("/")
  tab.resize(360, 740)
  for _ in 0..3 { tab.click("Add a setting") }
  expect tab.is_disabled("Add a setting")
  expect not tab.overflows_horizontally(css("html"))
}

test "random use never breaks the page" {
  set_time_limit(120s)
  small_test_at_10m("1 x 4 3 2").run_random_steps(120)
}

test "the largest test can be pasted in and scored" {
  set_time_limit(120s)
  tab = open_tab("/")
  tab.click("New test")
  enter(tab, "Trays", "150")
  tab.paste(css("#cell-0-0"), ("9999.99 ".repeat(150) + "\n").repeat(12))
  expect tab.is_disabled("Add a run")

  // Nine passes reach a third of the ground, and eight reach the rest.
  expect tab.texts(css(".score")) == ["5.7%"]
  tab.type("Pass width", "150")
  expect tab.texts(css(".score")) == ["0.0%"]
}

test "the dealer is told if the browser can't save, and can carry on" {
  tab = small_test_at_10m("1 2 4 3 2")
  tab.set_storage_full(true)
  enter(tab, "Run 1, centre", "9")
  enter(tab, "Run 1, 2 m right", "8")
  expect tab.texts(averages) == ["1.0", "2.0", "9.0", "8.0", "2.0"]
  expect tab.has_text(css("body"), "saved")
}
