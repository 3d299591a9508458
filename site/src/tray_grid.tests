import test_tabs { css, open_tab }
import ./helpers { enter, small_test }

with test_tabs

test "a wheel's tray shows an estimate from its neighbours, and can't be typed in" {
  tab = open_tab("/")
  tab.type("Run 1, 2 m left", "10")
  tab.type("Run 1, centre", "14")
  tab.type("Run 1, 2 m right", "20")
  tab.press("enter")
  expect tab.texts(css(".run:first-child .estimate")) == ["≈12.0", "≈17.0"]
  expect not tab.is_visible("Run 1, 1 m left") and tab.is_visible("Run 1, 2 m left")
}

test "just the trays that are left out are hatched, and show no weight until there's an estimate" {
  tab = small_test("1 2 4 x")
  tab.click("Wheel at 2 m left")
  expect tab.attribute("Wheel at 2 m left", "aria-pressed") == "true"
  expect tab.attribute("Wheel at centre", "aria-pressed") == "false"
  expect tab.texts(css(".run .estimated .estimate")) == ["≈?", "≈?"]
  enter(tab, "Run 1, 4 m right", "2")
  expect tab.texts(css(".run .estimated .estimate")) == ["≈2.5", "≈3.0"]
  expect tab.texts(css(".averages .estimated")) == ["≈2.5", "≈3.0"]
  expect tab.count(css(".run .estimated")) == 2 and tab.count(css(".bars .level.estimated")) == 2
}

test "an estimate beside a trace doesn't show as zero" {
  tab = small_test("0 x 0.01 4 0")
  expect tab.texts(css(".estimate")) == ["≈0.01"]
  expect tab.texts(css(".averages .estimated")) == ["≈0.01"]
}

test "Enter and the arrows move among the cells, and skip the wheels" {
  tab = open_tab("/")
  tab.press_in("Run 1, 2 m left", "enter")
  expect tab.is_focused("Run 1, centre")
  tab.press("down")
  tab.press("right")
  expect tab.is_focused("Run 2, 2 m right")
  tab.press("left")
  tab.press("up")
  tab.press("up")
  expect tab.is_focused("Run 1, centre")
  tab.press_in("Run 1, 15 m right", "enter")
  expect tab.is_focused("Run 2, 15 m left")
}

test "typing replaces the entry in a cell that the keys have moved to" {
  tab = open_tab("/")
  tab.press_in("Run 1, 2 m left", "enter")
  tab.press("7")
  tab.press("enter")
  expect tab.value("Run 1, centre") == "7"
}
