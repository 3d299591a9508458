import test_tabs { css, open_tab }

with test_tabs

test "a wheel's tray shows an estimate from its neighbours, and can't be typed in" {
  tab = open_tab("/")
  tab.type("Run 1, 2 m left", "10")
  tab.type("Run 1, centre", "14")
  tab.type("Run 1, 2 m right", "20")
  tab.press("enter")
  expect tab.texts(css(".run:first-child .estimate")) == ["≈12.0", "≈17.0"]
  expect not tab.is_visible("Run 1, 1 m left") and tab.is_visible("Run 1, 2 m left")
}

test "Enter and the arrows move among the cells, and skip the wheels" {
  tab = open_tab("/")
  tab.press_in("Run 1, 2 m left", "enter")
  expect tab.is_focused("Run 1, centre")
  tab.press("down")
  tab.press("right")
  expect tab.is_focused("Run 2, 2 m right")
  tab.press("left")
  tab.press("up")
  tab.press("up")
  expect tab.is_focused("Run 1, centre")
  tab.press_in("Run 1, 15 m right", "enter")
  expect tab.is_focused("Run 2, 15 m left")
}

test "typing replaces the entry in a cell that the keys have moved to" {
  tab = open_tab("/")
  tab.press_in("Run 1, 2 m left", "enter")
  tab.press("7")
  tab.press("enter")
  expect tab.value("Run 1, centre") == "7"
}
