import test_tabs { css, open_tab, role }
import ./helpers { click_elsewhere, enter, entries, small_test, with_runs }

with test_tabs

test "the keys undo and redo an entry without leaving the grid" {
  tab = small_test("1 2 4 3 2")
  enter(tab, "Run 1, centre", "9")
  enter(tab, "Run 1, 2 m right", "8")
  tab.press("ctrl+z")
  expect tab.texts(css(".averages td")) == ["1.0", "2.0", "9.0", "3.0", "2.0"]
  tab.press("ctrl+z")
  expect tab.value("Run 1, centre") == "4"
  tab.press("ctrl+shift+z")
  expect tab.value("Run 1, centre") == "9"
}

test "while a cell is being edited, the keys don't undo an earlier entry" {
  tab = small_test("1 2 4 3 2")
  tab.type("Run 1, centre", "9")
  tab.press("ctrl+z")
  expect tab.value("Run 1, 4 m right") == "2"
}

test "an entry can be typed a key at a time" {
  tab = small_test("1 2 4 3 2")
  tab.press_in("Run 1, 2 m left", "enter")
  for key in ["1", "2", ".", "5", "enter"] { tab.press(key) }
  expect tab.value("Run 1, centre") == "12.5"
}

test "Undo brings back a setting, and shows the one that it changes" {
  tab = open_tab("/")
  expect tab.is_disabled("Undo")
  tab.click(css("[role=tab]:nth-child(2)"))
  tab.click("Remove setting")
  tab.click(css("[role=tab]:first-child"))
  tab.press("ctrl+z")
  expect tab.count(role(:tab)) == 3 and tab.value("Name of setting B") == "Linkage levelled"
  tab.click("Redo")
  expect tab.count(role(:tab)) == 2 and tab.is_disabled("Redo")
}

test "Undo can't reach into another test, or over another tab's work" {
  tab = small_test("1 2 4 3 2")
  expect not tab.is_disabled("Undo")
  enter(open_tab("/"), "Run 1, centre", "9")
  expect tab.is_disabled("Undo")
  enter(tab, "Run 1, centre", "8")
  tab.click("New test")
  expect tab.is_disabled("Undo")
}

test "going to another test, or deleting this one, leaves nothing to undo" {
  tab = small_test("1 2 4 3 2")
  tab.click("Tests")
  if each(true, false) {
    tab.click("Example: twin-disc spreader, CAN")
  } else {
    tab.click("Delete this test")
    tab.click("Delete")
  }

  expect tab.value("Trays") == "31" and tab.is_disabled("Undo")
}

test "Ctrl+Z in Trays brings back the end trays with their catches" {
  set_time_limit(120s)
  tab = open_tab("/")
  enter(tab, "Trays", "21")
  tab.press("ctrl+z")
  click_elsewhere(tab)
  if each(false, true) { tab.reload() }
  expect tab.value("Trays") == "31"
  expect tab.texts(css(".tab-score")) == ["20.9% ✗", "11.3% ✓", "2.9% ✓"]
}

test "with nothing to undo, Ctrl+Z in another field leaves a catch alone" {
  set_time_limit(120s)
  tab = open_tab("/")
  tab.click("Run 2, 4 m left")
  for key in ["delete", "enter"] { tab.press(key) }
  tab.click("Undo")
  tab.click(each("Name of setting A", "Target CV"))
  tab.press("ctrl+z")
  click_elsewhere(tab)
  expect tab.value("Run 2, 4 m left") == "11" and tab.texts(css(".score")) == ["20.9%"]
}

test "Ctrl+Z takes back a new setting, and not the test's name" {
  set_time_limit(120s)
  tab = open_tab("/")
  tab.click("New test")
  tab.type("Name of this test", "Murphy")
  tab.paste("Run 1, 15 m left", "1 2 3")
  tab.click("Add a setting")
  tab.press("ctrl+z")
  click_elsewhere(tab)
  expect tab.count(role(:tab)) == 1 and entries(tab, 1)[..3] == ["1", "2", "3"]
  expect tab.value("Name of this test") == "Murphy"
}

test "Ctrl+Z in a name takes back a turn, and Undo goes on from there" {
  set_time_limit(120s)
  tab = with_runs(["0 2 10 4 1", "0 3 9 5 1"])
  tab.click("Run 1, 2 m right")
  for key in ["backspace", "enter"] { tab.press(key) }
  tab.click("Turn round run 1")
  tab.click("Name of setting A")
  tab.press("ctrl+z")
  click_elsewhere(tab)
  expect entries(tab, 1) == ["0", "2", "10", "", "1"]
  tab.click("Undo")
  expect entries(tab, 1) == ["0", "2", "10", "4", "1"]
}

test "Ctrl+Z in a dialog changes nothing behind it" {
  set_time_limit(120s)
  tab = small_test("1 2 4 3 2")
  enter(tab, "Name of setting A", "Tilted")
  tab.click("Tests")
  tab.click("Delete this test")
  tab.press("ctrl+z")
  tab.press("escape")
  expect tab.value("Name of setting A") == "Tilted"
}

test "typing replaces an entry that Ctrl+Z has brought back under the cursor" {
  tab = small_test("1 2 4 3 2")
  enter(tab, "Run 1, centre", "")
  for key in ["left", "ctrl+z", "5", "enter"] { tab.press(key) }
  expect entries(tab, 1) == ["1", "2", "5", "3", "2"]
}

test "after typing is taken back, more goes where that began" {
  set_time_limit(120s)
  tab = small_test("1 2 4 3 2")
  enter(tab, "Name of this test", "Murphy")
  for key in ["left", "x", "x", "ctrl+z", "e", "enter"] { tab.press(key) }
  expect tab.value("Name of this test") == "Murphey"
  tab.press_in("Run 1, 2 m left", "enter")
  for key in ["7", "7", "ctrl+z", "5", "enter"] { tab.press(key) }
  expect entries(tab, 1) == ["1", "2", "5", "3", "2"]
}

test "Ctrl+Z takes back a number that was refused, and only that" {
  tab = small_test("1 2 4 3 2")
  enter(tab, "Trays", "200")
  tab.press("ctrl+z")
  expect tab.value("Trays") == "5" and entries(tab, 1) == ["1", "2", "4", "3", "2"]
}

test "Ctrl+Z takes back a paste that replaced some typing" {
  tab = small_test("1 2 4 3 2")
  tab.type("Run 1, centre", "7")
  tab.paste("Run 1, centre", "8 9")
  tab.press("ctrl+z")
  expect entries(tab, 1) == ["1", "2", "4", "3", "2"]
}

test "Enter finishes typing that changed nothing, so Ctrl+Z undoes the step before" {
  tab = small_test("1 2 4 3 2")
  enter(tab, "Trays", "5")
  tab.press("ctrl+z")
  expect entries(tab, 1) == ["1", "2", "4", "3", ""]
}
