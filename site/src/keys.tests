import test_tabs { css, open_tab, role }
import ./helpers { enter, small_test }

with test_tabs

test "the keys undo and redo an entry without leaving the grid" {
  tab = small_test("1 2 4 3 2")
  enter(tab, "Run 1, centre", "9")
  enter(tab, "Run 1, 2 m right", "8")
  tab.press("ctrl+z")
  expect tab.texts(css(".averages td")) == ["1.0", "2.0", "9.0", "3.0", "2.0"]
  tab.press("ctrl+z")
  expect tab.value("Run 1, centre") == "4"
  tab.press("ctrl+shift+z")
  expect tab.value("Run 1, centre") == "9"
}

test "while a cell is being edited, the keys don't undo an earlier entry" {
  tab = small_test("1 2 4 3 2")
  tab.type("Run 1, centre", "9")
  tab.press("ctrl+z")
  expect tab.value("Run 1, 4 m right") == "2"
}

test "an entry can be typed a key at a time" {
  tab = small_test("1 2 4 3 2")
  tab.press_in("Run 1, 2 m left", "enter")
  for key in ["1", "2", ".", "5", "enter"] { tab.press(key) }
  expect tab.value("Run 1, centre") == "12.5"
}

test "Undo brings back a setting, and shows the one that it changes" {
  tab = open_tab("/")
  expect tab.is_disabled("Undo")
  tab.click(css("[role=tab]:nth-child(2)"))
  tab.click("Remove setting")
  tab.click(css("[role=tab]:first-child"))
  tab.press("ctrl+z")
  expect tab.count(role(:tab)) == 3 and tab.value("Name of setting B") == "Linkage levelled"
  tab.click("Redo")
  expect tab.count(role(:tab)) == 2 and tab.is_disabled("Redo")
}

test "Undo can't reach into another test, or over another tab's work" {
  tab = small_test("1 2 4 3 2")
  expect not tab.is_disabled("Undo")
  enter(open_tab("/"), "Run 1, centre", "9")
  expect tab.is_disabled("Undo")
  enter(tab, "Run 1, centre", "8")
  tab.click("New test")
  expect tab.is_disabled("Undo")
}

test "going to another test, or deleting this one, leaves nothing to undo" {
  tab = small_test("1 2 4 3 2")
  tab.click("Tests")
  if each(true, false) {
    tab.click("Example: twin-disc spreader, CAN")
  } else {
    tab.click("Delete this test")
    tab.click("Delete")
  }

  expect tab.value("Trays") == "31" and tab.is_disabled("Undo")
}
