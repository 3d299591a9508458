// What Undo and Redo take back, and how far they reach. Their keys are in keys.tests.
import test_tabs { css, open_tab, role }
import ./helpers { choose, enter, example_name, small_test_at_10m }

with test_tabs

test "Undo brings back a setting, and shows the one that it changes" {
  tab = open_tab("/")
  expect tab.is_disabled("Undo")
  tab.click(css("[role=tab]:nth-child(2)"))
  tab.click("Remove setting")
  tab.click(css("[role=tab]:first-child"))
  tab.press("ctrl+z")
  expect tab.count(role(:tab)) == 3 and tab.value("Name of setting B") == "Linkage levelled"
  tab.click("Redo")
  expect tab.count(role(:tab)) == 2 and tab.is_disabled("Redo")
}

test "Undo can't reach into another test, or over another tab's work" {
  tab = small_test_at_10m("1 2 4 3 2")
  expect not tab.is_disabled("Undo")
  enter(open_tab("/"), "Run 1, centre", "9")
  expect tab.is_disabled("Undo")
  enter(tab, "Run 1, centre", "8")
  tab.click("New test")
  expect tab.is_disabled("Undo")
}

test "going to another test, or deleting this one, leaves nothing to undo" {
  tab = small_test_at_10m("1 2 4 3 2")
  if each(true, false) {
    choose(tab, example_name)
  } else {
    choose(tab, "Delete this test")
    tab.click("Delete")
  }

  expect tab.value("Trays") == "31" and tab.is_disabled("Undo")
}
