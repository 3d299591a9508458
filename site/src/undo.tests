// What Undo and Redo take back, and how far they reach. Their keys are in keys.tests.
import test_tabs { css, open_tab, role }
import ./helpers { choose, enter, entries, example_name, small_test_at_10m, small_test_at_4m }

with test_tabs

test "Undo brings back a setting, and shows the one that it changes" {
  tab = open_tab("/")
  expect tab.is_disabled("Undo")
  tab.click(css("[role=tab]:nth-child(2)"))
  tab.click("Remove setting")
  tab.click(css("[role=tab]:first-child"))
  tab.press("ctrl+z")
  expect tab.count(role(:tab)) == 3 and tab.value("Name of setting B") == "Linkage levelled"
  tab.click("Redo")
  expect tab.count(role(:tab)) == 2 and tab.is_disabled("Redo")
}

test "Undo can't reach into another test, or over another tab's work" {
  tab = small_test_at_10m("1 2 4 3 2")
  expect not tab.is_disabled("Undo")
  enter(open_tab("/"), "Run 1, centre", "9")
  expect tab.is_disabled("Undo")
  enter(tab, "Run 1, centre", "8")
  tab.click("New test")
  expect tab.is_disabled("Undo")
}

test "going to another test, or deleting this one, leaves nothing to undo" {
  tab = small_test_at_10m("1 2 4 3 2")
  if each(true, false) {
    choose(tab, example_name)
  } else {
    choose(tab, "Delete this test")
    tab.click("Delete")
  }

  expect tab.value("Trays") == "31" and tab.is_disabled("Undo")
}

test "Undo takes back a catch, and leaves a later way of driving and target" {
  tab = small_test_at_4m(["0 2 10 4 1"])
  enter(tab, "Run 1, centre", "9")
  tab.click("Circling")
  enter(tab, "Target CV", "35")
  expect tab.texts(css(".score")) == ["25.0%"]
  tab.click("Undo")
  expect tab.value("Run 1, centre") == "10" and tab.value("Target CV") == "35"
  expect tab.attribute("Circling", "aria-pressed") == "true"
  expect tab.texts(css(".evenness p")) == ["29.5%", "Meets the target"]
}

test "Redo outlasts a turn that's refused, but not an edit" {
  tab = small_test_at_4m(["1 0 10 4 2"])
  tab.click("Wheel at 2 m left")
  enter(tab, "Run 1, centre", "9")
  tab.click("Undo")
  tab.click("Turn round run 1")
  expect tab.has_text(css(".toasts"), "can't be turned round")
  tab.click("Redo")
  expect entries(tab, 1) == ["1", "9", "4", "2"] and tab.texts(css(".estimate")) == ["≈5.0"]
  tab.click("Undo")
  enter(tab, "Run 1, centre", "8")
  expect tab.is_disabled("Redo")
}
