import test_tabs { css, open_tab }
import ./helpers { averages, enter, small_test_at_10m }

with test_tabs

const mark = "Mark as spilled"

test "a tray can be marked as spilled by touch alone, and Undo brings back its catch" {
  set_time_limit(120s)
  tab = small_test_at_10m("0 2 10 4 1", is_phone: true)
  tab.tap("Run 1, centre")
  if each(false, true) { tab.tap(css("#catches")) }  // This puts the number pad away.
  expect tab.texts(css(".spill .key")) == ["Run 1 at centre"]
  tab.tap(mark)
  expect tab.texts(css(".estimate")) == ["≈3.0"] and tab.texts(css(".score")) == ["70.8%"]
  tab.tap("Undo")
  expect tab.value("Run 1, centre") == "10" and tab.texts(css(".score")) == ["104.6%"]
}

test "a mark replaces what was being typed, even if that finishes or spoils the run" {
  set_time_limit(120s)
  tab = small_test_at_10m("0 2 10 4 " + each("", "1", "x"), is_phone: true)
  tab.type("Run 1, 4 m right", each("7", "7.."))
  tab.tap(mark)
  expect tab.texts(css(".estimate")) == ["≈4.0"]
  tab.reload()
  expect tab.value("Run 1, 4 m right") == "x"
}

test "a mark goes in just one run of one setting" {
  tab = small_test_at_10m("0 2 10 4 1")
  tab.click("Add a setting")
  tab.paste("Run 1, centre", "1 9 3 4 5\n1 9 3 4 5")
  tab.click("Run 2, 2 m left")
  tab.click(mark)
  expect tab.value("Run 2, 2 m left") == "x"
  expect tab.texts(averages) == ["1.0", "≈5.5", "3.0", "4.0", "5.0"]
  tab.click(css("[role=tab]:first-child"))
  expect tab.count(css(".estimate")) == 0
}

test "there's nothing to mark until a cell is picked, or once it may stand for another tray" {
  set_time_limit(120s)
  tab = small_test_at_10m("0 2 10 4 1")
  tab.click("Add a run")
  tab.reload()
  expect tab.is_disabled(mark)
  tab.click("Run 1, 4 m right")
  expect tab.is_enabled(mark)
  change = each("Remove run 1", "Wheel at 4 m right", "Add a setting", "New test", "Trays", "tab")
  match change {
    "Trays" => enter(tab, "Trays", each("3", "7"))
    "tab" => open_tab("/").click("Remove run 1")
    else => tab.click(change)
  }

  expect tab.is_disabled(mark)
}
