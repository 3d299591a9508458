// Adding and removing runs and settings.
import test_tabs { css }
import ./helpers { averages, enter, small_test_at_10m, type_run }

with test_tabs

test "each setting has its own name and runs" {
  tab = small_test_at_10m("0 2 10 4 1")
  expect tab.is_disabled("Remove setting")
  tab.click("Add a setting")
  enter(tab, "Name of setting B", "Tilted")
  type_run(tab, 1, "0 5 6 5 0")
  expect tab.texts(css("[role=tab] .title")) == ["Setting A", "Tilted"]
  tab.click(css("[role=tab]:first-child"))
  expect tab.value("Run 1, centre") == "10"
  tab.click("Remove setting")
  expect tab.value("Run 1, centre") == "6" and tab.value("Name of setting A") == "Tilted"
}

test "removing the only run leaves a blank one" {
  tab = small_test_at_10m("0 2 10 4 1")
  tab.click("Remove run 1")
  expect tab.value("Run 1, centre") == "" and tab.count(css(".level")) == 0
}

test "runs are pasted, added and removed in the setting that's showing" {
  tab = small_test_at_10m("0 2 10 4 1")
  tab.click("Add a setting")
  tab.paste("Run 1, centre", "0 1 6 3 0\n0 3 8 5 0")
  tab.click("Remove run 1")
  tab.click("Add a run")
  expect tab.count(css(".run")) == 2 and tab.texts(averages) == ["0", "3.0", "8.0", "5.0", "0"]
  tab.click(css("[role=tab]:first-child"))
  expect tab.count(css(".run")) == 1 and tab.texts(averages) == ["0", "2.0", "10.0", "4.0", "1.0"]
}
