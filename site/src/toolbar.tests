import test_tabs { css, open_tab, role }
import ./helpers { choose, enter, example_name, open_file, setting_c, small_test_at_10m }

with test_tabs

test "a new test has the same trays and no catches, and the earlier ones are kept" {
  tab = small_test_at_10m("1 2 4 3 2")
  enter(tab, "Name of this test", "Byrne")
  tab.click("New test")
  expect tab.value("Trays") == "5" and tab.value("Run 1, centre") == ""
  expect tab.value("Name of this test").starts_with("Test on ")
  choose(tab, example_name)
  expect tab.value("Trays") == "31" and tab.count(role(:tab)) == 3
  choose(tab, "Byrne")
  expect tab.value("Run 1, centre") == "4"
}

test "a test is only deleted if the dealer is sure, and there's always one to type in" {
  tab = small_test_at_10m("1 2 4 3 2")
  choose(tab, "Delete this test")
  tab.click("Cancel")
  expect tab.value("Run 1, centre") == "4"
  choose(tab, "Delete this test")
  tab.click("Delete")
  expect tab.value("Name of this test") == example_name
  choose(tab, "Delete this test")
  tab.click("Delete")
  expect tab.is_visible("Nothing spread yet") and tab.value("Run 1, centre") == ""
}

const showing = css("[role=tab][aria-selected=true] :is(.letter, .tab-score)")

test "a new test keeps the plan, and a test opens at setting A unless it's open already" {
  set_time_limit(120s)
  tab = open_tab("/")
  tab.click("Circling")
  enter(tab, "Target CV", "10")
  enter(tab, "Stripes past", "20")
  tab.click("New test")
  expect tab.attribute("Circling", "aria-pressed") == "true"
    and tab.texts(css("output")) == ["18 m"]
  expect tab.value("Target CV") == "10.0" and tab.value("Stripes past") == "20"

  tab.click("Add a setting")
  expect tab.texts(showing)[0] == "B"
  choose(tab, example_name)
  expect tab.texts(showing) == ["A", "9.3% ✓"]
  tab.click(css("[role=tab]:nth-child(3)"))
  choose(tab, example_name)
  expect tab.texts(showing)[0] == "C"
}

test "a file opens at setting A, and so does the test that's left after a deletion" {
  set_time_limit(120s)
  tab = setting_c()
  tab.click("Save as a file")
  open_file(tab, "example.json", tab.downloads()[0].body)
  expect tab.texts(showing)[0] == "A"
  tab.click(css("[role=tab]:nth-child(2)"))
  choose(tab, "Delete this test")
  tab.click("Delete")
  expect tab.texts(showing)[0] == "A"
}
