import test_tabs { role }
import ./helpers { choose, enter, example_name, small_test_at_10m }

with test_tabs

test "a new test has the same trays and no catches, and the earlier ones are kept" {
  tab = small_test_at_10m("1 2 4 3 2")
  enter(tab, "Name of this test", "Byrne")
  tab.click("New test")
  expect tab.value("Trays") == "5" and tab.value("Run 1, centre") == ""
  expect tab.value("Name of this test").starts_with("Test on ")
  choose(tab, example_name)
  expect tab.value("Trays") == "31" and tab.count(role(:tab)) == 3
  choose(tab, "Byrne")
  expect tab.value("Run 1, centre") == "4"
}

test "a test is only deleted if the dealer is sure, and there's always one to type in" {
  tab = small_test_at_10m("1 2 4 3 2")
  choose(tab, "Delete this test")
  tab.click("Cancel")
  expect tab.value("Run 1, centre") == "4"
  choose(tab, "Delete this test")
  tab.click("Delete")
  expect tab.value("Name of this test") == example_name
  choose(tab, "Delete this test")
  tab.click("Delete")
  expect tab.is_visible("Nothing spread yet") and tab.value("Run 1, centre") == ""
}
