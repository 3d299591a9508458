// Changing the number of trays.
import test_tabs { css, open_tab }
import ./helpers { averages, enter, small_test_at_10m }

with test_tabs

test "trays are added and removed at both ends" {
  tab = small_test_at_10m("1 2 10 4 3")
  expect tab.has_text(css(".alert"), "beyond the row")
  enter(tab, "Trays", "7")
  expect tab.value("Run 1, 6 m left") == "" and tab.value("Run 1, 4 m right") == "3"
  enter(tab, "Trays", "3")
  expect tab.texts(averages) == ["2.0", "10.0", "4.0"]
  expect tab.has_text(css(".toasts"), "2 entries went with the end trays.")
  tab.click("Undo")
  expect tab.value("Run 1, 4 m right") == "3"
}

test "the loss of even one entry is reported, and of a blank isn't" {
  tab = small_test_at_10m("1 2 10 4")
  enter(tab, "Trays", "4")
  expect not tab.has_text(css("body"), "went with the end trays")
  enter(tab, "Trays", "3")
  expect tab.has_text(css(".toasts"), "1 entry went with the end trays.")
}

test "the dealer is told when taking off one tray moves the rest, and so changes the CV" {
  tab = open_tab("/")
  expect tab.texts(css(".tab-score"))[2] == "2.9% ✓"
  enter(tab, "Trays", "30")
  expect tab.texts(css(".tab-score"))[2] == "8.5% ✓"
  expect tab.has_text(css(".toasts"), "moved by half a spacing")
}

test "a new number of trays brings a warning just when it moves a catch" {
  set_time_limit(120s)
  tab = small_test_at_10m(each("1 2 77 4 3", ""))
  places_of_77 = [tab.value("Trays"), each("3", "4", "6", "7", "8")].map(count => {
    enter(tab, "Trays", count)
    List
      .filled_by(tab.count(css(".run input")), tray => css("#cell-0-{tray}"))
      .filter(field => tab.value(field) == "77")
      .map(field => tab.name_of(field))
  })

  expect tab.has_text(css("body"), "moved by half a spacing")
    == (places_of_77[0] != places_of_77[1])
}

test "a row that can't be is refused" {
  tab = small_test_at_10m("0 2 10 4 1")
  enter(tab, "Trays", each("2", "151", "", "many"))
  enter(tab, "Spacing, m", "0")
  expect tab.texts(css(".positions th[scope=col]")) == ["4L", "2L", "0", "2R", "4R"]
}

test "a number of trays that's refused gets a notice, however it's finished" {
  tab = small_test_at_10m("0 2 10 4 1")
  tab.type("Trays", "200")
  tab.press(each("enter", "tab"))
  expect tab.has_text(css("body"), "This isn't valid") and tab.count(averages) == 5
}

test "a number of trays may have spaces round it, or be in another script" {
  tab = small_test_at_10m("0 2 10 4 1")
  enter(tab, "Trays", each(" 7 ", "٧"))
  expect tab.count(averages) == 7
}
