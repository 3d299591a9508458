import test_tabs { css, open_tab, role }
import ./helpers { choose, enter, small_test, storage_key }

with test_tabs

const example = "Example: twin-disc spreader, CAN"

test "a test is all there after a reload, even a slip" {
  tab = small_test("1 2 4 3 2o")
  enter(tab, "Name of this test", "Byrne")
  tab.click("Circling")
  tab.type("Pass width", "4")
  tab.reload()
  expect tab.value("Name of this test") == "Byrne" and tab.value("Run 1, 4 m right") == "2o"
  enter(tab, "Run 1, 4 m right", "2")
  expect tab.texts(css(".score")) == ["23.6%"]
}

test "a new test has the same trays and no catches, and the earlier ones are kept" {
  tab = small_test("1 2 4 3 2")
  enter(tab, "Name of this test", "Byrne")
  tab.click("New test")
  expect tab.value("Trays") == "5" and tab.value("Run 1, centre") == ""
  expect tab.value("Name of this test").starts_with("Test on ")
  choose(tab, example)
  expect tab.value("Trays") == "31" and tab.count(role(:tab)) == 3
  choose(tab, "Byrne")
  expect tab.value("Run 1, centre") == "4"
}

test "an entry that wasn't finished with Enter stays with its own test" {
  tab = small_test("1 2 4 3 2")
  enter(tab, "Name of this test", "Byrne")
  tab.type("Run 1, centre", "9")
  tab.click("New test")
  expect tab.value("Run 1, centre") == ""
  choose(tab, "Byrne")
  expect tab.value("Run 1, centre") == "9"
}

test "a test is only deleted if the dealer is sure, and there's always one to type in" {
  tab = small_test("1 2 4 3 2")
  choose(tab, "Delete this test")
  tab.click("Cancel")
  expect tab.value("Run 1, centre") == "4"
  choose(tab, "Delete this test")
  tab.click("Delete")
  expect tab.value("Name of this test") == example
  choose(tab, "Delete this test")
  tab.click("Delete")
  expect tab.is_visible("Nothing spread yet") and tab.value("Run 1, centre") == ""
}

test "two tabs keep each other's entries" {
  first = small_test("1 2 4 3 2")
  second = open_tab("/")
  first.type("Run 1, centre", "7")
  enter(second, "Run 1, 2 m left", "5")
  first.press("enter")
  for tab in [first, second] {
    expect tab.texts(css(".averages td")) == ["1.0", "5.0", "7.0", "3.0", "2.0"]
  }
}

test "Delete spares a test that another tab opened meanwhile" {
  first = small_test("1 2 4 3 2")
  second = open_tab("/")
  choose(first, "Delete this test")
  choose(second, example)
  first.click("Delete")
  expect first.value("Name of this test") == example
  second.click("Tests")
  expect second.texts(css("[role=menuitemradio]")) == [example]
}

test "Delete spares a test that another tab changed meanwhile" {
  first = small_test("1 2 4 3 2")
  choose(first, "Delete this test")
  enter(open_tab("/"), "Run 1, centre", "9")
  first.click("Delete")
  expect first.value("Run 1, centre") == "9"
  expect first.has_text(css(".toasts"), "Another tab had changed this test")
}

test "damaged storage is reported" {
  tab = open_tab("/")
  tab.store(:local, storage_key, `{"jobs":[],"open":0}`)
  tab.reload()
  expect tab.has_text(css(".alert"), "can't be read") and tab.value("Name of this test") == example
}

test "a catch that wasn't finished with Enter is there after a reload" {
  tab = small_test("1 2 4 3")
  tab.type("Run 1, 4 m right", "7")
  tab.reload()
  expect tab.value("Run 1, 4 m right") == "7"
}

type Leaving = reload | close | hide

// A phone may discard a hidden tab with no warning.
test "what's typed in any text field is saved, however the page is left" {
  set_time_limit(120s)
  field = each("Run 1, centre", "Name of setting A", "Name of this test")
  tab = open_tab("/")
  tab.type(field, "77")
  match each(Leaving.all) {
    :reload => tab.reload()
    :close => tab.close()
    :hide => tab.hide()
  }

  expect open_tab("/").value(field) == "77"
}

test "a half-typed number of trays doesn't cut the row when the page is left" {
  tab = small_test("1 2 4 3 2")
  tab.type("Trays", "3")
  tab.reload()
  expect tab.value("Run 1, 4 m right") == "2"
}
