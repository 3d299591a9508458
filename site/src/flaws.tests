// A run that isn't complete isn't counted, and the page says why.
import test_tabs { css }
import ./helpers { averages, enter, small_test_at_10m, type_run }

with test_tabs

test "a run with a blank or a slip isn't counted, and the page says why" {
  tab = small_test_at_10m("0 2 10 4 1")
  tab.click("Add a run")
  type_run(tab, 2, "0 8 8")
  expect tab.has_text(css(".flaws"), "Run 2 isn't counted: 2 trays are still blank.")
  type_run(tab, 2, "0 8 8o 8 0")
  expect tab.has_text(css(".flaws"), "Run 2 isn't counted: 1 entry isn't a weight")
  expect tab.attribute("Run 2, centre", "aria-invalid") == "true"
  expect tab.texts(averages) == ["0", "2.0", "10.0", "4.0", "1.0"]
  enter(tab, "Run 2, centre", "8")
  expect tab.count(css(".flaws li")) == 0
  expect tab.texts(averages) == ["0", "5.0", "9.0", "6.0", "0.5"]
}

test "a dash is a slip, whether it's typed or pasted, and the page says to type 0 or x" {
  is_typed = each(true, false)
  tab = small_test_at_10m(if is_typed { "- 4 10 4 -" } else { "" })
  if not is_typed { tab.paste("Run 1, 4 m left", "-\t4\t10\t4\t-") }
  expect tab.count(css(".score")) == 0 and tab.count(css(".run [aria-invalid=true]")) == 2
  expect tab.has_text(css(".flaws"), "Run 1 isn't counted: 2 entries aren't a weight")
  expect tab.has_text(css(".flaws"), "Type 0 for an empty tray, or x for a spilled one.")
  type_run(tab, 1, "0 4 10 4 0")
  expect tab.texts(css(".score")) == ["101.9%"]
}

test "a run that caught nothing isn't counted" {
  tab = small_test_at_10m("0 0 x 0 0")
  expect tab.texts(css(".flaws li")) == ["Run 1 isn't counted: no tray caught anything."]
}

test "a run that's mostly guesses isn't counted, and the page says how much was weighed" {
  tab = small_test_at_10m("0 4 10 4 0")
  tab.click("Add a run")
  type_run(tab, 2, "x x 5 x x")
  expect tab.texts(css(".score")) == ["101.9%"] and tab.texts(css(".widths p")) == ["4 m"]
  expect tab.texts(averages) == ["0", "4.0", "10.0", "4.0", "0"]
  expect tab.texts(css(".flaws li"))
    == ["Run 2 isn't counted: 1 of 5 trays weighed. It takes at least half."]
}

test "wheels and spills together can leave too few trays weighed" {
  tab = small_test_at_10m("1 9 5 9 1")
  tab.click("Wheel at 2 m left")
  tab.click("Wheel at 2 m right")
  tab.type("Pass width", "3")
  expect tab.texts(css(".score")) == ["10.9%"]
  enter(tab, "Run 1, centre", "x")
  expect tab.count(css(".score")) == 0
  expect tab.has_text(css(".flaws"), "Run 1 isn't counted: 2 of 5 trays weighed.")
}

test "a run with exactly half of its trays weighed counts" {
  tab = small_test_at_10m("1 x x 4")
  enter(tab, "Trays", "4")
  expect tab.texts(averages) == ["1.0", "≈2.0", "≈3.0", "4.0"]
  expect tab.texts(css(".evenness > *")) == ["Variation (CV) at 8 m", "44.8%", "Misses the target"]
}
