import test_tabs { BrowserTab, css }
import ./helpers { enter, mistyped_example, setting_c, small_test_at_4m }

with test_tabs

const warnings = css(".warnings p", showing: "disagree")

// Whether a setting's CVs are marked in the comparison, back and forth and then circling.
fn marks(tab: BrowserTab, row: Int) -> (Bool, Bool) {
  cells = tab.texts(css(".standings tbody tr:nth-child({row}) > *"))
  (cells[2].contains("Runs disagree"), cells[4].contains("Runs disagree"))
}

test "the example's runs agree, until one is mistyped, and again once that's set aside" {
  example = setting_c()
  expect example.count(warnings) == 0 and example.count(css(".caution")) == 0

  tab = mistyped_example()
  expect tab.texts(warnings) == ["The runs disagree: 2 of 3 runs meet the target on their own."]
  tab.click(css("[role=tab]:first-child"))
  expect tab.count(warnings) == 0
    and marks(tab, 1) == (false, false)
    and marks(tab, 3) == (true, true)
  tab.click(css("[role=tab]:nth-child(3)"))
  tab.click("Set aside run 2")
  expect tab.count(warnings) == 0 and marks(tab, 3) == (false, false)
}

test "two runs that were blown opposite ways don't pass unremarked" {
  tab = small_test_at_4m(["3 6 6 3 0", "0 3 6 6 3"])
  tab.type("Pass width", "3")
  expect tab.texts(css(".score")) == ["0.0%"] and marks(tab, 1) == (true, false)
  expect tab.texts(warnings) == ["The runs disagree: 0 of 2 runs meet the target on their own."]
  tab.click("Circling")
  expect tab.texts(css(".score")) == ["0.0%"] and marks(tab, 1) == (true, false)
  expect tab.count(warnings) == 0
}

// On their own these score 0.0% and 11.2%, and together 6.7%. The third isn't counted.
test "a CV that's just on the target meets it, for a run and for its setting" {
  tab = small_test_at_4m(["0 3 6 3 0", "0 4 10 4 0", "0 9"])
  (target, is_warned) = each(("6.6", true), ("6.7", true), ("11.1", true), ("11.2", false))
  enter(tab, "Target CV", target)
  expect tab.texts(warnings).has("The runs disagree: 1 of 2 runs meets the target on its own.")
    == is_warned
  expect tab.count(warnings) == Int(is_warned)
}

test "runs that all miss the target with their setting don't disagree" {
  tab = small_test_at_4m(["0 2 10 2 0", "0 3 12 3 0"])
  expect tab.has_text(css(".outcome"), "Misses") and tab.count(warnings) == 0
}
