import test_tabs { css }
import ./helpers { enter, mistyped_example, setting_c, small_test_at_4m }

with test_tabs

const listed = css(".odd-list li")
const marked = css(".run .odd input")
const warnings = css(".warnings p", showing: "odd")
const cautions = css(".standings .caution", showing: "odd")

test "the example has no odd catch, until one is mistyped, and none once its run is set aside" {
  example = setting_c()
  expect example.count(marked) == 0 and example.count(cautions) == 0

  tab = mistyped_example()
  expect tab.texts(listed) == ["Run 2 at 10 m left: 48 g, against a median of 4.6 g."]
  expect tab.name_of(marked) == "Run 2, 10 m left" and tab.texts(css(".run .odd")) == ["◆"]
  expect tab.attribute(marked, "aria-description") == "Odd catch"
  expect tab.texts(warnings) == ["1 odd catch, scored as typed."]
  expect tab.texts(css(".score")) == ["26.2%"]

  // The comparison goes on saying so while another setting is showing.
  tab.click(css("[role=tab]:first-child"))
  expect tab.count(marked) == 0 and tab.count(listed) == 0 and tab.count(warnings) == 0
  expect tab.texts(cautions) == ["1 odd catch"]
  expect tab.has_text(css(".standings tbody tr:nth-child(3)"), "1 odd catch")

  tab.click(css("[role=tab]:nth-child(3)"))
  tab.click("Set aside run 2")
  expect [marked, listed, warnings, cautions].all(target => tab.count(target) == 0)
}

test "a hundredth of a gram can make a catch odd, which doesn't change its score" {
  tab = small_test_at_4m(["0 3 6 3 0", "0 3 6 3 0", "0 5 6 3 0"])
  expect tab.count(marked) == 0 and tab.texts(css(".score")) == ["9.2%"]
  enter(tab, "Run 3, 2 m left", "5.01")
  expect tab.texts(listed) == ["Run 3 at 2 m left: 5.01 g, against a median of 3 g."]
  expect tab.texts(css(".score")) == ["9.2%"]
}

test "with two runs both catches are odd, and their median is shown exactly" {
  tab = small_test_at_4m(["0 3 6 3 0", "0 30 6 3 0"])
  expect tab.texts(css(".score")) == ["91.7%"]
    and tab.texts(listed) == [
      "Run 1 at 2 m left: 3 g, against a median of 16.5 g.",
      "Run 2 at 2 m left: 30 g, against a median of 16.5 g.",
    ]

  enter(tab, "Run 2, 2 m left", "30,01")
  expect tab.texts(listed)[1] == "Run 2 at 2 m left: 30.01 g, against a median of 16.505 g."
}

test "a spill isn't odd, and nor are runs that were blown opposite ways" {
  runs: List<Str> = if each(true, false) {
    ["0 3 6 3 0", "0 3 x 3 0", "0 3 6 3 0"]
  } else {
    ["3 6 6 3 0", "0 3 6 6 3"]
  }

  tab = small_test_at_4m(runs)
  expect tab.count(marked) == 0 and tab.count(listed) == 0
}

test "every odd catch is marked, and the first five are listed, by run and then from the left" {
  tab = small_test_at_4m(["0 3 6 9 8", "7 9 6 3 0", "0 3 0 3 0", "0 3 6 3 0", "0 3 6 3 0"])
  first_five: List<Text> = [
    "Run 1 at 2 m right: 9 g, against a median of 3 g.",
    "Run 1 at 4 m right: 8 g, against a median of 0 g.",
    "Run 2 at 4 m left: 7 g, against a median of 0 g.",
    "Run 2 at 2 m left: 9 g, against a median of 3 g.",
    "Run 3 at centre: 0 g, against a median of 6 g.",
  ]
  expect tab.texts(listed) == first_five and tab.count(css(".more")) == 0
  enter(tab, "Run 5, 4 m left", "4")
  expect tab.texts(listed) == first_five and tab.texts(css(".more")) == ["And 1 more."]
  expect tab.count(marked) == 6 and tab.texts(cautions) == ["6 odd catches"]
}
