import test_tabs { css }
import ./helpers {
  enter, mistyped_example, own_figures, setting_c, small_test_at_10m, small_test_at_4m,
}

with test_tabs

test "each of the example's runs has its own figures, which follow a slip of the finger" {
  expect own_figures(setting_c()) == [
    ["4.3% ✓", "50 : 50", "≈216.5 g"],
    ["4.0% ✓", "50 : 50", "≈217.8 g"],
    ["3.7% ✓", "50 : 50", "≈217.0 g"],
  ]

  tab = mistyped_example()
  expect own_figures(tab)[1] == ["69.0% ✗", "58 : 42", "≈261.0 g"]
  expect tab.texts(css(".score")) == ["26.2%"]
}

test "a run's figures follow the width, the way of driving and the target" {
  tab = small_test_at_4m(["3 6 6 3 0", "0 3 6 6 3"])
  tab.type("Pass width", "3")
  expect tab.has_text(css(".own-figures thead"), "CV at 6 m")
  expect own_figures(tab) == [["40.9% ✗", "67 : 33", "18.0 g"], ["40.9% ✗", "33 : 67", "18.0 g"]]
  enter(tab, "Target CV", "40.9")
  expect own_figures(tab).map(row => row[0]) == ["40.9% ✓", "40.9% ✓"]
  tab.click("Circling")
  expect own_figures(tab).map(row => row[0]) == ["0.0% ✓", "0.0% ✓"]
}

test "a total includes its run's estimates, and an incomplete run has no figures" {
  tab = small_test_at_4m(["0 3 6 3 0", "0 3 x 3 0", each("0 3 6o 3 0", "x x 6 x 0", "0 0 0 0 0")])
  expect own_figures(tab)
    == [["0.0% ✓", "50 : 50", "12.0 g"], ["33.4% ✗", "50 : 50", "≈9.0 g"], ["", "", ""]]
}

test "the figures and their buttons fit a phone, even for the heaviest runs" {
  set_time_limit(120s)
  tab = small_test_at_10m("", is_phone: true)
  enter(tab, "Trays", "150")
  tab.paste(css("#cell-0-0"), ("x " + "9999.99 ".repeat(149) + "\n").repeat(2))
  tab.tap("Set aside run 2")
  expect own_figures(tab)[1][2] == "≈1499998.5 g"
  expect not tab.overflows_horizontally(css("html, .own-figures, .own-figures td"))
}

test "each run's buttons are whole, and big enough for a finger, on a narrow phone too" {
  set_time_limit(120s)
  tab = small_test_at_4m(["0 3 x 3 0", "0 2 100 4 1"], is_phone: true)
  tab.resize(each(360, 390, 640), 800)
  tab.tap("Set aside run 2")
  buttons = tab.bounding_boxes(css(".own-figures td button"))
  expect buttons.size == 4 and buttons.all(button => button.width >= 64.0 and button.height >= 24.0)
  expect not tab.overflows_horizontally(css("html, .own-figures, .own-figures :is(td, button)"))
}
