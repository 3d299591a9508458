// Turning round a run that was typed from the wrong end.
import test_tabs { css, open_tab }
import ./helpers { enter, entries, own_figures, saved_text, small_test_at_10m, small_test_at_4m }

with test_tabs

const score = css(".score")
const odd = css(".run .odd")
const warnings = css(".warnings p")

test "one run the wrong way round turns the example's miss into a pass, until it's turned back" {
  tab = open_tab("/")
  typed = entries(tab, 2)
  expect own_figures(tab)[1][1] == "42 : 58"

  tab.click("Turn round run 2")
  turned = entries(tab, 2)
  expect turned[..3] == ["0.1", "0.5", "0.9"] and turned[turned.size - 3..] == ["0.2", "0.1", "0"]
  expect own_figures(tab)[1][1] == "58 : 42" and tab.count(odd) == 4
  expect tab.texts(css(".tab-score")) == ["7.6% ✓", "11.3% ✓", "2.9% ✓"]
  expect tab.texts(warnings) == [
    "The runs disagree: 0 of 3 runs meet the target on their own.",
    "4 odd catches, scored as typed.",
  ]

  tab.click("Turn round run 2")
  expect entries(tab, 2) == typed and tab.count(warnings) == 0 and tab.count(odd) == 0
  expect tab.texts(css(".tab-score")) == ["20.9% ✗", "11.3% ✓", "2.9% ✓"]
}

test "an only run scores the same both ways, its stripe changes sides, and one Undo brings it back" {
  tab = small_test_at_4m(["0 2 10 4 1"])
  light = css(".stripes li.thin")
  expect tab.texts(score) == ["33.8%"] and own_figures(tab)[0][1] == "41 : 59"
  expect tab.has_text(light, "where left meets left")
  tab.click("Turn round run 1")
  expect entries(tab, 1) == ["1", "4", "10", "2", "0"]
  expect tab.texts(score) == ["33.8%"] and own_figures(tab)[0][1] == "59 : 41"
  expect tab.has_text(light, "where right meets right")
  tab.click("Undo")
  expect entries(tab, 1) == ["0", "2", "10", "4", "1"]
}

test "a run that's turned to match the others has no odd catch, and is saved" {
  tab = small_test_at_4m(["0 2 10 6 1", "0 2 10 6 1", "1 6 10 2 0"])
  tab.type("Pass width", "3")
  expect tab.texts(score) == ["42.4%"] and tab.count(odd) == 2
  tab.click("Turn round run 3")
  if each(false, true) { tab.reload() }
  expect tab.texts(score) == ["52.2%"] and tab.count(odd) == 0
  expect [1, 2, 3].all(run => entries(tab, run) == ["0", "2", "10", "6", "1"])
  expect tab.texts(css(".run th span")) == ["Run 1", "Run 2", "Run 3"]
}

test "a spill is turned with the rest, and is estimated in its new tray" {
  tab = small_test_at_4m(["0 x 10 4 1"])
  tab.click("Turn round run 1")
  expect entries(tab, 1) == ["1", "4", "10", "x", "0"]
  expect tab.name_of(css(".run .estimated input")) == "Run 1, 2 m right"
  expect tab.texts(css(".estimate")) == ["≈5.0"]
}

test "an incomplete run is turned just as it was typed, and still isn't counted" {
  tab = small_test_at_10m("2,50 10 1o")
  tab.click("Turn round run 1")
  expect entries(tab, 1) == ["", "", "1o", "10", "2,50"]
  expect tab.texts(css(".flaws b")) == ["Run 1 isn't counted:"] and tab.count(score) == 0
  expect tab.name_of(css(".run [aria-invalid=true]")) == "Run 1, centre"
}

test "a run that's set aside is turned, and stays set aside" {
  tab = small_test_at_4m(["0 3 6 3 0", "0 2 10 4 1"])
  tab.click("Set aside run 2")
  tab.click("Turn round run 2")
  expect entries(tab, 2) == ["1", "4", "10", "2", "0"] and tab.texts(score) == ["0.0%"]
  expect tab.texts(css(".run.set-aside th span")) == ["Run 2 set aside"]
}

test "with no centre tray, every entry moves" {
  tab = small_test_at_10m("1 5 8 6")
  enter(tab, "Trays", "4")
  expect own_figures(tab)[0][1] == "30 : 70"
  tab.click("Turn round run 1")
  expect entries(tab, 1) == ["6", "8", "5", "1"] and own_figures(tab)[0][1] == "70 : 30"
}

test "one tap turns a run, along with the catch that's being typed" {
  set_time_limit(120s)
  tab = small_test_at_10m("0 2 10 4", is_phone: true)
  tab.type("Run 1, 4 m right", "1")
  tab.tap("Turn round run 1")
  expect entries(tab, 1) == ["1", "4", "10", "2", "0"]

  // The catch was saved first, so Undo takes back only the turn.
  tab.tap("Undo")
  expect entries(tab, 1) == ["0", "2", "10", "4", "1"]
}

test "a click keeps the catch that's being typed, whichever run it's in" {
  tab = small_test_at_4m(["0 2 10 4 1", "0 3 6 5 2"])
  tab.type("Run 1, 4 m left", "7")
  tab.click("Turn round run 1")
  tab.type("Run 1, 4 m left", "8")
  tab.click("Turn round run 2")
  expect entries(tab, 1) == ["8", "4", "10", "2", "7"]
  expect entries(tab, 2) == ["2", "5", "6", "3", "0"]
}

test "the keyboard turns a run, and keeps its place" {
  tab = small_test_at_10m("0 2 10 4 1")
  tab.press_in("Turn round run 1", each("enter", "space"))
  expect entries(tab, 1) == ["1", "4", "10", "2", "0"] and tab.is_focused("Turn round run 1")
  tab.press("ctrl+z")
  expect entries(tab, 1) == ["0", "2", "10", "4", "1"]
}

test "a run that another tab turns is turned here, and what's being typed stays in its tray" {
  tab = small_test_at_4m(["0 2 10 4 1"])
  tab.type("Run 1, 2 m left", "7")
  open_tab("/").click("Turn round run 1")
  tab.press("enter")
  expect entries(tab, 1) == ["1", "7", "10", "2", "0"]
}

test "a turn is refused just when the wheels differ on the two sides, whatever the run holds" {
  set_time_limit(120s)
  catches = each("1 2 10 4 3", "1 x 10 x 3", "1 0 10 x 3", "1 x 10 0 3", "1 2 10 2 1", "")
  (wheels, is_refused) = each(
    ("2 m left,2 m right", false),
    ("centre", false),
    ("2 m left", true),
    ("2 m left,4 m right", true),
  )

  tab = small_test_at_10m(catches)
  for place in wheels.split(',') { tab.click("Wheel at {place}") }
  (typed, saved) = (entries(tab, 1), saved_text(tab))
  tab.click("Turn round run 1")
  expect tab.has_text(css("body"), "can't be turned round") == is_refused
  if is_refused {
    expect saved_text(tab) == saved
  } else {
    expect entries(tab, 1) == typed.reversed()
  }
}

test "the last of twelve runs of 150 trays is turned, and no other" {
  set_time_limit(120s)
  tab = small_test_at_10m("")
  enter(tab, "Trays", "150")
  typed = List.filled_by(150, tray => "{9850 + tray}.99")
  tab.paste(css("#cell-0-0"), "{typed.join(" ")}\n".repeat(12))
  tab.click("Turn round run 12")
  expect entries(tab, 12) == typed.reversed() and entries(tab, 11) == typed
}

test "with a wheel on one side only, the turn is refused, and leaves no step to undo" {
  tab = small_test_at_4m(["1 0 10 4 2"])
  tab.click("Wheel at 2 m left")
  tab.click("Turn round run 1")
  expect tab.texts(score) == ["18.2%"]
  expect entries(tab, 1) == ["1", "10", "4", "2"] and tab.texts(css(".estimate")) == ["≈5.5"]
  expect tab.has_text(css(".toasts"), "the wheels aren't the same on both sides")
  tab.click("Undo")
  expect entries(tab, 1) == ["1", "0", "10", "4", "2"]
}

test "with a wheel on each side, the run turns, and scores the same" {
  tab = small_test_at_4m(["1 0 10 4 2"])
  for side in ["left", "right"] { tab.click("Wheel at 2 m {side}") }
  expect entries(tab, 1) == ["1", "10", "2"] and tab.texts(css(".estimate")) == ["≈5.5", "≈6.0"]
  expect tab.texts(score) == ["6.8%"]
  tab.click("Turn round run 1")
  expect entries(tab, 1) == ["2", "10", "1"] and tab.texts(css(".estimate")) == ["≈6.0", "≈5.5"]
  expect tab.texts(score) == ["6.8%"]
}
