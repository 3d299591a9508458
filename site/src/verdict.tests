import test_tabs { css }
import ./helpers { enter, small_test_at_10m }

with test_tabs

const score = css(".score")
const listed = css(".stripes li")

// At 6 m, these overlap to 3, 3, 4, 5, 5, 4 back and forth, and to 4, 4, 4 when circling.
const lopsided = "1 2 4 3 2"

test "a lopsided spreader stripes back and forth, but not when circling" {
  tab = small_test_at_10m(lopsided)
  tab.type("Pass width", "3")
  expect tab.texts(css(".evenness > *")) == ["Variation (CV) at 6 m", "20.5%", "Misses the target"]
  expect tab.texts(listed) == [
    "Light by up to 25%, 4 m wide, where left meets left",
    "Heavy by up to 25%, 4 m wide, where right meets right",
  ]

  tab.click("Circling")
  expect tab.texts(css(".evenness p")) == ["0.0%", "Meets the target"]
  expect tab.texts(css(".stripes p")) == ["None. No ground is over 15% from the average."]
  expect tab.count(listed) == 0
}

// When circling, the CVs at 4, 6, 8 and 10 m are 16.7%, 0%, 23.6% and 42.5%.
test "the widths that are reported follow the target" {
  tab = small_test_at_10m(lopsided)
  tab.click("Circling")
  expect tab.texts(css(".widths > *"))
    == ["Widths that meet 15.0%", "6 m", "Drive at the widest, 6 m"]
  enter(tab, "Target CV", "23.5")
  expect tab.texts(css(".widths p")) == ["4–6 m"]
  enter(tab, "Target CV", "23.6")
  tab.click("Drive at the widest, 8 m")
  expect tab.texts(css(".evenness p")) == ["23.6%", "Meets the target"]
}

test "widths that aren't next to each other are listed apart, and there may be none" {
  tab = small_test_at_10m("1 2 2 2 1")
  expect tab.texts(css(".widths p")) == ["4 and 8 m"]
  for place in ["4 m left", "2 m left", "2 m right", "4 m right"] {
    enter(tab, "Run 1, {place}", "0")
  }

  expect tab.texts(css(".widths > *")) == ["Widths that meet 15.0%", "None"]
}

test "the stripes follow their own limit" {
  tab = small_test_at_10m(lopsided)
  tab.click("Circling")
  tab.type("Pass width", "4")
  expect tab.texts(listed) == [
    "Light by up to 34%, 2 m wide, centred 2 m left",
    "Heavy by up to 34%, 2 m wide, behind the tractor",
  ]
  enter(tab, "Stripes past", "34")
  expect tab.count(listed) == 0 and tab.count(css(".stripe-mark")) == 0
}

// When circling at 10 m, the totals are the catches themselves, and their average is 10.
test "a limit that's lowered shows fainter stripes, each on its own side" {
  tab = small_test_at_10m("10 9 10 11 10")
  tab.click("Circling")
  tab.type("Pass width", "5")
  expect tab.count(listed) == 0 and tab.count(css(".stripe-mark")) == 0
  enter(tab, "Stripes past", "9")
  expect tab.texts(css(".stripes li.thin")) == ["Light by up to 10%, 2 m wide, centred 2 m left"]
  expect tab.texts(listed)[1..] == ["Heavy by up to 10%, 2 m wide, centred 2 m right"]

  // The picture has the spots from -4 to 8. The light ones are -4, 1 and 6, and the heavy -2, 3
  // and 8.
  expect tab.texts(css(".stripe-mark")) == ["Light", "Light", "Light", "Heavy", "Heavy", "Heavy"]
}

// The two are equally glaring, so they're listed from left to right.
test "when circling, a stripe on the join is listed once" {
  tab = small_test_at_10m("7 12 12 12 7")
  tab.click("Circling")
  tab.type("Pass width", "5")
  expect tab.texts(listed) == [
    "Heavy by up to 20%, 6 m wide, behind the tractor",
    "Light by up to 30%, 4 m wide, where the passes join",
  ]
}

test "a CV has the colour of a pass just when it meets the target" {
  tab = small_test_at_10m(lopsided)
  tab.type("Pass width", "3")
  expect tab.count(css(".evenness.met")) == 0 and tab.count(css(".tab-score .met")) == 0
  enter(tab, "Target CV", "20.5")
  expect tab.count(css(".evenness.met")) == 1 and tab.count(css(".tab-score .met")) == 1
}

test "a wheel's tray is scored by its estimate" {
  tab = small_test_at_10m("1 2 0 2 1")
  tab.type("Pass width", "4")
  expect tab.texts(score) == ["57.8%"]
  tab.click("Wheel at centre")
  expect tab.texts(score) == ["0.0%"]
}

test "there's no score until a run is complete" {
  tab = small_test_at_10m("1 2 4 3")
  expect tab.is_visible("Nothing spread yet") and tab.count(score) == 0
  enter(tab, "Run 1, 4 m right", "2")
  expect not tab.is_visible("Nothing spread yet") and tab.count(score) == 1
}

test "the verdict says what it rests on" {
  tab = small_test_at_10m("0 x 4 3 0")
  expect tab.texts(css(".basis")) == ["From 1 run, with 1 tray estimated."]
  tab.click("Add a run")
  enter(tab, "Run 1, 4 m right", "2")
  expect tab.texts(css(".basis"))
    == ["From 1 run, with 1 tray estimated. 1 run isn't counted. The row looks too short."]
}
