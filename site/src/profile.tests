import test_tabs { BrowserTab, css }
import ./helpers { enter, small_test_at_10m, type_run }

with test_tabs

// Reads a curve back as (spot, grams). With five trays, the drawing has the 13 spots from -4 to 8.
fn curve(tab: BrowserTab, selector: Str, top_grams: F64) -> List<(Int, Int)> {
  points = tab.attribute(css(selector), "points") else panic("the curve has no points")
  points.words().map(pair => {
    (x, y) = pair.cut(',')
    (whole(number(x) * 0.13 - 4.5), whole((100.0 - number(y else "")) * top_grams / 100.0))
  })
}

fn number(text: Str) -> F64 { text.to_float() else panic("not a number") }

fn whole(near: F64) -> Int {
  expect (near - near.round()).abs() < 0.01
  near.round().to_int() else panic("not finite")
}

test "the curves show each pass and their total, with the neighbour mirrored" {
  tab = small_test_at_10m("1 2 4 3 2")
  tab.type("Pass width", "3")
  expect curve(tab, "polygon.own", 5.5) == [(-1, 0), (0, 1), (1, 2), (2, 4), (3, 3), (4, 2), (5, 0)]
  expect curve(tab, "polygon.own + .mirrored", 5.5)
    == [(2, 0), (3, 2), (4, 3), (5, 4), (6, 2), (7, 1), (8, 0)]
  expect curve(tab, "polyline.total", 5.5).map(point => point.1)
    == [4, 5, 5, 4, 3, 3, 4, 5, 5, 4, 3, 3, 4]
  expect tab.texts(css(".mean")) == ["Within 15% of the average, 4.0 g"]
  expect tab.texts(css(".outlook .axis span")) == ["12 m", "6 m", "0 m", "6 m", "12 m"]

  // The band runs from 4.6 g down to 3.4 g.
  expect tab.attribute(css("rect.band"), "y") == "16.36"
  expect tab.attribute(css("rect.band"), "height") == "21.82"
}

// The drawing's top is 5.5 g, and the band runs from 5 g down to 3 g.
test "the band follows the stripes' limit" {
  tab = small_test_at_10m("1 2 4 3 2")
  tab.type("Pass width", "3")
  enter(tab, "Stripes past", "25")
  expect tab.attribute(css("rect.band"), "y") == "9.09"
  expect tab.attribute(css("rect.band"), "height") == "36.36"
}

test "when circling, the neighbour has the same shape" {
  tab = small_test_at_10m("1 2 4 3 2")
  tab.type("Pass width", "3")
  tab.click("Circling")
  expect curve(tab, "polygon.own + polygon", 5.06)
    == [(2, 0), (3, 1), (4, 2), (5, 4), (6, 3), (7, 2), (8, 0)]
}

test "the average is for one run, however many there are" {
  tab = small_test_at_10m("1 2 4 3 2")
  tab.click("Add a run")
  type_run(tab, 2, "2 4 8 6 4")
  tab.type("Pass width", "3")
  expect tab.texts(css(".mean")) == ["Within 15% of the average, 6.0 g"]
}
