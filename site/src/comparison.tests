import test_tabs { BrowserTab, css }
import ./helpers { enter, small_test_at_10m, type_run }

with test_tabs

// Setting B overlaps at 6 m to 3, 3, 2 whichever way it's driven, which is a CV of 17.7%.
fn two_settings() -> BrowserTab {
  tab = small_test_at_10m("1 2 4 3 2")
  tab.click("Add a setting")
  type_run(tab, 1, "1 2 2 2 1")
  tab.type("Pass width", "3")
  tab
}

fn row(tab: BrowserTab, number: Int) -> List<Text> {
  tab.texts(css(".standings tbody tr:nth-child({number}) > *"))[1..].list()
}

test "each setting is scored both ways, and the most even is marked" {
  tab = two_settings()
  expect row(tab, 1) == ["42 : 58", "20.5% ✗", "None", "Most even 0.0% ✓", "6 m"]
  expect row(tab, 2) == ["50 : 50", "Most even 17.7% ✗", "4 and 8 m", "17.7% ✗", "4 and 8 m"]
  expect tab.texts(css(".tab-score")) == ["20.5% ✗", "17.7% ✗"]
  enter(tab, "Target CV", "17.7")
  expect row(tab, 2) == ["50 : 50", "Most even 17.7% ✓", "4–8 m", "17.7% ✓", "4–8 m"]
}

test "a setting with no complete run has no score, and doesn't win" {
  tab = small_test_at_10m("1 2 4 3 2")
  tab.type("Pass width", "3")
  tab.click("Add a setting")
  expect row(tab, 1) == ["42 : 58", "20.5% ✗", "None", "0.0% ✓", "6 m"]
  expect row(tab, 2) == ["No complete run", "", "", "", ""]
  tab.click("Remove setting")
  expect tab.count(css(".standings tbody tr")) == 1
}

test "a setting whose only run is mostly guesses has no score, and doesn't win" {
  tab = small_test_at_10m("0 4 10 4 0")
  tab.click("Add a setting")
  type_run(tab, 1, "x x 5 x x")
  expect row(tab, 2) == ["No complete run", "", "", "", ""]
  expect not tab.has_text(css(".standings"), "Most even")
}

// The chart has four widths across it, and its top is 40%.
test "the chart draws each setting's CVs, and the widths that pass" {
  tab = two_settings()
  tab.click("Circling")
  expect tab.attribute(css("polyline.setting-0"), "points")
    == "12.5,58.25 37.5,100 62.5,41 87.5,-6.25"
  expect tab.attribute(css("polyline.setting-1"), "points")
    == "12.5,100 37.5,55.75 62.5,100 87.5,23.25"
  expect tab.attribute(css(".lane.setting-0 div"), "style") == "left: 25%; width: 25%;"
  expect tab.attribute(css(".plot rect"), "y") == "62.5"
  expect tab.attribute(css(".chosen"), "style") == "left: 37.5%;"
  expect tab.texts(css(".width-chart .axis span")) == ["4 m", "6 m", "8 m", "10 m"]
}

test "the chart's band and bars follow the target" {
  tab = two_settings()
  enter(tab, "Target CV", "18")
  expect tab.attribute(css(".plot rect"), "y") == "55"
  expect tab.attribute(css(".lane.setting-1 div"), "style") == "left: 0%; width: 75%;"
}

test "dragging on the chart picks a width, until the button is let go" {
  tab = two_settings()
  tab.point_at(css(".plot"), 10, 50)
  tab.pointer_down()
  expect tab.texts(css("output")) == ["4 m"]
  tab.point_at(css(".plot"), 1100, 50)
  tab.pointer_up()
  tab.point_at(css(".plot"), 10, 50)
  expect tab.texts(css("output")) == ["10 m"]
}

test "the chart and the tabs follow the way of driving" {
  tab = two_settings()
  expect tab.attribute(css("polyline.setting-0"), "points")
    == "12.5,48.75 37.5,48.75 62.5,27.75 87.5,-6.25"
  expect tab.count(css(".lane.setting-0 div")) == 0 and tab.count(css(".lane.setting-1 div")) == 2
  tab.click("Circling")
  expect tab.texts(css(".tab-score")) == ["0.0% ✓", "17.7% ✗"]
}

test "a setting that wins on a row that's too short for it is marked, while another is showing" {
  tab = small_test_at_10m("0 2 4 3 0")
  tab.click("Add a setting")
  type_run(tab, 1, "5 6 7 6 5")
  tab.click(css("[role=tab]:first-child"))
  expect row(tab, 2)[1] == "Most even 13.0% ✓"
  expect tab.has_text(css(".standings tbody tr:nth-child(2)"), "Row too short")
}

test "each setting's row of the table is marked just when its own tab warns of a short row" {
  set_time_limit(120s)
  tab = small_test_at_10m(each("0 2 4 3 0", "1 2 4 3 0"))
  tab.click("Add a setting")
  type_run(tab, 1, each("1 5 10 5 1", "1 5 10 5 1.01", "5 5"))
  marks = [1, 2].map(
    number => tab.has_text(css(".standings tbody tr:nth-child({number})"), "Row too short")
  )
  for at, is_marked in marks {
    tab.click(css("[role=tab]:nth-child({at + 1})"))
    expect is_marked == tab.has_text(css(".cards"), "throws beyond the row")
  }
}
