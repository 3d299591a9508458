import test_tabs { css, open_tab }

with test_tabs

test "alternate tractors face the other way, unless they're circling" {
  tab = open_tab("/")
  expect tab.count(css(".pass")) == 5 and tab.count(css(".pass.returning")) == 2
  tab.click("Circling")
  expect tab.count(css(".pass")) == 5 and tab.count(css(".pass.returning")) == 0
}

test "the slider moves the passes apart" {
  tab = open_tab("/")
  tab.type("Pass width", "30")
  expect tab.texts(css(".dimension")) == ["30 m"] and tab.count(css(".pass")) == 3
}
