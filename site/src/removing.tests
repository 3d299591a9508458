// A button that removes something is left standing for the next one, under the same pointer.
import test_tabs { css, open_tab }

with test_tabs

test "a double click removes just one run, or one setting" {
  set_time_limit(120s)
  tab = open_tab("/")
  tab.double_click("Remove run 1")
  expect tab.count(css(".run")) == 2 and tab.texts(css(".score")) == ["21.1%"]
  tab.double_click("Remove setting")
  expect tab.texts(css("[role=tab] .title")) == ["Linkage levelled", "Vanes out one notch"]
  expect tab.texts(css(".tab-score")) == ["11.3% ✓", "2.9% ✓"]
}

test "two separate clicks remove two, and so do two keys" {
  set_time_limit(120s)
  (button, left) = each(("Remove run 1", ".run"), ("Remove setting", "[role=tab]"))
  is_by_key = each(false, true)
  tab = open_tab("/")
  for _ in 0..2 {
    if is_by_key { tab.press_in(button, "enter") } else { tab.click(button) }
  }

  expect tab.count(css(left)) == 1
}
