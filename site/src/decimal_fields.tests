// The spacing and the target, which may be typed with a decimal comma.
import test_tabs { css }
import ./helpers { enter, small_test }

with test_tabs

test "the spacing and the target take a decimal comma" {
  tab = small_test("0 4 10 4 0")
  enter(tab, "Spacing, m", "0,5")
  enter(tab, "Target CV", "12,5")
  expect tab.texts(css(".widths :is(h2, p)")) == ["Widths that meet 12.5%", "1 m"]
  tab.click("Drive at the widest, 1 m")
  expect tab.texts(css(".score")) == ["11.2%"]
  enter(tab, "Spacing, m", "5,5")
  expect tab.has_text(css("body"), "This isn't valid") and tab.texts(css(".widths p")) == ["1 m"]
}
