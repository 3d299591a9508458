import test_tabs { css }
import ./helpers { enter, small_test_at_4m }

with test_tabs

test "the width stays put when the spacing changes, or as near as the row can score" {
  tab = small_test_at_4m(["0 2 10 4 1"])
  for (spacing, width, score) in [
    ("1", "4", "83.0%"), ("0.5", "2.5", "104.6%"), ("2", "4", "33.8%"),
  ] {
    enter(tab, "Spacing, m", spacing)
    expect tab.texts(css(".evenness :is(h2, .score)")) == ["Variation (CV) at {width} m", score]
  }
}
