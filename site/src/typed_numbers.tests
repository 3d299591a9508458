import test_tabs { css, open_blank_tab }
import ./helpers { enter, saved_text, small_test_at_10m }

with test_tabs

test "the spacing and the target take a decimal comma" {
  tab = small_test_at_10m("0 4 10 4 0")
  enter(tab, "Spacing, m", "0,5")
  enter(tab, "Target CV", "12,5")
  expect tab.texts(css(".widths :is(h2, p)")) == ["Widths that meet 12.5%", "1 m"]
  tab.click("Drive at the widest, 1 m")
  expect tab.texts(css(".score")) == ["11.2%"]
  enter(tab, "Spacing, m", "5,5")
  expect tab.has_text(css("body"), "This isn't valid") and tab.texts(css(".widths p")) == ["1 m"]
}

// Every field that offers a decimal pad, but for the grid's cells, which are kept as they're typed.
const decimal_fields = ["Spacing, m", "Target CV"]

test "a comma does just what a point does, in every such field, up to and past its limits" {
  set_time_limit(120s)
  (field, language) = (each(decimal_fields), each("en-IE", "de"))
  tab = open_blank_tab()
  tab.set_language(language)
  tab.visit("/")
  expect tab.count(css("[inputmode=decimal]:not(.run *)")) == decimal_fields.size
  for (typed, is_spacing, is_target) in [
    ("0.09", false, false),
    ("0.1", true, false),
    (".9", true, false),
    ("1.25", true, false),
    ("1.0", true, true),
    ("2.", true, true),
    ("5.0", true, true),
    ("5.01", false, false),
    (" 50.0 ", false, true),
    ("50.1", false, false),
    ("1.200", false, false),
    ("1.2.3", false, false),
    ("-2.5", false, false),
    (".", false, false),
  ] {
    saved = [".", ","].map(mark => {
      enter(tab, field, "3")
      before = saved_text(tab)
      enter(tab, field, typed.replace(".", mark))
      after = saved_text(tab)
      expect (after != before) == if field == "Target CV" { is_target } else { is_spacing }
      after
    })

    expect saved[0] == saved[1]
  }
}

test "every spacing and target is read as itself, with either mark" {
  (units, mark) = (each(10..=500), each(".", ","))
  expect TypedSpacing.read("{units / 100}{mark}{(units % 100).zero_pad(2)}")?.spacing
    == Metres.units(units)
  expect TypedTarget.read("{units / 10}{mark}{units % 10}")?.target == Percent.units(units)
}

test "a number pad in another script works too" { expect read_units("٢٫٥", 2) == 250 }
