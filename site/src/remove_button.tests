// A button that removes something is left standing for the next one, under the same pointer.
import test_tabs { css, open_tab }
import ./helpers { saved_job, saved_runs, small_test_at_4m }

with test_tabs

test "a double click removes just one run, or one setting" {
  set_time_limit(120s)
  tab = open_tab("/")
  tab.double_click("Remove run 1")
  expect tab.count(css(".run")) == 2 and tab.texts(css(".score")) == ["21.1%"]
  tab.double_click("Remove setting")
  expect tab.texts(css("[role=tab] .title")) == ["Linkage levelled", "Vanes out one notch"]
  expect tab.texts(css(".tab-score")) == ["11.3% ✓", "2.9% ✓"]
}

test "two separate clicks remove two, and so do two keys" {
  set_time_limit(120s)
  (button, left) = each(("Remove run 1", ".run"), ("Remove setting", "[role=tab]"))
  is_by_key = each(false, true)
  tab = open_tab("/")
  for _ in 0..2 {
    if is_by_key { tab.press_in(button, "enter") } else { tab.click(button) }
  }

  expect tab.count(css(left)) == 1
}

const buttons: List<Text> = ["Add a run", "Remove setting"]
  + ["Remove", "Turn round", "Set aside"].flat_map(verb => [1, 2, 3].map(run => "{verb} run {run}"))

test "no double click loses a run that one click would keep" {
  set_time_limit(120s)
  shown = each(0..3)
  tab = small_test_at_4m(["1 1 1 1 1", "2 2 2 2 2", "3 3 3 3 3"])
  for setting in 1..3 {
    tab.click("Add a setting")
    tab.paste("Run 1, centre", [1, 2, 3].map(run => "{setting}{run} ".repeat(5)).join("\n"))
  }

  // The buttons are counted, so that a new one can't be missed.
  expect tab.count(css("[aria-labelledby=catches] button:not(.wheels *, .spill *)")) == buttons.size
  before = saved_job(tab)
  for button in buttons {
    left = [false, true].map(is_double => {
      tab.click(css("[role=tab]:nth-child({shown + 1})"))
      if is_double { tab.double_click(button) } else { tab.click(button) }
      runs = saved_runs(tab)
      while saved_job(tab) != before { tab.click("Undo") }
      runs.filter(cells => cells[0] != "")
    })

    expect left[0] == left[1]
  }
}
