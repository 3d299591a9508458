// Pasting into the grid, on the page.
import test_tabs { css, open_tab }
import ./helpers {
  averages, enter, entries, saved_runs, saved_text, small_test_at_10m, small_test_at_4m, type_run,
}

with test_tabs

test "pasted runs are one step to undo, and a row that's too long changes nothing" {
  tab = small_test_at_10m("0 2 10 4 1")
  tab.paste("Run 1, centre", "0\t1\t6\t3\t0\n0\t3\t8\t5\t0\n")
  expect tab.texts(averages) == ["0", "2.0", "7.0", "4.0", "0"]
  tab.paste("Run 1, 4 m left", "1 2 3 4 5 6")
  expect tab.has_text(css(".toasts"), "A row has 6 values, and there's room for 5")
  expect tab.value("Run 1, 4 m left") == "0"
  tab.click("Undo")
  expect tab.texts(averages) == ["0", "2.0", "10.0", "4.0", "1.0"]
}

test "a pasted column whose first cell is empty leaves that tray blank" {
  tab = small_test_at_10m("9 9 9 9 9")
  tab.paste("Run 1, 4 m left", "\n2\n3\n4\n5")
  expect tab.value("Run 1, 4 m left") == "" and tab.count(css(".score")) == 0
  enter(tab, "Run 1, 4 m left", "1")
  expect tab.texts(averages) == ["1.0", "2.0", "3.0", "4.0", "5.0"]
}

test "a pasted column whose last cell is empty doesn't skip the wheel" {
  tab = small_test_at_10m("9 9 9 9 9")
  tab.click("Wheel at 2 m left")
  tab.paste("Run 1, 4 m left", "1\n0\n3\n4\n\n")
  expect tab.value("Run 1, centre") == "3" and tab.value("Run 1, 4 m right") == ""
}

test "part of a run is pasted from the cursor's tray, in the cursor's run" {
  tab = small_test_at_10m("1 1 1 1 1")
  tab.click("Add a run")
  type_run(tab, 2, "3 3 3 3 3")
  tab.paste("Run 2, centre", "5 7")
  expect tab.texts(averages) == ["2.0", "2.0", "3.0", "4.0", "2.0"]
  expect tab.value("Run 1, centre") == "1"
}

test "a pasted run replaces what was being typed in the cursor's cell" {
  tab = small_test_at_10m("0 2 4 3 2")
  tab.type("Run 1, 4 m left", "7")
  tab.paste("Run 1, 4 m left", "0 5 6 5 0")
  expect tab.is_focused("Run 1, 4 m left")
  tab.press("enter")
  expect tab.texts(averages) == ["0", "5.0", "6.0", "5.0", "0"]
}

test "whatever was being typed, the cursor's cell ends with the paste's value unless that's refused" {
  set_time_limit(120s)
  tab = small_test_at_10m("0 2 4 3 2")
  typed = each("7", "")
  values = each("0", "1") + " 5".repeat(each(1, 4, 5))
  tab.type("Run 1, 4 m left", typed)
  tab.paste("Run 1, 4 m left", values)
  tab.press("enter")
  tab.reload()
  fits = values.words().list().size <= 5
  expect tab.value("Run 1, 4 m left") == if fits { values[..1] } else { typed }
}

test "the dealer is told when a pasted catch goes under a wheel" {
  tab = small_test_at_10m("0 2 4 3 2")
  tab.click("Wheel at 2 m left")
  tab.paste("Run 1, 4 m left", "1 5 6")
  expect tab.has_text(css("body"), "under a wheel")
}

test "there's a warning just when a pasted catch can't be seen" {
  set_time_limit(120s)
  tab = small_test_at_10m("")
  tab.click(each("Wheel at 2 m left", "Wheel at centre"))
  text = each("11 12", "11 12 13 14", "11 0 x 14 15", "11 0 0 14 15\n21 22 0 24 25")
  tab.paste("Run 1, 4 m left", text)
  fields = tab.count(css(".run")) * 5
  shown = List
    .filled_by(fields, at => css("#cell-{at / 5}-{at % 5}"))
    .filter(field => tab.count(field) == 1)
    .map(field => tab.value(field))
  is_all_shown = text.words().list().all(typed => typed is "0" | "x" or shown.has(typed))
  expect tab.has_text(css("body"), "under a wheel") == not is_all_shown
}

test "runs that are pasted side by side are refused, and nothing changes" {
  tab = small_test_at_10m("0 2 10 4 1")
  before = saved_text(tab)
  tab.paste(each("Run 1, 4 m left", "Run 1, 4 m right"), "1\t2\n2\t3\n6\t7\n3\t4\n1\t2\n")
  tab.press("enter")
  expect tab.count(css(".run")) == 1 and tab.texts(css(".score")) == ["104.6%"]
  expect saved_text(tab) == before
  expect tab.has_text(css(".toasts"), "Paste one column at a time.")
}

test "runs side by side aren't taken for too many runs, with or without the wheels' lines" {
  tab = open_tab("/")
  tab.paste("Run 1, 15 m left", "1\t2\t3\n".repeat(each(31, 29)))
  expect tab.has_text(css(".toasts"), "Paste one column at a time.")
  expect not tab.has_text(css(".toasts"), "up to 12 runs") and tab.is_disabled("Undo")
}

test "five whole runs on five trays aren't taken for runs side by side" {
  tab = small_test_at_10m("0 2 10 4 1")
  tab.paste("Run 1, 4 m left", "1\t2\t6\t3\t1\n".repeat(5))
  expect tab.count(css(".run")) == 5 and tab.texts(averages) == ["1.0", "2.0", "6.0", "3.0", "1.0"]
}

test "a paste can fill the twelfth run, and one that needs a thirteenth changes nothing" {
  set_time_limit(120s)
  tab = small_test_at_4m(List.filled(11, "0 2 10 4 1"))
  before = saved_runs(tab)
  tab.paste("Run 11, 4 m left", "0 3 6 3 0\n".repeat(3))
  expect tab.has_text(css(".toasts"), "Nothing was pasted. A setting can have up to 12 runs.")
  expect saved_runs(tab) == before
  tab.paste("Run 11, 4 m left", "0 3 6 3 0\n".repeat(2))
  expect [11, 12].all(run => entries(tab, run) == ["0", "3", "6", "3", "0"])
  expect tab.is_disabled("Add a run")
}
