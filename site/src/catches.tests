import test_tabs { css, open_tab }
import ./helpers { enter, saved_text, small_test, type_run }

with test_tabs

const averages = css(".averages td")

test "the average and the tubes follow the runs" {
  tab = small_test("0 2 10 4 1")
  tab.click("Add a run")
  expect tab.is_focused("Run 2, 4 m left")
  type_run(tab, 2, "0 3 30 x 0")
  expect tab.texts(averages) == ["0", "2.5", "20.0", "≈9.5", "0.5"]
  expect tab.texts(css(".estimate")) == ["≈15.0"]
  expect tab.attribute(css(".bars .level.estimated"), "style") == "top: 52.5%;"
  tab.click("Remove run 1")
  expect tab.texts(averages) == ["0", "3.0", "30.0", "≈15.0", "0"]
}

test "a run with a blank or a slip isn't counted, and the page says why" {
  tab = small_test("0 2 10 4 1")
  tab.click("Add a run")
  type_run(tab, 2, "0 8 8")
  expect tab.has_text(css(".flaws"), "Run 2 isn't counted: 2 trays are still blank.")
  type_run(tab, 2, "0 8 8o 8 0")
  expect tab.has_text(css(".flaws"), "Run 2 isn't counted: 1 entry isn't a weight")
  expect tab.attribute("Run 2, centre", "aria-invalid") == "true"
  expect tab.texts(averages) == ["0", "2.0", "10.0", "4.0", "1.0"]
  enter(tab, "Run 2, centre", "8")
  expect tab.count(css(".flaws li")) == 0
  expect tab.texts(averages) == ["0", "5.0", "9.0", "6.0", "0.5"]
}

test "a dash is a slip, whether it's typed or pasted, and the page says to type 0 or x" {
  is_typed = each(true, false)
  tab = small_test(if is_typed { "- 4 10 4 -" } else { "" })
  if not is_typed { tab.paste("Run 1, 4 m left", "-\t4\t10\t4\t-") }
  expect tab.count(css(".score")) == 0 and tab.count(css(".run [aria-invalid=true]")) == 2
  expect tab.has_text(css(".flaws"), "Run 1 isn't counted: 2 entries aren't a weight")
  expect tab.has_text(css(".flaws"), "Type 0 for an empty tray, or x for a spilled one.")
  type_run(tab, 1, "0 4 10 4 0")
  expect tab.texts(css(".score")) == ["101.9%"]
}

test "a run that caught nothing isn't counted" {
  tab = small_test("0 0 x 0 0")
  expect tab.texts(css(".flaws li")) == ["Run 1 isn't counted: no tray caught anything."]
}

test "a run that's mostly guesses isn't counted, and the page says how much was weighed" {
  tab = small_test("0 4 10 4 0")
  tab.click("Add a run")
  type_run(tab, 2, "x x 5 x x")
  expect tab.texts(css(".score")) == ["101.9%"] and tab.texts(css(".widths p")) == ["4 m"]
  expect tab.texts(averages) == ["0", "4.0", "10.0", "4.0", "0"]
  expect tab.texts(css(".flaws li"))
    == ["Run 2 isn't counted: 1 of 5 trays weighed. It takes at least half."]
}

test "wheels and spills together can leave too few trays weighed" {
  tab = small_test("1 9 5 9 1")
  tab.click("Wheel at 2 m left")
  tab.click("Wheel at 2 m right")
  tab.type("Pass width", "3")
  expect tab.texts(css(".score")) == ["10.9%"]
  enter(tab, "Run 1, centre", "x")
  expect tab.count(css(".score")) == 0
  expect tab.has_text(css(".flaws"), "Run 1 isn't counted: 2 of 5 trays weighed.")
}

test "a run with exactly half of its trays weighed counts" {
  tab = small_test("1 x x 4")
  enter(tab, "Trays", "4")
  expect tab.texts(averages) == ["1.0", "≈2.0", "≈3.0", "4.0"]
  expect tab.texts(css(".evenness > *")) == ["Variation (CV) at 8 m", "44.8%", "Misses the target"]
}

test "a 0 under a wheel is estimated, and comes back if the wheel is taken away" {
  tab = small_test("0 0 10 4 1")
  tab.click("Wheel at 2 m left")
  expect tab.texts(averages) == ["0", "≈5.0", "10.0", "4.0", "1.0"]
  tab.click("Wheel at 2 m left")
  expect tab.value("Run 1, 2 m left") == "0"
}

test "trays are added and removed at both ends" {
  tab = small_test("1 2 10 4 3")
  expect tab.has_text(css(".alert"), "beyond the row")
  enter(tab, "Trays", "7")
  expect tab.value("Run 1, 6 m left") == "" and tab.value("Run 1, 4 m right") == "3"
  enter(tab, "Trays", "3")
  expect tab.texts(averages) == ["2.0", "10.0", "4.0"]
  expect tab.has_text(css(".toasts"), "2 entries went with the end trays.")
  tab.click("Undo")
  expect tab.value("Run 1, 4 m right") == "3"
}

test "the loss of even one entry is reported, and of a blank isn't" {
  tab = small_test("1 2 10 4")
  enter(tab, "Trays", "4")
  expect not tab.has_text(css("body"), "went with the end trays")
  enter(tab, "Trays", "3")
  expect tab.has_text(css(".toasts"), "1 entry went with the end trays.")
}

test "the dealer is told when taking off one tray moves the rest, and so changes the CV" {
  tab = open_tab("/")
  expect tab.texts(css(".tab-score"))[2] == "2.9% ✓"
  enter(tab, "Trays", "30")
  expect tab.texts(css(".tab-score"))[2] == "8.5% ✓"
  expect tab.has_text(css(".toasts"), "moved by half a spacing")
}

test "a new number of trays brings a warning just when it moves a catch" {
  set_time_limit(120s)
  tab = small_test(each("1 2 77 4 3", ""))
  places_of_77 = [tab.value("Trays"), each("3", "4", "6", "7", "8")].map(count => {
    enter(tab, "Trays", count)
    List
      .filled_by(tab.count(css(".run input")), tray => css("#cell-0-{tray}"))
      .filter(field => tab.value(field) == "77")
      .map(field => tab.name_of(field))
  })

  expect tab.has_text(css("body"), "moved by half a spacing")
    == (places_of_77[0] != places_of_77[1])
}

test "a row that can't be is refused" {
  tab = small_test("0 2 10 4 1")
  enter(tab, "Trays", each("2", "151", "", "many"))
  enter(tab, "Spacing, m", "0")
  expect tab.texts(css(".positions th[scope=col]")) == ["4L", "2L", "0", "2R", "4R"]
}

test "each setting has its own name and runs" {
  tab = small_test("0 2 10 4 1")
  expect tab.is_disabled("Remove setting")
  tab.click("Add a setting")
  enter(tab, "Name of setting B", "Tilted")
  type_run(tab, 1, "0 5 6 5 0")
  expect tab.texts(css("[role=tab] .title")) == ["Setting A", "Tilted"]
  tab.click(css("[role=tab]:first-child"))
  expect tab.value("Run 1, centre") == "10"
  tab.click("Remove setting")
  expect tab.value("Run 1, centre") == "6" and tab.value("Name of setting A") == "Tilted"
}

test "removing the only run leaves a blank one" {
  tab = small_test("0 2 10 4 1")
  tab.click("Remove run 1")
  expect tab.value("Run 1, centre") == "" and tab.count(css(".level")) == 0
}

test "pasted runs are one step to undo, and a row that's too long changes nothing" {
  tab = small_test("0 2 10 4 1")
  tab.paste("Run 1, centre", "0\t1\t6\t3\t0\n0\t3\t8\t5\t0\n")
  expect tab.texts(averages) == ["0", "2.0", "7.0", "4.0", "0"]
  tab.paste("Run 1, 4 m left", "1 2 3 4 5 6")
  expect tab.has_text(css(".toasts"), "A row has 6 values, and there's room for 5")
  expect tab.value("Run 1, 4 m left") == "0"
  tab.click("Undo")
  expect tab.texts(averages) == ["0", "2.0", "10.0", "4.0", "1.0"]
}

test "a pasted column whose first cell is empty leaves that tray blank" {
  tab = small_test("9 9 9 9 9")
  tab.paste("Run 1, 4 m left", "\n2\n3\n4\n5")
  expect tab.value("Run 1, 4 m left") == "" and tab.count(css(".score")) == 0
  enter(tab, "Run 1, 4 m left", "1")
  expect tab.texts(averages) == ["1.0", "2.0", "3.0", "4.0", "5.0"]
}

test "a pasted column whose last cell is empty doesn't skip the wheel" {
  tab = small_test("9 9 9 9 9")
  tab.click("Wheel at 2 m left")
  tab.paste("Run 1, 4 m left", "1\n0\n3\n4\n\n")
  expect tab.value("Run 1, centre") == "3" and tab.value("Run 1, 4 m right") == ""
}

test "part of a run is pasted from the cursor's tray, in the cursor's run" {
  tab = small_test("1 1 1 1 1")
  tab.click("Add a run")
  type_run(tab, 2, "3 3 3 3 3")
  tab.paste("Run 2, centre", "5 7")
  expect tab.texts(averages) == ["2.0", "2.0", "3.0", "4.0", "2.0"]
  expect tab.value("Run 1, centre") == "1"
}

test "runs are pasted, added and removed in the setting that's showing" {
  tab = small_test("0 2 10 4 1")
  tab.click("Add a setting")
  tab.paste("Run 1, centre", "0 1 6 3 0\n0 3 8 5 0")
  tab.click("Remove run 1")
  tab.click("Add a run")
  expect tab.count(css(".run")) == 2 and tab.texts(averages) == ["0", "3.0", "8.0", "5.0", "0"]
  tab.click(css("[role=tab]:first-child"))
  expect tab.count(css(".run")) == 1 and tab.texts(averages) == ["0", "2.0", "10.0", "4.0", "1.0"]
}

test "a pasted run replaces what was being typed in the cursor's cell" {
  tab = small_test("0 2 4 3 2")
  tab.type("Run 1, 4 m left", "7")
  tab.paste("Run 1, 4 m left", "0 5 6 5 0")
  expect tab.is_focused("Run 1, 4 m left")
  tab.press("enter")
  expect tab.texts(averages) == ["0", "5.0", "6.0", "5.0", "0"]
}

test "whatever was being typed, the cursor's cell ends with the paste's value unless that's refused" {
  set_time_limit(120s)
  tab = small_test("0 2 4 3 2")
  typed = each("7", "")
  values = each("0", "1") + " 5".repeat(each(1, 4, 5))
  tab.type("Run 1, 4 m left", typed)
  tab.paste("Run 1, 4 m left", values)
  tab.press("enter")
  tab.reload()
  fits = values.words().list().size <= 5
  expect tab.value("Run 1, 4 m left") == if fits { values[..1] } else { typed }
}

test "the dealer is told when a pasted catch goes under a wheel" {
  tab = small_test("0 2 4 3 2")
  tab.click("Wheel at 2 m left")
  tab.paste("Run 1, 4 m left", "1 5 6")
  expect tab.has_text(css("body"), "under a wheel")
}

test "there's a warning just when a pasted catch can't be seen" {
  set_time_limit(120s)
  tab = small_test("")
  tab.click(each("Wheel at 2 m left", "Wheel at centre"))
  text = each("11 12", "11 12 13 14", "11 0 x 14 15", "11 0 0 14 15\n21 22 0 24 25")
  tab.paste("Run 1, 4 m left", text)
  fields = tab.count(css(".run")) * 5
  shown = List
    .filled_by(fields, at => css("#cell-{at / 5}-{at % 5}"))
    .filter(field => tab.count(field) == 1)
    .map(field => tab.value(field))
  is_all_shown = text.words().list().all(typed => typed is "0" | "x" or shown.has(typed))
  expect tab.has_text(css("body"), "under a wheel") == not is_all_shown
}

test "runs that are pasted side by side are refused, and nothing changes" {
  tab = small_test("0 2 10 4 1")
  before = saved_text(tab)
  tab.paste(each("Run 1, 4 m left", "Run 1, 4 m right"), "1\t2\n2\t3\n6\t7\n3\t4\n1\t2\n")
  tab.press("enter")
  expect tab.count(css(".run")) == 1 and tab.texts(css(".score")) == ["104.6%"]
  expect saved_text(tab) == before
  expect tab.has_text(css(".toasts"), "Paste one column at a time.")
}

test "runs side by side aren't taken for too many runs, with or without the wheels' lines" {
  tab = open_tab("/")
  tab.paste("Run 1, 15 m left", "1\t2\t3\n".repeat(each(31, 29)))
  expect tab.has_text(css(".toasts"), "Paste one column at a time.")
  expect not tab.has_text(css(".toasts"), "up to 12 runs") and tab.is_disabled("Undo")
}

test "five whole runs on five trays aren't taken for runs side by side" {
  tab = small_test("0 2 10 4 1")
  tab.paste("Run 1, 4 m left", "1\t2\t6\t3\t1\n".repeat(5))
  expect tab.count(css(".run")) == 5 and tab.texts(averages) == ["1.0", "2.0", "6.0", "3.0", "1.0"]
}

// Finishing the run fills in the verdict, which is above the grid on a phone.
test "one tap on Add a run keeps the catch that's being typed, and adds the run" {
  set_time_limit(120s)
  tab = small_test("0 2 10 4", is_phone: true)
  tab.type("Run 1, 4 m right", "1")
  tab.tap("Add a run")
  expect tab.count(css(".run")) == 2 and tab.is_focused("Run 2, 4 m left")
  expect tab.texts(averages) == ["0", "2.0", "10.0", "4.0", "1.0"]

  // The catch was saved first, so Undo takes back only the new run.
  tab.tap("Undo")
  expect tab.count(css(".run")) == 1 and tab.value("Run 1, 4 m right") == "1"
}

test "a number of trays that's refused gets a notice, however it's finished" {
  tab = small_test("0 2 10 4 1")
  tab.type("Trays", "200")
  tab.press(each("enter", "tab"))
  expect tab.has_text(css("body"), "This isn't valid") and tab.count(css(".averages td")) == 5
}

test "a number of trays may have spaces round it, or be in another script" {
  tab = small_test("0 2 10 4 1")
  enter(tab, "Trays", each(" 7 ", "٧"))
  expect tab.count(css(".averages td")) == 7
}
