// Setting a run aside, and bringing it back.
import test_tabs { BrowserTab, css, open_tab }
import ./helpers {
  averages, enter, mistyped_example, open_file, own_figures, small_test_at_10m, small_test_at_4m,
}

with test_tabs

const score = css(".score")
const basis = css(".basis")
const marked = css(".run.set-aside th span")

test "setting the mistyped run aside mends the score, and loses nothing" {
  tab = mistyped_example()
  tab.click("Set aside run 2")
  expect tab.texts(score) == ["3.3%"] and tab.texts(css(".widths p")) == ["2–21 m"]
  expect tab.texts(basis) == ["From 2 runs, with 2 trays estimated. 1 run is set aside."]
  expect tab.texts(css(".standings .caution")) == ["1 run set aside"]
  expect tab.has_text(css(".standings tbody tr:nth-child(3)"), "1 run set aside")
  expect tab.texts(marked) == ["Run 2 set aside"]
  expect tab.value("Run 2, 10 m left") == "48" and own_figures(tab)[1][0] == "69.0% ✗"
  tab.click(each("Undo", "Bring back run 2"))
  expect tab.texts(score) == ["26.2%"] and tab.count(marked) == 0
  expect tab.count(css(".standings .caution", showing: "set aside")) == 0
}

test "a run's estimate leaves the average with it" {
  tab = small_test_at_4m(["0 3 6 3 0", "0 3 x 3 0", "0 3 6 3 0"])
  expect tab.texts(averages)[2] == "≈5.0" and tab.texts(score) == ["9.1%"]
  tab.click("Set aside run 2")
  expect tab.texts(averages)[2] == "6.0" and tab.texts(score) == ["0.0%"]
  expect own_figures(tab)[1] == ["33.4% ✗", "50 : 50", "≈9.0 g"]
}

fn expect_run_1_aside(tab: BrowserTab) {
  expect tab.texts(marked) == ["Run 1 set aside"] and tab.texts(score) == ["11.2%"]
}

test "the mark stays with its run through a removal, a paste, a reload and a file" {
  tab = small_test_at_4m(["0 3 6 3 0", "0 2 10 4 1", "0 4 10 4 0"])
  tab.click("Set aside run 2")
  expect tab.texts(score) == ["6.7%"]
  tab.click("Remove run 1")
  expect_run_1_aside(tab)
  tab.paste("Run 1, 4 m left", "0 3 6 3 0")
  expect_run_1_aside(tab)
  expect own_figures(tab)[0][0] == "0.0% ✓"
  tab.reload()
  expect_run_1_aside(tab)

  tab.click("Save as a file")
  other = open_tab("/", browser: "office")
  open_file(other, "test.json", tab.downloads()[0].body)
  expect_run_1_aside(other)

  tab.click("Set aside run 2")
  expect tab.count(score) == 0 and tab.is_visible("No run is counted, so there's no CV")
  expect tab.texts(basis) == ["2 runs are set aside."]
  expect tab.texts(css(".standings tbody tr > *"))[1..] == ["No counted run", "", "", "", ""]
  expect tab.texts(css(".standings .caution")) == ["2 runs set aside"]
}

test "the mark stays when the trays change or the run is edited, and new runs have none" {
  tab = small_test_at_4m(["0 3 6 3 0", "0 4 10 4 0"])
  tab.click("Set aside run 1")
  enter(tab, "Trays", "3")
  enter(tab, "Run 1, centre", "9")
  tab.click("Add a run")
  tab.paste("Run 3, centre", "4 10 4\n".repeat(10))
  expect_run_1_aside(tab)
  expect own_figures(tab)[0] == ["20.0% ✗", "50 : 50", "15.0 g"]
  expect tab.count(css(".run")) == 12 and tab.is_disabled("Add a run")
}

test "an incomplete run that's set aside is reported only as set aside" {
  tab = small_test_at_4m(["0 3 6 3 0", "0 3 6o 3 0", "0 3"])
  tab.click("Set aside run 2")
  expect tab.texts(css(".flaws b")) == ["Run 2 is set aside.", "Run 3 isn't counted:"]
  expect tab.texts(basis) == ["From 1 run. 1 run isn't counted. 1 run is set aside."]
  tab.click("Set aside run 1")
  expect tab.texts(basis) == ["1 run isn't counted. 2 runs are set aside."]
}

test "the keyboard sets a run aside and brings it back, and keeps its place" {
  tab = small_test_at_10m("0 2 10 4 1")
  key = each("enter", "space")
  tab.press_in("Set aside run 1", key)
  expect tab.count(marked) == 1 and tab.is_focused("Bring back run 1")
  tab.press(key)
  expect tab.count(marked) == 0
  tab.press("ctrl+z")
  expect tab.count(marked) == 1
}

test "one tap sets a run aside or brings it back, and keeps the catch that's being typed" {
  set_time_limit(120s)
  tab = small_test_at_10m("0 2 10 4", is_phone: true)
  tab.type("Run 1, 4 m right", "1")
  tab.tap("Set aside run 1")
  expect tab.count(marked) == 1 and own_figures(tab)[0][2] == "17.0 g"
  tab.type("Run 1, 4 m right", "1o")
  tab.tap("Bring back run 1")
  expect tab.count(marked) == 0 and tab.has_text(css(".flaws"), "1 entry isn't a weight")
}

test "a run that another tab sets aside is set aside here, and what's being typed is kept" {
  tab = small_test_at_4m(["0 3 6 3 0", "0 4 10 4 0"])
  tab.type("Run 1, centre", "7")
  open_tab("/").click("Set aside run 1")
  tab.press("enter")
  expect_run_1_aside(tab)
  expect own_figures(tab)[0][2] == "13.0 g"
}
