// The farmer's copy, on upright A4.
import test_tabs { BrowserTab, css }
import ./example { example_job }
import ./helpers { averages, enter, open_saved, own_figures, sheet_of, small_test_at_4m }
import ./job { Job, Plan }
import ./layout { Spacing }
import ./sheet { Cell, Sheet }

with test_tabs

// The height in pixels of a line of 7-point text, in a font that's 1.15 times as tall as its size.
const seven_points = 7.0 * 96.0 / 72.0 * 1.15

// No two catches are spelled the same, so one that's out of place shows.
fn numbered_runs(tray_count: Size, run_count: Size) -> List<List<Text>> {
  List.filled_by(run_count, run => List.filled_by(tray_count, tray => "{tray + 1}.{run + 1}"))
}

// The window is the size of the paper inside its margins, which is 190 by 277 mm.
fn printed(sheet: Sheet) -> BrowserTab {
  tab = open_saved(Job { name: "", sheet, plan: Plan {} })
  tab.resize(718, 1047)
  tab.set_printing(true)
  tab
}

test "with 97 trays, a run's label can be read on paper" {
  set_time_limit(120s)
  tab = printed(sheet_of(numbered_runs(97, 3)))
  for label in tab.bounding_boxes(css("th span", text: "Run 1")) {
    expect label.height >= seven_points
  }
}

fn band(at: Int, part: Str) -> Text { css(".bands table:nth-child({at + 1}) {part}") }

// One row of the grid, read through the bands in order. Each must have its label, and a cell under
// each of its places.
fn read_row(tab: BrowserTab, row: Str, label: Str) -> List<Text> {
  var cells = List<Text>()
  for at in 0..tab.count(css(".bands table")) {
    texts = tab.texts(band(at, "{row} > *"))
    expect texts[0] == label and texts.size == tab.count(band(at, ".places > *"))
    cells.extend(texts[1..])
  }

  cells
}

fn read_run(tab: BrowserTab, run: Int) -> List<Text> {
  read_row(tab, "tbody tr:nth-child({run + 1})", "Run {run + 1}")
}

// A browser shrinks a page that's too wide, or cuts it off, so the rest of it has to fit too.
fn expect_legible_copy(sheet: Sheet, odd: [Cell] = []) {
  tab = printed(sheet)
  (wheels, runs) = (sheet.layout.wheels, sheet.settings[0].runs)
  expect read_row(tab, ".places", "Metres") == List.filled_by(wheels.size, tray => {
    metres = F64((2 * tray + 1 - wheels.size) * sheet.layout.spacing.units) / 200.0
    if metres < 0.0 { "{-metres}L" } else if metres > 0.0 { "{metres}R" } else { "0" }
  })

  expect tab.count(css(".bands tbody td")) == runs.size * wheels.size
  for run, cells in runs {
    for tray, shown in read_run(tab, run) {
      expect if wheels[tray] or cells[tray] == "x" {
        shown.starts_with("≈")
      } else {
        shown == (if odd.has(Cell { run, tray }) { "◆" } else { "" }) + cells[tray]
      }
    }
  }

  // Each figure is large enough, and is on one line.
  for figure in tab.bounding_boxes(css(".bands :is(span, small):not(:empty)")) {
    expect seven_points <= figure.height < 2.0 * seven_points
  }

  expect not tab.overflows_horizontally(css("html, .bands, .bands th, .bands td"))
  expect tab.texts(css(".run")).is_empty()
}

test "the bands of the example give back every run" {
  set_time_limit(120s)
  expect_legible_copy(example_job().sheet)
}

test "the bands give back every run, however long the row" {
  set_time_limit(120s)
  expect_legible_copy(sheet_of(numbered_runs(each(3, 16, 17, 48, 97, 150), 3)))
}

test "the bands give back every run, however long its catches, estimates and places" {
  set_time_limit(120s)
  var sheet = sheet_of([List.filled(150, each("8", "888", "9999.99", "0008888.880000"))])
  sheet.set_spacing(each(Spacing(2), Spacing(4.99)))
  sheet.toggle_wheel(74)
  expect_legible_copy(sheet)
}

test "the bands of the largest test give back every run" {
  set_time_limit(120s)
  expect_legible_copy(sheet_of(List.filled(12, List.filled(150, "9999.99"))))
}

test "the printed averages and estimates are those on the screen, which shows no bands" {
  set_time_limit(120s)
  tab = printed(example_job().sheet)
  on_paper = read_row(tab, "tfoot tr", "Average")
  expect read_run(tab, 0)[13..18] == ["12.5", "≈12.4", "12.3", "≈12.6", "12.9"]
  tab.set_printing(false)
  expect on_paper == tab.texts(averages) and not tab.is_visible(css(".bands"))
}

test "a capital X in an end tray is estimated alike on the screen and on paper" {
  set_time_limit(120s)
  tab = small_test_at_4m(["0 2 10 4 1"])
  enter(tab, "Run 1, 4 m left", "X")
  on_screen = tab.texts(averages)
  expect tab.texts(css(".estimate")) == ["≈2.0"]
    and on_screen == ["≈2.0", "2.0", "10.0", "4.0", "1.0"]
  expect own_figures(tab) == [["39.8% ✗", "47 : 53", "≈19.0 g"]]
  tab.set_printing(true)
  expect read_run(tab, 0) == ["≈2.0", "2", "10", "4", "1"]
  expect read_row(tab, "tfoot tr", "Average") == on_screen
}

test "a run that isn't counted is printed as it stands, even with a long slip" {
  set_time_limit(120s)
  slip = "spilled".repeat(30)
  tab = printed(sheet_of([["1", "x", "", "-", slip]]))
  expect read_run(tab, 0) == ["1", "≈?", "", "-", slip]
  expect read_row(tab, "tfoot tr", "Average") == List.filled(5, "")
  expect not tab.overflows_horizontally(css("html, .bands td"))
}

test "the settings' tabs and the tables of results fit the paper too" {
  set_time_limit(120s)
  var sheet = example_job().sheet
  for setting in 3..6 {
    sheet.add_setting()
    sheet.rename_setting(setting, "Vanes out two notches, linkage levelled, 540 rpm")
  }

  tab = printed(sheet)
  tab.set_printing(false)
  tab.click("The CV at every width")
  tab.click("How the overlap adds up")
  tab.set_printing(true)
  expect not tab.overflows_horizontally(css("html, [role=tablist], .card, .standings, .workings"))
  expect not tab.overflows_horizontally(css(":is(.standings, .workings) :is(th, td)"))
}

test "a catch that's still being typed is printed" {
  set_time_limit(120s)
  tab = printed(sheet_of([["1", "2", "3"]]))
  tab.set_printing(false)
  tab.type("Run 1, centre", "7")
  tab.set_printing(true)
  expect read_run(tab, 0) == ["1", "7", "3"]
}

// The example's setting C, with 48 typed for 4.8.
fn mistyped_sheet() -> Sheet {
  var sheet = example_job().sheet
  for _ in 0..2 { sheet.remove_setting(0) }
  sheet.set_cell(0, Cell { run: 1, tray: 5 }, "48")
  sheet
}

// Each of these is a line of text, or a block of several.
fn expect_legible_checks(tab: BrowserTab) {
  parts = ".own-figures :is(.variation, small), .warnings b, .basis b, .odd-list :is(b, li), .badge"
  for part in tab.bounding_boxes(css(parts)) { expect part.height >= seven_points }
  expect not tab.overflows_horizontally(css("html, .card, .own-figures, .standings, .bands th"))
  expect tab.texts(css(".own-figures button")).is_empty()
}

test "the copy marks an odd catch, and has the runs' figures and the warnings" {
  set_time_limit(120s)
  tab = printed(mistyped_sheet())
  expect read_run(tab, 1)[4..7] == ["3.7", "◆48", "6.2"]
    and tab.texts(css(".bands .odd")) == ["◆48"]
  expect tab.texts(css(".odd-list li")) == ["Run 2 at 10 m left: 48 g, against a median of 4.6 g."]
  expect own_figures(tab)[1] == ["69.0% ✗", "58 : 42", "≈261.0 g"]
  expect tab.texts(css(".warnings p")) == [
    "The runs disagree: 2 of 3 runs meet the target on their own.",
    "1 odd catch, scored as typed.",
  ]
  expect tab.texts(css(".caution")) == ["1 odd catch", "Runs disagree", "Runs disagree"]
  expect_legible_checks(tab)
}

test "the copy has every run, and marks the one that's set aside in each band" {
  set_time_limit(120s)
  var sheet = mistyped_sheet()
  sheet.toggle_set_aside(0, 1)
  tab = printed(sheet)
  expect read_row(tab, "tbody .set-aside", "Run 2 set aside")[4..7] == ["3.7", "48", "6.2"]
  expect [0, 2].map(run => read_run(tab, run)[5]) == ["4.6", "4.6"]
  expect tab.texts(css(".own-figures tbody tr > :first-child"))
    == ["Run 1", "Run 2 set aside", "Run 3"]
  expect tab.has_text(css(".basis"), "1 run is set aside.")
  expect tab.texts(css(".caution")) == ["1 run set aside"]
  for label in tab.bounding_boxes(css(".bands .set-aside small")) {
    expect seven_points <= label.height < 2.0 * seven_points
  }

  expect_legible_checks(tab)
}

test "the bands give back every run, however long its odd catches" {
  set_time_limit(120s)
  runs = ["0.01", each("8", "8888.88", "0008888.880000")].map(typed => List.filled(40, Text(typed)))
  sheet = sheet_of(runs)
  expect_legible_copy(sheet, odd: List.filled_by(80, at => Cell { run: at / 40, tray: at % 40 }))
}
