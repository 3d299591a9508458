// The farmer's copy, on upright A4.
import json
import test_tabs { BrowserTab, css, open_blank_tab }
import ./job { Job, Plan }
import ./layout { Layout }
import ./library { Library }
import ./sheet { Setting, Sheet }

with test_tabs

// The height in pixels of a line of 7-point text, in a font that's 1.15 times as tall as its size.
const seven_points = 7.0 * 96.0 / 72.0 * 1.15

fn sheet_of(runs: List<List<Text>>) -> Sheet {
  layout = Layout { spacing: 1, wheels: runs[0].map(_ => false) }
  Sheet.of(layout, [Setting { name: "", runs }]) else panic("each run has a cell for each tray")
}

// No two catches are spelled the same, so one that's out of place shows.
fn numbered_runs(tray_count: Size, run_count: Size) -> List<List<Text>> {
  List.filled_by(run_count, run => List.filled_by(tray_count, tray => "{tray + 1}.{run + 1}"))
}

// The window is the size of the paper inside its margins, which is 190 by 277 mm.
fn printed(sheet: Sheet) -> BrowserTab {
  tab = open_blank_tab()
  tab.store(:local, "tray-tests", json.encode(Library.of(Job { name: "", sheet, plan: Plan {} })))
  tab.resize(718, 1047)
  tab.visit("/")
  tab.set_printing(true)
  tab
}

test "with 97 trays, a run's label can be read on paper" {
  set_time_limit(120s)
  tab = printed(sheet_of(numbered_runs(97, 3)))
  for label in tab.bounding_boxes(css("th span", text: "Run 1")) {
    expect label.height >= seven_points
  }
}
