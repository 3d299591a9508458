// What the page tests share: ways to open a test, steps to take in it, and what to read back.
import json
import test_tabs { BrowserTab, css, open_blank_tab, open_tab }
import ./job { Job }
import ./layout { Layout, Spacing }
import ./library { Library }
import ./paste { paste }
import ./pasted_text { split_into_runs }
import ./sheet { Cell, Setting, Sheet }

pub const storage_key = "tray-tests"
pub const example_name = "Example: twin-disc spreader, CAN"
pub const averages = css(".averages td")

// A small test can be worked out by hand. It has these five trays, 2 m apart, and no wheels, and is
// driven back and forth.
const places = ["4 m left", "2 m left", "centre", "2 m right", "4 m right"]

pub fn enter(tab: BrowserTab, field: Str, text: Str) {
  tab.type(field, text)
  tab.press("enter")
}

pub fn press_keys(tab: BrowserTab, keys: Str) {
  for key in keys.words() { tab.press(key) }
}

pub fn type_run(tab: BrowserTab, run: Int, catches: Str) {
  for tray, typed in catches.words().list() { enter(tab, "Run {run}, {places[tray]}", typed) }
}

pub fn click_elsewhere(tab: BrowserTab) { tab.click(css("#catches")) }

// Picks an item from the Tests menu.
pub fn choose(tab: BrowserTab, item: Str) {
  tab.click("Tests")
  tab.click(item)
}

pub fn open_file(tab: BrowserTab, name: Str, body: [u8]) {
  tab.add_file(name, "application/json", body)
  tab.type(css("[type=file]"), name)
}

// A sheet of one setting, with no wheels.
pub fn sheet_of(runs: List<List<Text>>, spacing: Spacing = 1) -> Sheet {
  layout = Layout { spacing, wheels: runs[0].map(_ => false) }
  Sheet.of(layout, [Setting { name: "", runs }]) else panic("each run has a cell for each tray")
}

// Opens the page in a browser that has just this test saved.
pub fn open_saved(job: Job, browser: Str = "tab") -> BrowserTab {
  tab = open_blank_tab(browser: browser)
  tab.store(:local, storage_key, json.encode(Library.of(job)))
  tab.visit("/")
  tab
}

// Starts a small test, and types one run. The width is left at the example's 18 m, so it's scored
// at the nearest that five trays allow.
pub fn small_test_at_10m(catches: Str, is_phone: Bool = false) -> BrowserTab {
  tab = open_blank_tab()
  if is_phone {
    tab.add_touch_screen()
    tab.resize(390, 800)
  }

  tab.visit("/")
  tab.click("New test")
  tab.click("Wheel at 1 m left")
  tab.click("Wheel at 1 m right")
  enter(tab, "Trays", "5")
  enter(tab, "Spacing, m", "2")
  type_run(tab, 1, catches)
  tab
}

// Starts a small test, pastes its runs, and sets the width.
pub fn small_test_at_4m(runs: [Str], is_phone: Bool = false) -> BrowserTab {
  tab = small_test_at_10m("", is_phone: is_phone)
  tab.paste("Run 1, 4 m left", runs.join("\n"))
  tab.type("Pass width", "2")
  tab
}

// Opens the example's third setting, in a browser of its own.
pub fn setting_c(browser: Str = "example") -> BrowserTab {
  tab = open_tab("/", browser: browser)
  tab.click(css("[role=tab]:nth-child(3)"))
  tab
}

// The same, with 48 typed for 4.8.
pub fn mistyped_example() -> BrowserTab {
  tab = setting_c(browser: "mistyped")
  enter(tab, "Run 2, 10 m left", "48")
  tab
}

// Each run's CV, balance and total.
pub fn own_figures(tab: BrowserTab) -> List<List<Text>> {
  List.filled_by(
    tab.count(css(".own-figures tbody tr")),
    run => tab.texts(css(".own-figures tbody tr:nth-child({run + 1}) > *"))[1..4].list(),
  )
}

// What a run's fields hold, from left to right. A wheel's tray has no field.
pub fn entries(tab: BrowserTab, run: Int) -> List<Text> {
  List
    .filled_by(tab.count(averages), tray => css("#cell-{run - 1}-{tray}"))
    .filter(field => tab.count(field) == 1)
    .map(field => tab.value(field))
}

pub fn saved_text(tab: BrowserTab) -> Text? { tab.stored(:local, storage_key) }

pub fn saved_library(tab: BrowserTab) -> Library { json.decode<Library>(saved_text(tab) else "") }

pub fn saved_job(tab: BrowserTab) -> Job { saved_library(tab).open_job() }

// The runs of all the open test's settings.
pub fn saved_runs(tab: BrowserTab) -> List<List<Text>> {
  saved_job(tab).sheet.settings.flat_map(setting => setting.runs)
}

pub const one_wheel = [false, true, false, false, false]
pub const no_wheels = [false, false, false, false, false]

// Pastes over a run of five 9s, with no page, and gives each run as "1|2|3|4|5".
pub fn pasted(text: Str, tray: Size, wheels: List<Bool> = one_wheel) -> List<Text> {
  layout = Layout { spacing: 1, wheels }
  var sheet =
    Sheet.of(layout, [Setting { name: "", runs: [List.filled(5, "9")] }]) else panic("it fits")
  paste(edit sheet, 0, Cell { run: 0, tray }, split_into_runs(text, wheels))
  sheet.settings[0].runs.map(cells => cells.join("|"))
}
