import json
import test_tabs { BrowserTab, css, open_blank_tab, open_tab }
import ./job { Job }
import ./library { Library }

// The trays of `small_test`, which are 2 m apart.
const places = ["4 m left", "2 m left", "centre", "2 m right", "4 m right"]

pub fn enter(tab: BrowserTab, field: Str, text: Str) {
  tab.type(field, text)
  tab.press("enter")
}

pub fn type_run(tab: BrowserTab, run: Int, catches: Str) {
  for tray, typed in catches.words().list() { enter(tab, "Run {run}, {places[tray]}", typed) }
}

// Opens a test that's small enough to work out by hand, with five trays, one run and no wheels.
pub fn small_test(catches: Str, is_phone: Bool = false) -> BrowserTab {
  tab = open_blank_tab()
  if is_phone {
    tab.add_touch_screen()
    tab.resize(390, 800)
  }

  tab.visit("/")
  tab.click("New test")
  tab.click("Wheel at 1 m left")
  tab.click("Wheel at 1 m right")
  enter(tab, "Trays", "5")
  enter(tab, "Spacing, m", "2")
  type_run(tab, 1, catches)
  tab
}

// A small test with several runs, which is driven back and forth at 4 m.
pub fn with_runs(runs: [Str], is_phone: Bool = false) -> BrowserTab {
  tab = small_test("", is_phone: is_phone)
  tab.paste("Run 1, 4 m left", runs.join("\n"))
  tab.type("Pass width", "2")
  tab
}

// Opens the example's third setting, in a browser of its own.
pub fn setting_c(browser: Str = "example") -> BrowserTab {
  tab = open_tab("/", browser: browser)
  tab.click(css("[role=tab]:nth-child(3)"))
  tab
}

// The same, with 48 typed for 4.8.
pub fn mistyped_example() -> BrowserTab {
  tab = setting_c(browser: "mistyped")
  enter(tab, "Run 2, 10 m left", "48")
  tab
}

// Each run's CV, balance and total.
pub fn own_figures(tab: BrowserTab) -> List<List<Text>> {
  List.filled_by(
    tab.count(css(".own-figures tbody tr")),
    run => tab.texts(css(".own-figures tbody tr:nth-child({run + 1}) > *"))[1..4].list(),
  )
}

// What a run's fields hold, from left to right. A wheel's tray has no field.
pub fn entries(tab: BrowserTab, run: Int) -> List<Text> {
  List
    .filled_by(tab.count(css(".averages td")), tray => css("#cell-{run - 1}-{tray}"))
    .filter(field => tab.count(field) == 1)
    .map(field => tab.value(field))
}

pub fn click_elsewhere(tab: BrowserTab) { tab.click(css("#catches")) }

pub fn saved_job(tab: BrowserTab) -> Job {
  json.decode<Library>(tab.stored(:local, "tray-tests") else "").open_job()
}
