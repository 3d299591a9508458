import test_tabs { BrowserTab, css, open_blank_tab }

// The trays of `small_test`, which are 2 m apart.
const places = ["4 m left", "2 m left", "centre", "2 m right", "4 m right"]

pub fn enter(tab: BrowserTab, field: Str, text: Str) {
  tab.type(field, text)
  tab.press("enter")
}

pub fn type_run(tab: BrowserTab, run: Int, catches: Str) {
  for tray, typed in catches.words().list() { enter(tab, "Run {run}, {places[tray]}", typed) }
}

// Opens a test that's small enough to work out by hand, with five trays, one run and no wheels.
pub fn small_test(catches: Str, is_phone: Bool = false) -> BrowserTab {
  tab = open_blank_tab()
  if is_phone {
    tab.add_touch_screen()
    tab.resize(390, 800)
  }

  tab.visit("/")
  tab.click("New test")
  tab.click("Wheel at 1 m left")
  tab.click("Wheel at 1 m right")
  enter(tab, "Trays", "5")
  enter(tab, "Spacing, m", "2")
  type_run(tab, 1, catches)
  tab
}
