// Several tabs share the saved tests, and none may undo or overwrite another's work.
import test_tabs { BrowserTab, css, open_blank_tab }
import ./helpers { enter, small_test }

with test_tabs

const key = "tray-tests"
const example_name = "Example: twin-disc spreader, CAN"

fn choose(tab: BrowserTab, item: Str) {
  tab.click("Tests")
  tab.click(item)
}

// Takes steps in another tab while this one is frozen, as a phone freezes one that's out of sight.
fn while_frozen(tab: BrowserTab, steps: fn(BrowserTab)) {
  other = open_blank_tab(browser: "awake")
  other.store(:local, key, tab.stored(:local, key))
  other.visit("/")
  steps(other)
  tab.store(:local, key, other.stored(:local, key), is_heard: false)
}

test "a tab that was frozen doesn't save its test over one that was opened meanwhile" {
  tab = small_test("1 2 4 3 2")
  while_frozen(tab, other => choose(other, example_name))
  tab.click("Circling")
  tab.click("Tests")
  expect tab.texts(css("[role=menuitemradio]")).has(example_name)
}
