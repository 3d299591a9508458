// Several tabs share the saved tests, and none may undo or overwrite another's work.
import json
import test_tabs { BrowserTab, css, open_blank_tab }
import ./helpers { enter, small_test }
import ./library { Library }

with test_tabs

const key = "tray-tests"
const example_name = "Example: twin-disc spreader, CAN"

fn choose(tab: BrowserTab, item: Str) {
  tab.click("Tests")
  tab.click(item)
}

// Takes steps in another tab while this one is frozen, as a phone freezes one that's out of sight.
fn while_frozen(tab: BrowserTab, steps: fn(BrowserTab)) {
  other = open_blank_tab(browser: "awake")
  other.store(:local, key, tab.stored(:local, key))
  other.visit("/")
  steps(other)
  tab.store(:local, key, other.stored(:local, key), is_heard: false)
}

test "a tab that was frozen doesn't save its test over one that was opened meanwhile" {
  tab = small_test("1 2 4 3 2")
  while_frozen(tab, other => choose(other, example_name))
  tab.click("Circling")
  tab.click("Tests")
  expect tab.texts(css("[role=menuitemradio]")).has(example_name)
}

type Step = type_a_catch | drive | undo | start_a_test | open_the_example | delete

fn take_step(tab: BrowserTab, step: Step, typed: Str) {
  match step {
    :type_a_catch => enter(tab, "Run 1, centre", typed)
    :drive => tab.click("Circling")
    :undo => tab.press_in("Run 1, centre", "ctrl+z")
    :start_a_test => tab.click("New test")
    :open_the_example => choose(tab, example_name)
    :delete => {
      choose(tab, "Delete this test")
      tab.click("Delete")
    }
  }
}

fn library_in(tab: BrowserTab) -> Library { json.decode<Library>(tab.stored(:local, key) else "") }

test "a tab never changes or deletes anything that it hadn't shown" {
  set_time_limit(120s)
  tab = small_test("1 2 4 3 2")
  shown = library_in(tab).open_job()
  while_frozen(tab, other => take_step(other, each(Step.all), "8"))
  unseen = library_in(tab).jobs.filter(job => job != shown)
  take_step(tab, each(Step.all), "9")
  expect unseen.all(job => library_in(tab).jobs.has(job))

  // Undo mustn't bring back what the other tab replaced, either.
  take_step(tab, :undo, "")
  expect unseen.all(job => library_in(tab).jobs.has(job))
}
