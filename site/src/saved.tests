// The tests that are kept in the browser. Several tabs share them, and none may undo or overwrite
// another's work.
import json
import test_tabs { BrowserTab, css, open_blank_tab, open_tab }
import ./helpers {
  averages, choose, enter, example_name, saved_library, saved_text, small_test_at_10m, storage_key,
}

with test_tabs

fn saved_test(name: Str, catches: Str) -> Text {
  layout = `{"spacing":2,"wheels":[false,false,false,false,false]}`
  setting = `{"name":"","runs":[` + json.encode(catches.words().map(typed => Text(typed))) + "]}"
  `{"name":"` + name + `","sheet":{"layout":` + layout + `,"settings":[` + setting + `]},"plan":{}}`
}

// Opens Byrne's test, whose catches are 1 2 4 3 2, with one step to undo.
fn two_tests() -> BrowserTab {
  (byrne, walsh) = (saved_test("Byrne", "1 2 0 3 2"), saved_test("Walsh", "6 6 6 6 6"))
  tab = open_blank_tab()
  tab.store(:local, storage_key, `{"jobs":[` + byrne + "," + walsh + `],"open":0}`)
  tab.visit("/")
  enter(tab, "Run 1, centre", "4")
  tab
}

// Takes steps in another tab while this one is frozen, as a phone freezes one that's out of sight.
fn while_frozen(tab: BrowserTab, steps: fn(BrowserTab)) {
  other = open_blank_tab(browser: "awake")
  other.store(:local, storage_key, saved_text(tab))
  other.visit("/")
  steps(other)
  tab.store(:local, storage_key, saved_text(other), is_heard: false)
}

test "a tab that was frozen doesn't save its test over one that was opened meanwhile" {
  tab = two_tests()
  while_frozen(tab, other => choose(other, "Walsh"))
  tab.click("Circling")
  tab.click("Tests")
  expect tab.texts(css("[role=menuitemradio]")).has("Walsh")
}

type Step = type_a_catch | drive | undo | start_a_test | open_another | delete

fn take_step(tab: BrowserTab, step: Step, typed: Str) {
  match step {
    :type_a_catch => enter(tab, "Run 1, centre", typed)
    :drive => tab.click("Circling")
    :undo => tab.press_in("Run 1, centre", "ctrl+z")
    :start_a_test => tab.click("New test")
    :open_another => choose(tab, "Walsh")
    :delete => {
      choose(tab, "Delete this test")
      tab.click("Delete")
    }
  }
}

test "a tab never changes or deletes anything that it hadn't shown" {
  set_time_limit(120s)
  tab = two_tests()
  shown = saved_library(tab).open_job()
  while_frozen(tab, other => take_step(other, each(Step.all), "8"))
  unseen = saved_library(tab).jobs.filter(job => job != shown)
  take_step(tab, each(Step.all), "9")
  expect unseen.all(job => saved_library(tab).jobs.has(job))

  // Undo mustn't bring back what the other tab replaced, either.
  take_step(tab, :undo, "")
  expect unseen.all(job => saved_library(tab).jobs.has(job))
}

test "a tab says so when it's too far behind to make a change, and can then make it" {
  tab = two_tests()
  while_frozen(tab, other => enter(other, "Run 1, 2 m left", "5"))
  enter(tab, "Run 1, centre", "7")
  expect tab.has_text(css(".toasts"), "Another tab had changed this test")
  expect tab.value("Run 1, centre") == "4"
  enter(tab, "Run 1, centre", "7")
  expect tab.texts(averages) == ["1.0", "5.0", "7.0", "3.0", "2.0"]
}

test "a catch stays with its test when another tab opens a different one" {
  first = two_tests()
  first.type("Run 1, centre", "7")
  second = open_tab("/")
  choose(second, "Walsh")
  first.press("enter")
  expect second.value("Run 1, centre") == "6"
  expect first.value("Name of this test") == "Byrne" and first.value("Run 1, centre") == "7"
}

test "whatever another tab does, what's typed goes into no test but the one that it was typed in" {
  set_time_limit(120s)
  tab = two_tests()
  tab.type("Run 1, 2 m left", "77")
  take_step(open_tab("/"), each(Step.all), "8")
  tab.press("enter")
  for job in saved_library(tab).jobs {
    expect job.sheet.settings[0].runs[0].has("77") == (job.name == "Byrne")
  }

  has_byrne = saved_library(tab).jobs.any(job => job.name == "Byrne")
  expect (tab.value("Name of this test") == "Byrne") == has_byrne
  expect tab.has_text(css("body"), "was deleted in another tab") == not has_byrne
}

test "a reload goes back to the test that was last worked on" {
  tab = two_tests()
  choose(open_tab("/"), "Walsh")
  enter(tab, "Run 1, centre", "7")
  tab.reload()
  expect tab.value("Name of this test") == "Byrne" and tab.value("Run 1, centre") == "7"
}

test "a catch doesn't go into the next setting when another tab removes the one before" {
  tab = open_tab("/")
  tab.click(css("[role=tab]:nth-child(2)"))
  tab.type("Run 1, centre", "77")
  open_tab("/").click("Remove setting")
  tab.press("enter")
  expect tab.value("Name of setting B") == "Vanes out one notch"
  expect tab.value("Run 1, centre") == "11.8"
}

test "however another tab rearranges the test, what's typed goes into no other tray" {
  set_time_limit(120s)
  tab = two_tests()
  tab.click("Add a run")
  tab.type("Run 1, 2 m left", "77")
  other = open_tab("/")
  match each("Remove run 1", "Remove setting", "Trays") {
    "Trays" => enter(other, "Trays", each("3", "7"))
    "Remove setting" => {
      other.click("Add a setting")
      other.click(css("[role=tab]:first-child"))
      other.click("Remove setting")
    }
    else => other.click("Remove run 1")
  }

  before = saved_library(tab)
  tab.press("enter")
  expect saved_library(tab) == before
  expect tab.has_text(css("body"), "Another tab has added or removed")
}

test "a tab isn't warned of its own new run when another tab saves" {
  tab = two_tests()
  tab.click("Add a run")
  enter(open_tab("/"), "Run 1, centre", "8")
  expect tab.is_focused("Run 2, 4 m left") and not tab.has_text(css("body"), "Another tab")
}

test "two tabs keep each other's entries" {
  first = small_test_at_10m("1 2 4 3 2")
  second = open_tab("/")
  first.type("Run 1, centre", "7")
  enter(second, "Run 1, 2 m left", "5")
  first.press("enter")
  for tab in [first, second] {
    expect tab.texts(averages) == ["1.0", "5.0", "7.0", "3.0", "2.0"]
  }
}

test "Delete spares a test that another tab opened meanwhile" {
  first = small_test_at_10m("1 2 4 3 2")
  second = open_tab("/")
  choose(first, "Delete this test")
  choose(second, example_name)
  first.click("Delete")
  expect first.value("Name of this test") == example_name
  second.click("Tests")
  expect second.texts(css("[role=menuitemradio]")) == [example_name]
}

test "Delete spares a test that another tab changed meanwhile" {
  first = small_test_at_10m("1 2 4 3 2")
  choose(first, "Delete this test")
  enter(open_tab("/"), "Run 1, centre", "9")
  first.click("Delete")
  expect first.value("Run 1, centre") == "9"
  expect first.has_text(css(".toasts"), "Another tab had changed this test")
}

test "a test is all there after a reload, even a slip" {
  tab = small_test_at_10m("1 2 4 3 2o")
  enter(tab, "Name of this test", "Byrne")
  tab.click("Circling")
  tab.type("Pass width", "4")
  tab.reload()
  expect tab.value("Name of this test") == "Byrne" and tab.value("Run 1, 4 m right") == "2o"
  enter(tab, "Run 1, 4 m right", "2")
  expect tab.texts(css(".score")) == ["23.6%"]
}

test "damaged storage is reported" {
  tab = open_tab("/")
  tab.store(:local, storage_key, `{"jobs":[],"open":0}`)
  tab.reload()
  expect tab.has_text(css(".alert"), "can't be read")
    and tab.value("Name of this test") == example_name
}
