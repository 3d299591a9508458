import test_tabs { BrowserTab, css, open_blank_tab, open_tab }
import ./helpers { averages, enter, open_file, small_test_at_10m, storage_key }

with test_tabs

test "a file carries a whole test to another computer" {
  tab = small_test_at_10m("1 x 4 3 2")
  enter(tab, "Name of this test", "Byrne: 8/1")
  tab.click("Circling")
  tab.click("Save as a file")
  file = tab.downloads()[0]
  expect file.name == "Byrne 8-1.traytest.json"

  other = open_tab("/", browser: "office")
  open_file(other, "byrne.json", file.body)
  expect other.value("Name of this test") == "Byrne: 8/1"
  expect other.texts(averages) == ["1.0", "≈2.5", "4.0", "3.0", "2.0"]
  expect other.attribute("Circling", "aria-pressed") == "true"
  other.click("Tests")
  expect other.is_visible("Example: twin-disc spreader, CAN")
}

test "a file that isn't a test changes nothing" {
  tab = small_test_at_10m("1 2 4 3 2")
  open_file(tab, "notes.json", each("", "1,2,3", `{"name":"A"}`).bytes)
  expect tab.has_text(css(".toasts"), "“notes.json” isn't a test that this page saved.")
  expect tab.value("Run 1, centre") == "4"
}

test "a file of a test that's already here becomes a test of its own" {
  tab = small_test_at_10m("1 2 4 3 2")
  enter(tab, "Name of this test", "Byrne")
  tab.click("Save as a file")
  open_file(tab, "byrne.json", tab.downloads()[0].body)
  enter(tab, "Name of this test", "Byrne again")
  enter(tab, "Run 1, centre", "9")
  tab.click("Tests")
  tab.click("Byrne")
  expect tab.value("Run 1, centre") == "4"
}

type Source = storage | file

// Opens a test from the JSON that an earlier version of the page wrote.
fn open_older(job: Str, source: Source) -> BrowserTab {
  tab = open_blank_tab()
  if source is :storage {
    tab.store(:local, storage_key, `{"jobs":[` + job + `],"open":0}`)
  }

  tab.visit("/")
  if source is :file { open_file(tab, "old.json", job.bytes) }
  tab
}

test "a file or a saved test with dashes in it opens, and shows them as slips" {
  layout = `{"spacing":2,"wheels":[false,false,false,false,false]}`
  setting = `{"name":"","runs":[["-","4","10","4","-"]]}`
  job = `{"name":"Old","sheet":{"layout":` + layout + `,"settings":[` + setting + `]},"plan":{}}`
  tab = open_older(job, each(Source.all))
  expect tab.value("Name of this test") == "Old" and tab.value("Run 1, 4 m left") == "-"
  expect tab.count(css(".score")) == 0 and tab.count(css(".run [aria-invalid=true]")) == 2
}

test "an older file or saved test opens with every run in use" {
  job = `{"id":"a","name":"Old","sheet":{"layout":{"spacing":2.00,"wheels":[false,false,false,false,false]},`
    + `"settings":[{"name":"","runs":[["0","3","6","3","0"],["0","4","10","4","0"]]}]},`
    + `"plan":{"driving":"back_and_forth","width":4.00,"target":15.0,"stripe_limit":15}}`
  tab = open_older(job, each(Source.all))
  expect tab.texts(css(".score")) == ["6.7%"] and tab.texts(css(".basis")) == ["From 2 runs."]
}
