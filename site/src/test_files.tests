import test_tabs { css, open_blank_tab, open_tab }
import ./helpers { enter, small_test }

with test_tabs

test "a file carries a whole test to another computer" {
  tab = small_test("1 x 4 3 2")
  enter(tab, "Name of this test", "Byrne: 8/1")
  tab.click("Circling")
  tab.click("Save as a file")
  file = tab.downloads()[0]
  expect file.name == "Byrne 8-1.traytest.json"

  other = open_tab("/", browser: "office")
  other.add_file("byrne.json", "application/json", file.body)
  other.type(css("[type=file]"), "byrne.json")
  expect other.value("Name of this test") == "Byrne: 8/1"
  expect other.texts(css(".averages td")) == ["1.0", "≈2.5", "4.0", "3.0", "2.0"]
  expect other.attribute("Circling", "aria-pressed") == "true"
  other.click("Tests")
  expect other.is_visible("Example: twin-disc spreader, CAN")
}

test "a file that isn't a test changes nothing" {
  tab = small_test("1 2 4 3 2")
  tab.add_file("notes.json", "application/json", each("", "1,2,3", `{"name":"A"}`).bytes)
  tab.type(css("[type=file]"), "notes.json")
  expect tab.has_text(css(".toasts"), "“notes.json” isn't a test that this page saved.")
  expect tab.value("Run 1, centre") == "4"
}

test "a file of a test that's already here becomes a test of its own" {
  tab = small_test("1 2 4 3 2")
  enter(tab, "Name of this test", "Byrne")
  tab.click("Save as a file")
  tab.add_file("byrne.json", "application/json", tab.downloads()[0].body)
  tab.type(css("[type=file]"), "byrne.json")
  enter(tab, "Name of this test", "Byrne again")
  enter(tab, "Run 1, centre", "9")
  tab.click("Tests")
  tab.click("Byrne")
  expect tab.value("Run 1, centre") == "4"
}

test "a file or a saved test with dashes in it opens, and shows them as slips" {
  layout = `{"spacing":2,"wheels":[false,false,false,false,false]}`
  setting = `{"name":"","runs":[["-","4","10","4","-"]]}`
  job = `{"name":"Old","sheet":{"layout":` + layout + `,"settings":[` + setting + `]},"plan":{}}`
  tab = open_blank_tab()
  is_saved = each(true, false)
  if is_saved {
    tab.store(:local, "tray-tests", `{"jobs":[` + job + `],"open":0}`)
  }

  tab.visit("/")
  if not is_saved {
    tab.add_file("old.json", "application/json", job.bytes)
    tab.type(css("[type=file]"), "old.json")
  }

  expect tab.value("Name of this test") == "Old" and tab.value("Run 1, 4 m left") == "-"
  expect tab.count(css(".score")) == 0 and tab.count(css(".run [aria-invalid=true]")) == 2
}
