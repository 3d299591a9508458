// Wherever the cursor is, the keys for undo and redo do what the buttons do, unless there's
// unfinished typing. The last two tests try that in every field, and after every kind of edit.
import test_tabs { BrowserTab, css, open_tab, role }
import ./helpers {
  averages, click_elsewhere, enter, entries, open_saved, press_keys, saved_job, sheet_of,
  small_test_at_10m, small_test_at_4m,
}
import ./job { Job, Plan }
import ./sheet { Sheet }

with test_tabs

test "the keys undo and redo an entry without leaving the grid" {
  tab = small_test_at_10m("1 2 4 3 2")
  enter(tab, "Run 1, centre", "9")
  enter(tab, "Run 1, 2 m right", "8")
  tab.press("ctrl+z")
  expect tab.texts(averages) == ["1.0", "2.0", "9.0", "3.0", "2.0"]
  tab.press("ctrl+z")
  expect tab.value("Run 1, centre") == "4"
  tab.press("ctrl+shift+z")
  expect tab.value("Run 1, centre") == "9"
}

test "while a cell is being edited, the keys don't undo an earlier entry" {
  tab = small_test_at_10m("1 2 4 3 2")
  tab.type("Run 1, centre", "9")
  tab.press("ctrl+z")
  expect tab.value("Run 1, 4 m right") == "2"
}

test "Ctrl+Z in Trays brings back the end trays with their catches" {
  set_time_limit(120s)
  tab = open_tab("/")
  enter(tab, "Trays", "21")
  tab.press("ctrl+z")
  click_elsewhere(tab)
  if each(false, true) { tab.reload() }
  expect tab.value("Trays") == "31"
  expect tab.texts(css(".tab-score")) == ["20.9% ✗", "11.3% ✓", "2.9% ✓"]
}

test "with nothing to undo, Ctrl+Z in another field leaves a catch alone" {
  set_time_limit(120s)
  tab = open_tab("/")
  tab.click("Run 2, 4 m left")
  press_keys(tab, "delete enter")
  tab.click("Undo")
  tab.click(each("Name of setting A", "Target CV"))
  tab.press("ctrl+z")
  click_elsewhere(tab)
  expect tab.value("Run 2, 4 m left") == "11" and tab.texts(css(".score")) == ["20.9%"]
}

test "Ctrl+Z takes back a new setting, and not the test's name" {
  set_time_limit(120s)
  tab = open_tab("/")
  tab.click("New test")
  tab.type("Name of this test", "Murphy")
  tab.paste("Run 1, 15 m left", "1 2 3")
  tab.click("Add a setting")
  tab.press("ctrl+z")
  click_elsewhere(tab)
  expect tab.count(role(:tab)) == 1 and entries(tab, 1)[..3] == ["1", "2", "3"]
  expect tab.value("Name of this test") == "Murphy"
}

test "Ctrl+Z in a name takes back a turn, and Undo goes on from there" {
  set_time_limit(120s)
  tab = small_test_at_4m(["0 2 10 4 1", "0 3 9 5 1"])
  tab.click("Run 1, 2 m right")
  press_keys(tab, "backspace enter")
  tab.click("Turn round run 1")
  tab.click("Name of setting A")
  tab.press("ctrl+z")
  click_elsewhere(tab)
  expect entries(tab, 1) == ["0", "2", "10", "", "1"]
  tab.click("Undo")
  expect entries(tab, 1) == ["0", "2", "10", "4", "1"]
}

test "Ctrl+Z in a dialog changes nothing behind it" {
  set_time_limit(120s)
  tab = small_test_at_10m("1 2 4 3 2")
  enter(tab, "Name of setting A", "Tilted")
  tab.click("Tests")
  tab.click("Delete this test")
  tab.press("ctrl+z")
  tab.press("escape")
  expect tab.value("Name of setting A") == "Tilted"
}

test "typing replaces an entry that Ctrl+Z has brought back under the cursor" {
  tab = small_test_at_10m("1 2 4 3 2")
  enter(tab, "Run 1, centre", "")
  press_keys(tab, "left ctrl+z 5 enter")
  expect entries(tab, 1) == ["1", "2", "5", "3", "2"]
}

test "after typing is taken back, more goes where that began" {
  set_time_limit(120s)
  tab = small_test_at_10m("1 2 4 3 2")
  enter(tab, "Name of this test", "Murphy")
  press_keys(tab, "left x x ctrl+z e enter")
  expect tab.value("Name of this test") == "Murphey"
  tab.press_in("Run 1, 2 m left", "enter")
  press_keys(tab, "7 7 ctrl+z 5 enter")
  expect entries(tab, 1) == ["1", "2", "5", "3", "2"]
}

test "Ctrl+Z takes back a number that was refused, and only that" {
  tab = small_test_at_10m("1 2 4 3 2")
  enter(tab, "Trays", "200")
  tab.press("ctrl+z")
  expect tab.value("Trays") == "5" and entries(tab, 1) == ["1", "2", "4", "3", "2"]
}

test "Ctrl+Z takes back a paste that replaced some typing" {
  tab = small_test_at_10m("1 2 4 3 2")
  tab.type("Run 1, centre", "7")
  tab.paste("Run 1, centre", "8 9")
  tab.press("ctrl+z")
  expect entries(tab, 1) == ["1", "2", "4", "3", "2"]
}

test "Enter finishes typing that changed nothing, so Ctrl+Z undoes the step before" {
  tab = small_test_at_10m("1 2 4 3 2")
  enter(tab, "Trays", "5")
  tab.press("ctrl+z")
  expect entries(tab, 1) == ["1", "2", "4", "3", ""]
}

table Field    | label: Str          | entry: Str {
  test_name    | "Name of this test" | "Murphy"
  setting_name | ""                  | "Tilted"
  trays        | "Trays"             | "3"
  spacing      | "Spacing, m"        | "0,5"
  target_cv    | "Target CV"         | "12"
  stripe_limit | "Stripes past"      | "20"
  cell         | ""                  | "7"
}

fn Field.target(self) -> Text {
  match self {
    :setting_name => css("#setting-name")
    :cell => css("#cell-0-1")
    else => @label
  }
}

table Key    | keys: Str      | button: Str {
  undo       | "ctrl+z"       | "Undo"
  redo       | "ctrl+shift+z" | "Redo"
  other_redo | "ctrl+y"       | "Redo"
}

fn open_byrne(browser: Str) -> BrowserTab {
  var sheet = sheet_of([["0", "2", "10", "4", "1"]], spacing: 2)
  sheet.rename_setting(0, "Level")
  open_saved(Job { id: "byrne", name: "Byrne", sheet, plan: Plan {} }, browser: browser)
}

type Edit = finish(Field) | clear_a_cell | paste | turn | add_run | remove_run | add_setting

fn make(tab: BrowserTab, change: Edit) {
  match change {
    :finish(field) => enter(tab, field.target(), field.entry)
    :clear_a_cell => enter(tab, Field.cell.target(), "")
    :paste => tab.paste(Field.cell.target(), "8 9")
    :turn => tab.click("Turn round run 1")
    :add_run => tab.click("Add a run")
    :remove_run => tab.click("Remove run 1")
    :add_setting => tab.click("Add a setting")
  }
}

// With no `place`, the key is pressed wherever the cursor was left.
data Press { key: Key, place: Field? }
type Presses = List<Press> where it.size <= 3
data Round { change: Edit, presses: Presses }
type Rounds = List<Round> where 1 <= it.size <= 4

test "the keys do just what the buttons do" (rounds: Rounds) {
  set_time_limit(120s)
  (by_key, by_button) = (open_byrne("keys"), open_byrne("buttons"))
  var sheets: List<Sheet> = [saved_job(by_key).sheet]
  for round in rounds {
    make(by_key, round.change)
    make(by_button, round.change)
    sheets.push(saved_job(by_key).sheet)
    for press in round.presses {
      if press.place is some(field) { by_key.focus(field.target()) }
      by_key.press(press.key.keys)
      if by_button.is_enabled(press.key.button) { by_button.click(press.key.button) }
      expect saved_job(by_key) == saved_job(by_button)

      // No key leaves the sheet in a state that it was never in.
      expect sheets.has(saved_job(by_key).sheet)
    }
  }

  click_elsewhere(by_key)
  expect saved_job(by_key) == saved_job(by_button)
  expect entries(by_key, 1) == entries(by_button, 1)
}

test "in every field, the keys touch nothing but unfinished typing" {
  set_time_limit(120s)
  field = each(Field.all)
  tab = open_byrne("keys")
  expect tab.count(css("input:not([type], .run *)")) == Field.all.size - 1

  // There's a step to undo, and one to redo.
  first = saved_job(tab)
  enter(tab, "Run 1, centre", "9")
  enter(tab, "Run 1, centre", "8")
  tab.click("Undo")
  (before, shown) = (saved_job(tab), tab.value(field.target()))

  // The typing may be a slip, or come to just what was there.
  typed = each(Text(field.entry), "1o", shown)
  tab.type(field.target(), typed)
  for key in [Key.redo, Key.other_redo] { tab.press(key.keys) }
  expect tab.value(field.target()) == typed and saved_job(tab) == before
  tab.press("ctrl+z")
  expect tab.value(field.target()) == shown and saved_job(tab) == before
  expect tab.is_focused(field.target())

  // With the typing gone, the key is the button again.
  tab.press("ctrl+z")
  click_elsewhere(tab)
  expect saved_job(tab) == first
}
