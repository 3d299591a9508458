// Wherever the cursor is, the keys for undo and redo do what the buttons do, unless there's
// unfinished typing. These try that in every field, and after every kind of edit.
import test_tabs { BrowserTab, css }
import ./helpers { click_elsewhere, enter, entries, open_saved, saved_job, sheet_of }
import ./job { Job, Plan }
import ./sheet { Sheet }

with test_tabs

table Field    | label: Str          | entry: Str {
  test_name    | "Name of this test" | "Murphy"
  setting_name | ""                  | "Tilted"
  trays        | "Trays"             | "3"
  spacing      | "Spacing, m"        | "0,5"
  target_cv    | "Target CV"         | "12"
  stripe_limit | "Stripes past"      | "20"
  cell         | ""                  | "7"
}

fn Field.target(self) -> Text {
  match self {
    :setting_name => css("#setting-name")
    :cell => css("#cell-0-1")
    else => @label
  }
}

table Key    | keys: Str      | button: Str {
  undo       | "ctrl+z"       | "Undo"
  redo       | "ctrl+shift+z" | "Redo"
  other_redo | "ctrl+y"       | "Redo"
}

fn open_byrne(browser: Str) -> BrowserTab {
  var sheet = sheet_of([["0", "2", "10", "4", "1"]], spacing: 2)
  sheet.rename_setting(0, "Level")
  open_saved(Job { id: "byrne", name: "Byrne", sheet, plan: Plan {} }, browser: browser)
}

type Edit = finish(Field) | clear_a_cell | paste | turn | add_run | remove_run | add_setting

fn make(tab: BrowserTab, change: Edit) {
  match change {
    :finish(field) => enter(tab, field.target(), field.entry)
    :clear_a_cell => enter(tab, Field.cell.target(), "")
    :paste => tab.paste(Field.cell.target(), "8 9")
    :turn => tab.click("Turn round run 1")
    :add_run => tab.click("Add a run")
    :remove_run => tab.click("Remove run 1")
    :add_setting => tab.click("Add a setting")
  }
}

// With no `place`, the key is pressed wherever the cursor was left.
data Press { key: Key, place: Field? }
type Presses = List<Press> where it.size <= 3
data Round { change: Edit, presses: Presses }
type Rounds = List<Round> where 1 <= it.size <= 4

test "the keys do just what the buttons do" (rounds: Rounds) {
  set_time_limit(120s)
  (by_key, by_button) = (open_byrne("keys"), open_byrne("buttons"))
  var sheets: List<Sheet> = [saved_job(by_key).sheet]
  for round in rounds {
    make(by_key, round.change)
    make(by_button, round.change)
    sheets.push(saved_job(by_key).sheet)
    for press in round.presses {
      if press.place is some(field) { by_key.focus(field.target()) }
      by_key.press(press.key.keys)
      if by_button.is_enabled(press.key.button) { by_button.click(press.key.button) }
      expect saved_job(by_key) == saved_job(by_button)

      // No key leaves the sheet in a state that it was never in.
      expect sheets.has(saved_job(by_key).sheet)
    }
  }

  click_elsewhere(by_key)
  expect saved_job(by_key) == saved_job(by_button)
  expect entries(by_key, 1) == entries(by_button, 1)
}

test "in every field, the keys touch nothing but unfinished typing" {
  set_time_limit(120s)
  field = each(Field.all)
  tab = open_byrne("keys")
  expect tab.count(css("input:not([type], .run *)")) == Field.all.size - 1

  // There's a step to undo, and one to redo.
  first = saved_job(tab)
  enter(tab, "Run 1, centre", "9")
  enter(tab, "Run 1, centre", "8")
  tab.click("Undo")
  (before, shown) = (saved_job(tab), tab.value(field.target()))

  // The typing may be a slip, or come to just what was there.
  typed = each(Text(field.entry), "1o", shown)
  tab.type(field.target(), typed)
  for key in [Key.redo, Key.other_redo] { tab.press(key.keys) }
  expect tab.value(field.target()) == typed and saved_job(tab) == before
  tab.press("ctrl+z")
  expect tab.value(field.target()) == shown and saved_job(tab) == before
  expect tab.is_focused(field.target())

  // With the typing gone, the key is the button again.
  tab.press("ctrl+z")
  click_elsewhere(tab)
  expect saved_job(tab) == first
}
