// What's being typed in the page's text fields. Each of them has an id, and `edition` in its key.
import browser

// A field, as it was before the typing began.
data Start { id: Text, text: Text, selection: (Int?, Int?) }

// An edit may come to nothing, as Backspace does in a blank cell. So the start is noted before each
// one, and the typing is only unfinished after it.
var noted: Start? = none
var unfinished: Start? = none

// The field that had the cursor when the dealer went to another tab or window, and what it held.
var left_in: (Text, Text)? = none

// Each field that `save` interrupted, and what it held before. The browser doesn't know of that
// save, so it sends no change for typing that comes back to this text.
var saved_over = Set<(Text, Text)>()

var editions = Map<Text, Int>()

// Listens to every field inside the page's outermost element.
pub fn follow(page: HTMLElement) {
  page.on_beforeinput(event => before_edit(event))
  page.on_input(event => after_edit(event))
  page.on_change(event => after_change(event))
  page.on_keydown(event => if event.key == "Enter" { after_enter(event) })
  page.on_blur(event => leave(event), capture: true)
  page.on_focusin(_ => @left_in = none)
}

fn text_field(event: Event) -> HTMLInputElement? {
  field = try (try event.target).as<HTMLInputElement>()
  if field.type == "text" { field } else { none }
}

// The browser's own undo, which its menus offer too, is never let through. It replays old typing in
// any field, whatever that holds by now.
fn before_edit(event: InputEvent) {
  field = text_field(event) else return
  if event.input_type is "historyUndo" | "historyRedo" {
    event.prevent_default()
    if event.input_type == "historyUndo" and is_unfinished() { take_back() }
  } else {
    @noted = Start {
      id: field.id,
      text: field.value,
      selection: (field.selection_start, field.selection_end),
    }
  }
}

fn after_edit(event: Event) {
  field = text_field(event) else return
  if not is_unfinished() { @unfinished = @noted }
  if @saved_over.has((field.id, field.value)) { save(field.id) }
}

// A number that's refused stays in its field, so it's still unfinished.
fn after_change(event: Event) {
  if text_field(event) is some(field) and field.validity.valid { @unfinished = none }
}

// The browser sends no change if the typing came to just what was there.
fn after_enter(event: Event) {
  field = text_field(event) else return
  if @unfinished is some(start) and start.text == field.value { @unfinished = none }
}

fn leave(event: Event) {
  field = text_field(event) else return
  if has_cursor(field.id) {
    @left_in = (field.id, field.value.trim())
  } else {
    @unfinished = none
    @saved_over = Set()
  }
}

// For a field that keeps its changes to itself, and has now saved its typing.
pub fn finish() { @unfinished = none }

// Saves what a field holds, and leaves the cursor where it is.
pub fn save(id: Str) {
  if @unfinished is some(start) { @saved_over.add((start.id, start.text)) }
  Window.report_change(id)
}

// Whether a field is only getting the focus because the dealer has come back, and is as he left it.
pub fn is_resuming(field: HTMLInputElement) -> Bool { @left_in == (field.id, field.value) }

// A field keeps the cursor while the dealer is in another tab or window.
pub fn has_cursor(id: Str) -> Bool { document.active_element?.id == id }

// Whether the field that has the cursor has unfinished typing.
pub fn is_unfinished() -> Bool { @unfinished is some(start) and has_cursor(start.id) }

// How many times a field's typing has been dropped.
pub fn edition(id: Str) -> Int { @editions.get(id) else 0 }

// Replaces a field with one that shows what's saved, and puts the cursor there.
pub fn drop(id: Str) {
  @unfinished = none
  @editions.get_or_insert(id, 0) += 1
  Window.focus(id)
}

// Leaves the field as it was before its unfinished typing, with the same part selected.
pub action take_back() {
  overlap if running

  start = copy @unfinished else return
  drop(start.id)
  await next_draw()
  if document.active_element?.as<HTMLInputElement>() is some(field) {
    field.set_selection_range(start.selection.0, start.selection.1)
  }
}
