// The page's text fields, and all that happens to unfinished typing in them.
//
// To add a field, draw an `Input` with an id of its own, and save its value in `on.change`. The
// browser sends that at Enter, when the cursor leaves, and when the dealer looks at another tab or
// window. The field's kind says the rest. If half a number could do harm, draw a `TraysInput`.
import browser
import ./typed_numbers { read_units }
import ./layout { TrayCount }

// A field that `is_saved_early` also gets a change when the page is hidden, left or printed. One
// that `is_typed_over` has its entry selected as the cursor comes in, as in a spreadsheet.
pub table Kind | is_saved_early: Bool | is_typed_over: Bool {
  cell         | true                 | true
  name         | true                 | false
  number       | false                | false
}

// A field as it was before the typing began.
data Start { text: Text, selection: (Int?, Int?) }

// What has happened in a field since the cursor came into it.
data Visit {
  id: Text = "",

  // An edit may come to nothing, as Backspace does in a blank cell. So the start is noted before
  // the edit, and the typing is only unfinished after it.
  start: Start? = none,
  is_unfinished: Bool = false,

  // What the field held before each early save. The browser doesn't know of those, so it sends no
  // change for typing that comes back to such a text.
  saved_over: Set<Text> = Set(),

  // What the field held as the dealer went to another tab or window, until he's back.
  left_holding: Text? = none,
}

var visit = Visit {}

// How often each field's typing has been dropped. That's its key, so each drop draws it afresh.
var drops = Map<Text, Int>()

pub view Input(id: HtmlName, kind: Kind, ...input) {
  <input id={id} key={@drops.get(id)} data-kind={kind.name} .../>
}

// A field for a number of trays, half of which could cut the row. It's saved only at Enter, or when
// the cursor goes elsewhere on the page. `saved` is asked again after each save, which may fail.
pub view TraysInput(id: HtmlName, saved: fn() -> TrayCount, on.save: TrayCount) {
  <TraysDraft key={@drops.get(id)} id={id} saved={saved} on.save={on.save(value)}/>
}

view TraysDraft(id: HtmlName, saved: fn() -> TrayCount, on.save: TrayCount) {
  var typed = saved()

  task follow_the_row {
    restart on saved()

    @typed = saved()
  }

  // While the text isn't a number of trays, the var has an earlier one.
  fn finish(text: Str) {
    if read_units(text.trim(), 0) != @typed { return }
    on.save(@typed)
    @visit.is_unfinished = false
    @typed = saved()
  }

  <Input
    id={id}
    kind={:number}
    inputmode="numeric"
    value={edit @typed}
    on.change={event.stop_propagation()}
    on.keydown={if event.key == "Enter" { finish(value) }}
    on.blur={
      if has_cursor(id) { return }
      finish(value)
      @typed = saved()
    }
  />
}

// Listens to every field inside the page's outermost element.
pub fn follow(page: HTMLElement) {
  page.on_focus(event => arrive(event), capture: true)
  page.on_beforeinput(event => before_edit(event))
  page.on_input(event => after_edit(event))
  page.on_change(event => after_change(event))
  page.on_keydown(event => if event.key == "Enter" { after_enter(event) })
  page.on_blur(event => leave(event), capture: true)
}

// The dealer can carry on in a field that he has only come back to, if it's as he left it.
fn arrive(event: Event) {
  if as_field(event.target) is some((field, kind)) and kind.is_typed_over {
    if @visit.id != field.id or @visit.left_holding != field.value { field.select() }
  }

  @visit.left_holding = none
}

// The browser's own undo, which its menus offer too, is never let through. It replays old typing in
// any field, whatever that holds by now.
fn before_edit(event: InputEvent) {
  (field, _) = as_field(event.target) else return
  if event.input_type is "historyUndo" | "historyRedo" {
    event.prevent_default()
    if event.input_type == "historyUndo" and is_unfinished() { take_back() }
  } else if not is_unfinished() {
    note_visit(field)
    @visit.start = Start {
      text: field.value,
      selection: (field.selection_start, field.selection_end),
    }
  }
}

fn after_edit(event: Event) {
  (field, _) = as_field(event.target) else return
  if @visit.id != field.id { return }
  @visit.is_unfinished = @visit.start is not none
  if @visit.saved_over.has(field.value) { save_early(field) }
}

// A number that's refused stays in its field, so it's still unfinished.
fn after_change(event: Event) {
  (field, _) = as_field(event.target) else return
  if field.validity.valid { @visit.is_unfinished = false }
}

// The browser sends no change if the typing came to just what was there.
fn after_enter(event: Event) {
  (field, _) = as_field(event.target) else return
  if @visit.start?.text == field.value { @visit.is_unfinished = false }
}

fn leave(event: Event) {
  (field, _) = as_field(event.target) else return
  if has_cursor(field.id) {
    note_visit(field)
    @visit.left_holding = field.value.trim()
  } else {
    @visit = Visit {}
  }
}

// The dealer may leave or print the page with the cursor still in a field.
task save_before_leaving {
  loop {
    await Window.wait_for(["visibilitychange", "pagehide", "beforeprint"])
    if as_field(document.active_element) is some((field, kind)) and kind.is_saved_early {
      save_early(field)
    }
  }
}

// Saves what a field holds, and leaves the cursor where it is.
fn save_early(field: HTMLInputElement) {
  if is_unfinished() and @visit.start is some(start) { @visit.saved_over.add(start.text) }
  Window.report_change(field.id)
}

// Whether the field that has the cursor has unfinished typing.
pub fn is_unfinished() -> Bool { @visit.is_unfinished and has_cursor(@visit.id) }

// Replaces a field with one that shows what's saved, and puts the cursor there.
pub fn drop(id: Str) {
  @visit.is_unfinished = false
  @drops.get_or_insert(id, 0) += 1
  Window.focus(id)
}

// Leaves the field as it was before its unfinished typing, with the same part selected.
pub action take_back() {
  overlap if running

  Visit { id, start: some(start), is_unfinished: true, .. } = copy @visit else return
  drop(id)
  await next_draw()
  (field, _) = as_field(document.active_element) else return
  field.set_selection_range(start.selection.0, start.selection.1)
}

// If an undo or a redo is about to change the entry under the cursor, that's typed over too.
pub action select_if_changed() {
  overlap if running

  (field, kind) = as_field(document.active_element) else return
  before = field.value
  await next_draw()
  if kind.is_typed_over and field.value != before { field.select() }
}

// The last visit may not have ended, since a field that's removed gets no blur.
fn note_visit(field: HTMLInputElement) {
  if @visit.id != field.id { @visit = Visit { id: field.id } }
}

// A field keeps the cursor while the dealer is in another tab or window.
fn has_cursor(id: Str) -> Bool { document.active_element?.id == id }

// It's none for anything that `Input` didn't draw.
fn as_field(target: EventTarget?) -> (HTMLInputElement, Kind)? {
  field = try (try target).as<HTMLInputElement>()
  (field, try Kind.from_name(try field.get_attribute("data-kind")))
}
