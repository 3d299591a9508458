// Keeps the dealer's tests in the browser. Every change is saved as it's made.
import locale
import page
import storage
import extra/undo
import widgets/toasts
import ./example { example_job }
import ./job { Job }
import ./library { Library }
import ./sheet { Sheet }

live store = storage.slot(
  "tray-tests",
  Library.of(example_job()),
  from_text: Library.read,
  on.outside_change: catch_up(),
)

pub live library = @store.value
pub live is_unreadable = @store.is_unreadable

// Each tab has its own test open, so that what's typed never goes into one that another tab opened.
var open_id = @library.open_job().id
pub live job = @library.jobs[@library.position_of(@open_id) else @library.open]

// Earlier versions of the open test's sheet. They're forgotten when another test is opened or
// another tab saves, so that Undo can't overwrite something else.
pub var history = undo.History<Sheet>.new(max_steps: 200)

// The open test's shape, as this tab last knew it.
var shape = @job.sheet.shape()

// The fields are drawn afresh whenever this changes, so that the cursor is never left in one that
// has come to stand for something else.
pub var edition = 0

fn catch_up() {
  @history.clear()
  if @library.position_of(@open_id) is none {
    // This one stays until it's dismissed, since the tab may be out of sight.
    warn("The test that was open here was deleted in another tab.", duration: 0s)
    show(@library.open_job().id)
  } else if @job.sheet.shape() != @shape {
    warn("Another tab has added or removed trays, runs or settings in this test.")
    show(@open_id)
  }
}

fn show(id: Text) {
  @open_id = id
  @shape = @job.sheet.shape()
  @edition += 1
  @history.clear()
}

fn warn(text: Str, duration: Duration = 10s) {
  toasts.show(text, kind: :warning, duration: duration)
}

// Returns whether the test changed.
pub fn change_job<E>(make_change: fn(edit Job) fails E) -> ignorable Bool fails E {
  was = copy @job
  var changed = copy was
  make_change(edit changed)
  if changed == was { return false }
  @shape = changed.sheet.shape()
  is_current = @store.change(library => library.update(was, changed))
  if not is_current { report_clash() }
  is_current
}

fn report_clash() {
  warn("Another tab had changed this test, so that wasn't done. This is how it stands now.")
}

// Makes a change that can be undone, and returns whether the sheet changed.
pub fn change_sheet<E>(make_change: fn(edit Sheet) fails E) -> ignorable Bool fails E {
  before = copy @job.sheet
  has_changed = change_job(job => make_change(edit job.sheet))
  if has_changed { @history.record(before) }
  has_changed
}

pub fn undo_change() { change_job(job => _ = @history.undo(edit job.sheet)) }

pub fn redo_change() { change_job(job => _ = @history.redo(edit job.sheet)) }

// It gets a new id, since the same file may be opened twice.
pub fn add(source: Job) {
  added = Job { ..source, id: page.uuid() }
  @store.change(library => library.add(added))
  show(added.id)
}

pub fn switch_to(id: Text) {
  show(id)
  @store.change(library => library.switch_to(id))
}

pub fn remove(doomed: Job) {
  blank = blank_job()
  if @store.change(library => library.remove(doomed, blank)) {
    show(@library.open_job().id)
  } else {
    report_clash()
  }
}

// A dealer uses the same trays from one farm to the next, so a new test starts with this one's.
pub fn blank_job() -> Job {
  today = locale.local_date(Clock.now())
  Job {
    id: page.uuid(),
    name: today.map(day => "Test on {locale.date(day)}") else "",
    sheet: @job.sheet.emptied(),
    plan: @job.plan,
  }
}
