// Keeps the dealer's tests in the browser. Every change is saved as it's made.
import locale
import storage
import ./example { example_job }
import ./job { Job }
import ./library { Library }

live store = storage.slot("tray-tests", Library.of(example_job()))

pub live library = @store.value
pub live job = @library.open_job()
pub live is_unreadable = @store.is_unreadable

pub fn update(changed: Job) { @store.change(library => library.update(changed)) }

pub fn add(added: Job) { @store.change(library => library.add(added)) }

pub fn switch_to(position: Size) { @store.change(library => library.switch_to(position)) }

pub fn remove_open() {
  blank = blank_job()
  @store.change(library => library.remove_open(blank))
}

// A dealer uses the same trays from one farm to the next, so a new test starts with this one's.
pub fn blank_job() -> Job {
  today = locale.local_date(Clock.now())
  Job {
    name: today.map(day => "Test on {locale.date(day)}") else "",
    sheet: @job.sheet.emptied(),
    plan: @job.plan,
  }
}
