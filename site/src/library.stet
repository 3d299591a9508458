// All the dealer's tests, of which one is open.
import json { Json }
import ./job { Job }

pub type Library { pub readonly jobs: List<Job>, pub readonly open: Size }
  claim @open < @jobs.size

pub Library is Json

pub fn Library.of(job: Job) -> Library { Library { jobs: [job], open: 0 } }

pub fn Library.open_job(self) -> read Job { @jobs[@open] }

// A tab may have missed what another saved. So a change says what the test `was` when it was made,
// and is refused if that's out of date.
pub fn Library.update(edit self, was: Job, job: Job) -> Bool {
  claim result == (old @open_job() == was) and @open == old @open
  claim @jobs == if result { (old @jobs).with_item_at(@open, job) } else { old @jobs }

  if @open_job() != was { return false }
  @jobs[@open] = job
  true
}

// The newest test comes first, and is opened.
pub fn Library.add(edit self, job: Job) {
  claim @open == 0 and @jobs == [job] + old @jobs

  @jobs.insert(0, job)
  @open = 0
}

pub fn Library.switch_to(edit self, position: Size) {
  claim @jobs == old @jobs and @open == if position < @jobs.size { position } else { old @open }

  if position < @jobs.size { @open = position }
}

// Removes the open test, unless it's no longer `doomed`. If it was the only one, `blank` takes its
// place.
pub fn Library.remove_open(edit self, doomed: Job, blank: Job) -> Bool {
  claim result == (old @open_job() == doomed)
  claim result or identical(self, old self)
  claim if result {
    @jobs == if old @jobs.size == 1 { [blank] } else { (old @jobs).without(old @open) }
  }

  if @open_job() != doomed { return false }
  _ = @jobs.remove(@open)
  if @jobs.is_empty() { @jobs.push(blank) }
  @open = min(@open, @jobs.size - 1)
  true
}
