// All the dealer's tests, which every tab shares.
import json { Json }
import ./job { Job }

// `open` is the test that was last opened or changed, in any tab. A page starts there.
pub type Library { pub readonly jobs: List<Job>, pub readonly open: Size }
  claim @open < @jobs.size

pub Library is Json

pub fn Library.of(job: Job) -> Library { Library { jobs: [job], open: 0 } }

// A test that was saved with no id is given its position, so that every tab gives it the same one.
pub fn Library.read(text: Str) -> Library? {
  library = try json.try_decode<Library>(text)
  jobs = List.filled_by(library.jobs.size, at => {
    job = library.jobs[at]
    Job { ..job, id: if job.id.is_empty() { "{at}" } else { job.id } }
  })

  Library { ..library, jobs }
}

pub fn Library.open_job(self) -> read Job { @jobs[@open] }

pub fn Library.position_of(self, id: Str) -> Size? { @jobs.find_where(job => job.id == id) }

// A tab may have missed what another saved. So a change says what the test `was` when it was made,
// and is refused if that's out of date.
pub fn Library.update(edit self, was: Job, job: Job) -> Bool {
  claim result == (old @jobs).has(was)
  claim result or identical(self, old self)
  claim if result {
    (old @jobs)[@open] == was and @jobs == (old @jobs).with_item_at(@open, job)
  }

  @open = @jobs.find(was) else return false
  @jobs[@open] = job
  true
}

// The newest test comes first, and is opened.
pub fn Library.add(edit self, job: Job) {
  claim @open == 0 and @jobs == [job] + old @jobs

  @jobs.insert(0, job)
  @open = 0
}

pub fn Library.switch_to(edit self, id: Str) {
  claim @jobs == old @jobs
  claim if @jobs.any(job => job.id == id) { @jobs[@open].id == id } else { @open == old @open }

  @open = @position_of(id) else return
}

// Removes a test, unless it has changed since. If it was the only one, `blank` takes its place.
pub fn Library.remove(edit self, doomed: Job, blank: Job) -> Bool {
  claim result == (old @jobs).has(doomed)
  claim result or identical(self, old self)
  claim if (old @jobs).find(doomed) is some(at) {
    @jobs == if old @jobs.size == 1 { [blank] } else { (old @jobs).without(at) }
  }

  position = @jobs.find(doomed) else return false
  _ = @jobs.remove(position)
  if @jobs.is_empty() { @jobs.push(blank) }
  @open = min(position, @jobs.size - 1)
  true
}
