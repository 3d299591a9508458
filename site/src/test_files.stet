// A test as a file, to keep or to send to the firm.
import browser
import json
import widgets/toasts
import ./job { Job }
import ./saved
import ./state

// The largest test that the grid can hold is about a tenth of this.
const max_bytes = 1_000_000

pub fn download() {
  Files.download(File([json.encode(saved.job)], file_name(saved.job.title())))
}

fn file_name(title: Str) -> Text {
  "{title.first_bytes(80).replace("/", "-").replace(":", "")}.traytest.json"
}

// The file becomes a test of its own, so nothing that's here already is replaced.
pub action open(file: File) {
  queue if running

  text = if Files.size(file) <= max_bytes { await Files.read_text(file) } else { none }
  job = json.try_decode<Job>(text else "") else {
    toasts.show("“{Files.name(file)}” isn't a test that this page saved.", kind: :error)
    return
  }

  state.add_job(job)
  toasts.show("Opened “{job.title()}”.", kind: :success)
}
