// Reads one run past the trays from what was typed for it.
import ./entry { Catch, Entry }
import ./estimate { Tray, fill_gaps }

// Why a run can't be scored. The numbers are counts of trays.
pub type Flaw = unreadable(Int) | blank(Int) | nothing_caught

pub type Reading = complete(List<Tray>) | flawed(Flaw)

// A wheel's tray is left out whatever was typed there before, even a 0.
pub fn entries_of(cells: [Text], wheels: [Bool]) -> List<Entry> {
  require cells.size == wheels.size
  claim result.size == cells.size
  claim every at, entry in result {
    if wheels[at] { entry is :left_out } else { entry == Entry.parse(cells[at]) }
  }

  List.filled_by(cells.size, at => if wheels[at] { :left_out } else { Entry.parse(cells[at]) })
}

pub fn read_run(entries: [Entry]) -> Reading {
  // A run counts once each tray is weighed or left out, and something was caught. So a blank or a
  // slip is never taken for zero.
  spec is_typed = every entry in entries { entry is :caught(_) | :left_out }
  spec has_catch = any entry in entries { entry is :caught(weight) and weight > 0 }
  claim (result is :complete(_)) == (is_typed and has_catch)

  // Just the trays that were left out are estimates, and the others have what was typed.
  claim if result is :complete(trays) {
    trays.size == entries.size and every at, tray in trays {
      if tray.is_estimated { entries[at] is :left_out } else { entries[at] == :caught(tray.weight) }
    }
  }

  claim if result is :complete(trays) { trays.sum(tray => tray.weight) > 0 }

  // The estimates are those of `fill_gaps`, so its claims hold for them.
  claim if result is :complete(trays) { trays == fill_gaps(entries.map(entry => entry.weight())) }

  unreadable = entries.count(entry => entry is :unreadable)
  if unreadable > 0 { return :flawed(:unreadable(unreadable)) }
  blank = entries.count(entry => entry is :blank)
  if blank > 0 { return :flawed(:blank(blank)) }
  if not entries.any(entry => entry is :caught(weight) and weight > 0) {
    return :flawed(:nothing_caught)
  }

  :complete(fill_gaps(entries.map(entry => entry.weight())))
}

pub fn Reading.trays(self) -> List<Tray>? {
  if self is :complete(trays) { trays } else { none }
}
