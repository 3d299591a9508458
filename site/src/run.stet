// Reads one run past the trays from what was typed for it.
import ./entry { Catch, Entry }
import ./estimate { Tray, fill_gaps }

// Why a run can't be scored. The numbers are counts of trays.
pub type Flaw =
  | unreadable(Int)
  | blank(Int)
  | too_few_weighed(weighed: Int, trays: Int)
  | nothing_caught

pub type Reading = complete(List<Tray>) | flawed(Flaw)

// A wheel's tray is left out whatever was typed there before, even a 0.
pub fn entries_of(cells: [Text], wheels: [Bool]) -> List<Entry> {
  require cells.size == wheels.size
  claim result.size == cells.size
  claim every at, entry in result {
    if wheels[at] { entry is :left_out } else { entry == Entry.parse(cells[at]) }
  }

  List.filled_by(cells.size, at => if wheels[at] { :left_out } else { Entry.parse(cells[at]) })
}

pub fn read_run(entries: [Entry]) -> Reading {
  // A run is complete once each tray is weighed or left out, no more than half are left out, and
  // something was caught. So a blank or a slip is never taken for zero.
  spec is_typed = every entry in entries { entry is :caught(_) | :left_out }
  spec has_catch = any entry in entries { entry is :caught(weight) and weight > 0 }
  spec is_mostly_left_out = 2 * entries.count(entry => entry is :left_out) > entries.size
  claim (result is :complete(_)) == (is_typed and has_catch and not is_mostly_left_out)

  // The dealer is told how many trays were weighed, unless there's a slip or a blank to report.
  claim (result is :flawed(:too_few_weighed(_, _))) == (is_typed and is_mostly_left_out)
  claim if result is :flawed(:too_few_weighed(count, total)) {
    count == entries.count(entry => entry is :caught(_)) and total == entries.size
  }

  // Just the trays that were left out are estimates, and the others have what was typed.
  claim if result is :complete(trays) {
    trays.size == entries.size and every at, tray in trays {
      if tray.is_estimated { entries[at] is :left_out } else { entries[at] == :caught(tray.weight) }
    }
  }

  claim if result is :complete(trays) { trays.sum(tray => tray.weight) > 0 }
  claim if result is :complete(trays) { 2 * trays.count(tray => tray.is_estimated) <= trays.size }

  // The estimates are those of `fill_gaps`, so its claims hold for them.
  claim if result is :complete(trays) { trays == fill_gaps(entries.map(entry => entry.weight())) }

  unreadable = entries.count(entry => entry is :unreadable)
  if unreadable > 0 { return :flawed(:unreadable(unreadable)) }
  blank = entries.count(entry => entry is :blank)
  if blank > 0 { return :flawed(:blank(blank)) }
  weighed = entries.count(entry => entry is :caught(_))
  prove weighed == entries.count(entry => entry is not :left_out)
  if 2 * weighed < entries.size { return :flawed(:too_few_weighed(weighed, entries.size)) }
  if not entries.any(entry => entry is :caught(weight) and weight > 0) {
    return :flawed(:nothing_caught)
  }

  :complete(fill_gaps(entries.map(entry => entry.weight())))
}

pub fn Reading.trays(self) -> List<Tray>? {
  if self is :complete(trays) { trays } else { none }
}
