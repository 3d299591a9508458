// Puts pasted runs in their trays, and proves where each value lands. They come from
// pasted_text.stet.
import ./entry { Entry }
import ./sheet { Cell, Sheet, max_runs }

// To paste only part of a block would lose the rest unseen, so one that doesn't fit is refused. So
// is one whose runs stand `side_by_side`, as its columns.
pub type Misfit = too_wide(values: Int, room: Int) | too_many_runs | side_by_side

// Which of a row's `count` values belongs in a tray, if any does. A whole run is recognised by its
// length, with or without the wheels' trays. Anything else starts at the cursor, and so does a row
// that fits there when the cursor is partway along.
spec fn value_for(tray: Int, count: Int, wheels: [Bool], cursor: Int) -> Int? {
  if not 0 <= tray < wheels.size { return none }
  if count == wheels.size { return tray }
  is_partway = any earlier, is_wheel in wheels { earlier < cursor and not is_wheel }
  if count == wheels.count(is_wheel => not is_wheel)
      and not (is_partway and cursor + count <= wheels.size) {
    return if wheels[tray] { none } else { wheels[..tray].count(is_wheel => not is_wheel) }
  }

  if cursor <= tray < cursor + count { tray - cursor } else { none }
}

spec fn has_room(count: Int, wheels: [Bool], cursor: Int) -> Bool {
  count == wheels.size
    or count == wheels.count(is_wheel => not is_wheel)
    or cursor + count <= wheels.size
}

// Whether every value has a tray, and no other tray gets that value.
spec fn are_places(trays: [Size], count: Int, wheels: [Bool], cursor: Int) -> Bool {
  trays.size == count
    and (every at, tray in trays { value_for(tray, count, wheels, cursor) == at })
    and every tray in 0..wheels.size {
      if value_for(tray, count, wheels, cursor) is some(at) { trays.get(at) == tray }
    }
}

// The trays that a row of `count` values goes into.
fn trays_for(count: Size, wheels: [Bool], cursor: Size) -> List<Size> {
  claim succeeds == has_room(count, wheels, cursor)
  claim if succeeds { are_places(result, count, wheels, cursor) }

  // Values that fit where the dealer put the cursor never go over the catches to its left.
  claim if succeeds and cursor + count <= wheels.size {
    every tray in result { tray >= cursor }
  }

  all = List.filled_by(wheels.size, tray => Size(tray))
  open = open_trays(wheels)
  if count == all.size { return all }
  room = all.size - cursor
  is_partway = open.first() is some(first) and first < cursor
  if count == open.size and not (is_partway and count <= room) { return open }
  if count > room { fail Misfit.too_wide(count, room) }
  all[cursor..cursor + count].list()
}

fn open_trays(wheels: [Bool]) -> List<Size> {
  claim result.size == wheels.count(is_wheel => not is_wheel)
  claim every at, tray in result {
    tray < wheels.size and not wheels[tray] and wheels[..tray].count(is_wheel => not is_wheel) == at
  }

  claim every tray, is_wheel in wheels {
    is_wheel or result.get(wheels[..tray].count(other => not other)) == tray
  }

  var open = List<Size>()
  for tray, is_wheel in wheels {
    invariant open.size == wheels[..tray].count(other => not other)

    if not is_wheel { open.push(tray) }
  }

  open
}

// Whether pasting these values puts a weighed catch under a wheel, where it isn't shown or counted.
pub fn hides_a_catch(values: [Text], wheels: [Bool], cursor: Size) -> Bool {
  claim if succeeds {
    result == any tray, is_wheel in wheels {
      is_wheel and value_for(tray, values.size, wheels, cursor) is some(at) and is_catch(values[at])
    }
  }

  for at, tray in trays_for(values.size, wheels, cursor) {
    if wheels[tray] and is_catch(values[at]) { return true }
  }

  false
}

fn is_catch(typed: Str) -> Bool { Entry.parse(typed) is :caught(weight) and weight > 0 }

// Whether each tray has its own value, if there's one for it, and is otherwise as it was.
spec fn has_landed(
  after: [Text],
  before: [Text],
  values: [Text],
  wheels: [Bool],
  cursor: Int,
) -> Bool {
  after.size == before.size and every tray, typed in after {
    match value_for(tray, values.size, wheels, cursor) {
      some(at) => 0 <= at < values.size and typed == values[at].trim()
      none => typed == before[tray]
    }
  }
}

// Whether the block's rows are in the runs from the cursor down, and the other runs are as they
// were. A run that had to be added was blank.
spec fn is_pasted(
  after: [List<Text>],
  before: [List<Text>],
  block: [List<Text>],
  wheels: [Bool],
  cursor: Cell,
) -> Bool {
  after.size == max(before.size, cursor.run + block.size) and every run, cells in after {
    was = if run < before.size { before[run] } else { wheels.map(_ => "") }
    if cursor.run <= run < cursor.run + block.size {
      has_landed(cells, was, block[run - cursor.run], wheels, cursor.tray)
    } else {
      cells == was
    }
  }
}

pub fn paste(edit sheet: Sheet, setting: Int, cursor: Cell, runs: [List<Text>]) {
  require 0 <= setting < sheet.settings.size and cursor.run <= sheet.settings[setting].runs.size
  spec wheels = old sheet.layout.wheels
  spec before = old sheet.settings[setting].runs
  spec is_narrow = every cells in runs { has_room(cells.size, wheels, cursor.tray) }
  claim succeeds == (cursor.run + runs.size <= max_runs and is_narrow)
  claim if fails { identical(sheet, old sheet) }
  claim if succeeds {
    is_pasted(sheet.settings[setting].runs, before, runs, wheels, cursor)
  }

  claim sheet.differs_only_in_runs(old sheet, setting)

  if cursor.run + runs.size > max_runs { fail Misfit.too_many_runs }
  places = runs.map(cells => trays_for(cells.size, sheet.layout.wheels, cursor.tray))
  for below, cells in runs {
    // The rows above this one have been pasted, and nothing else has changed.
    invariant is_pasted(sheet.settings[setting].runs, before, runs[..below], wheels, cursor)
    invariant sheet.differs_only_in_runs(old sheet, setting)

    run = cursor.run + below
    if run == sheet.settings[setting].runs.size { sheet.add_run(setting) }
    prove are_places(places[below], cells.size, wheels, cursor.tray)
    fill_run(edit sheet, setting, run, cells, places[below])
  }
}

fn fill_run(edit sheet: Sheet, setting: Int, run: Size, values: [Text], trays: [Size]) {
  require 0 <= setting < sheet.settings.size and run < sheet.settings[setting].runs.size
  proved require trays.size == values.size and trays.all_distinct(tray => tray)
  spec before = old sheet.settings[setting].runs
  claim sheet.differs_only_in_runs(old sheet, setting)
  claim is_filled(sheet.settings[setting].runs, before, run, values, trays)

  for at, typed in values {
    invariant is_filled(sheet.settings[setting].runs, before, run, values[..at], trays[..at])

    sheet.set_cell(setting, Cell { run, tray: trays[at] }, typed)
  }
}

// Whether one run has these values in these trays, and no other cell has changed.
spec fn is_filled(
  after: [List<Text>],
  before: [List<Text>],
  run: Int,
  values: [Text],
  trays: [Size],
) -> Bool {
  0 <= run < after.size
    and after.size == before.size
    and trays.size == values.size
    and (every other, cells in after { other == run or cells == before[other] })
    and after[run].size == before[run].size
    and (every at, tray in trays {
      tray < after[run].size and after[run][tray] == values[at].trim()
    })
    and every tray, typed in after[run] { trays.has(tray) or typed == before[run][tray] }
}
