// Pastes runs into the grid, from a spreadsheet or a message.
import extra/data_table/clipboard_text
import ./entry { Entry }
import ./sheet { Cell, Sheet, max_runs }

// To paste only part of a block would lose the rest unseen, so one that doesn't fit is refused. So
// is one whose runs stand `side_by_side`, as its columns.
pub type Misfit = too_wide(values: Int, room: Int) | too_many_runs | side_by_side

// Splits pasted text into runs. A single column is taken as one run, even if it has a slip in it.
pub fn runs_in(text: Str, wheels: [Bool]) -> List<List<Text>> {
  spec is_column = not text.has('\t') and is_one_column(text.lines())

  // Each value of a column is as far along the run as it was down the column, whatever is empty
  // above it.
  claim if is_column {
    succeeds and every at, line in text.lines() {
      line.is_blank() or (result.size == 1 and result[0].get(at) == line)
    }
  }

  // A column with a line for each tray is a whole run, whatever is empty at its foot.
  claim if is_column and text.lines().size == wheels.size {
    succeeds and every cells in result { cells.size == wheels.size }
  }

  // Runs that stand side by side are never cut across, into a short run for each tray.
  claim if succeeds and not is_column { not stand_side_by_side(result, wheels) }

  lines = text.lines()
  if text.has('\t') { return runs_among(clipboard_text.read(text), wheels) }
  if not is_one_column(lines) { return runs_among(rows_in(lines), wheels) }
  column = column_in(lines, wheels)
  if is_blank(column) { [] } else { [column] }
}

// Whether a block has two or more columns, a line for every tray or for every tray but the wheels',
// and no line that's a whole run.
spec fn stand_side_by_side(lines: [List<Text>], wheels: [Bool]) -> Bool {
  open = wheels.count(is_wheel => not is_wheel)
  (any line in lines { line.size >= 2 })
    and (lines.size == wheels.size or lines.size == open)
    and every line in lines { line.size != wheels.size and line.size != open }
}

// A row of empty cells keeps its place, or the ones below it would move to other runs. An empty
// line is only a gap in a message.
fn runs_among(rows: [List<Text>], wheels: [Bool]) -> List<List<Text>> {
  lines = rows.filter(row => row.size > 1 or not is_blank(row))

  // Empty rows at the foot may be trays that are still blank, or may have been copied by mistake.
  refuse_side_by_side(lines, wheels)
  last = lines.find_last_where(line => not is_blank(line)) else return []
  refuse_side_by_side(lines[..last + 1], wheels)
  lines[..last + 1].list()
}

fn refuse_side_by_side(lines: [List<Text>], wheels: [Bool]) {
  claim fails == stand_side_by_side(lines, wheels)

  if lines.all(line => line.size < 2) or lines.any(line => is_whole_run(line.size, wheels)) {
    return
  }

  if is_whole_run(lines.size, wheels) { fail Misfit.side_by_side }
}

fn is_blank(row: [Text]) -> Bool { row.all(cell => cell.is_blank()) }

// A slip such as "3 5" looks like a row, so it's most of the lines that decide.
fn is_one_column(lines: [Str]) -> Bool {
  rows = lines.count(is_row)
  rows == 0 or 2 * rows < lines.count(line => not line.is_blank())
}

// A weight and its unit, as in "3 g", aren't a row. A dash is a slip, but it does stand for a tray.
fn is_row(line: Str) -> Bool {
  not is_one_cell(line)
    and cells_in(line).count(cell => cell.trim() == "-" or Entry.parse(cell) is not :unreadable) > 1
}

// A comma that's the only mark in a number is its decimal point.
fn is_one_cell(line: Str) -> Bool {
  if line.has(';') or line.words().list().size > 1 { return false }
  not line.has(',') or line.bytes.count(byte => byte is ',' | '.') == 1
}

// An empty cell keeps its place, or the ones after it would move to other trays. But a message
// often ends in blank lines, so those only count as cells if they make up a whole run.
fn column_in(lines: [Str], wheels: [Bool]) -> List<Text> {
  claim result.size <= lines.size and (result.size == lines.size or lines.size != wheels.size)
  claim every at, line in lines {
    if at < result.size { result[at] == line } else { line.is_blank() }
  }

  var size = lines.size
  while size > 0 and lines[size - 1].is_blank() and not is_whole_run(size, wheels) { size -= 1 }

  lines[..size].map(line => Text(line))
}

fn is_whole_run(count: Int, wheels: [Bool]) -> Bool {
  count == wheels.size or count == wheels.count(is_wheel => not is_wheel)
}

// A line such as "3,5" is one value, unless commas separate the values in another line.
fn rows_in(lines: [Str]) -> List<List<Text>> {
  has_comma_rows = lines.any(line => is_row(line) and is_split_at_commas(line))
  lines.map(line => if is_one_cell(line) and not has_comma_rows {
    [Text(line)]
  } else {
    cells_in(line)
  })
}

fn cells_in(line: Str) -> List<Text> {
  if line.has(';') { return line.split(';').map(cell => Text(cell)) }
  if is_split_at_commas(line) { return line.split(',').map(cell => Text(cell)) }
  line.words().map(cell => Text(cell))
}

fn is_split_at_commas(line: Str) -> Bool {
  line.has(',') and not line.has(';') and not has_decimal_commas(line.words().list())
}

// As in "1,5 2,5", and not in "1, 5".
fn has_decimal_commas(words: [Str]) -> Bool {
  words.size > 1
    and words.all(
      word => is_one_cell(word) and not word.starts_with(",") and not word.ends_with(",")
    )
}

// Which of a row's `count` values belongs in a tray, if any does. A whole run is recognised by its
// length, with or without the wheels' trays. Anything else starts at the cursor, and so does a row
// that fits there when the cursor is partway along.
spec fn value_for(tray: Int, count: Int, wheels: [Bool], cursor: Int) -> Int? {
  if not 0 <= tray < wheels.size { return none }
  if count == wheels.size { return tray }
  is_partway = any earlier, is_wheel in wheels { earlier < cursor and not is_wheel }
  if count == wheels.count(is_wheel => not is_wheel)
      and not (is_partway and cursor + count <= wheels.size) {
    return if wheels[tray] { none } else { wheels[..tray].count(is_wheel => not is_wheel) }
  }

  if cursor <= tray < cursor + count { tray - cursor } else { none }
}

spec fn has_room(count: Int, wheels: [Bool], cursor: Int) -> Bool {
  count == wheels.size
    or count == wheels.count(is_wheel => not is_wheel)
    or cursor + count <= wheels.size
}

// Whether every value has a tray, and no other tray gets that value.
spec fn are_places(trays: [Size], count: Int, wheels: [Bool], cursor: Int) -> Bool {
  trays.size == count
    and (every at, tray in trays { value_for(tray, count, wheels, cursor) == at })
    and every tray in 0..wheels.size {
      if value_for(tray, count, wheels, cursor) is some(at) { trays.get(at) == tray }
    }
}

// The trays that a row of `count` values goes into.
fn trays_for(count: Size, wheels: [Bool], cursor: Size) -> List<Size> {
  claim succeeds == has_room(count, wheels, cursor)
  claim if succeeds { are_places(result, count, wheels, cursor) }

  // Values that fit where the dealer put the cursor never go over the catches to its left.
  claim if succeeds and cursor + count <= wheels.size {
    every tray in result { tray >= cursor }
  }

  all = List.filled_by(wheels.size, tray => Size(tray))
  open = open_trays(wheels)
  if count == all.size { return all }
  room = all.size - cursor
  is_partway = open.first() is some(first) and first < cursor
  if count == open.size and not (is_partway and count <= room) { return open }
  if count > room { fail Misfit.too_wide(count, room) }
  all[cursor..cursor + count].list()
}

fn open_trays(wheels: [Bool]) -> List<Size> {
  claim result.size == wheels.count(is_wheel => not is_wheel)
  claim every at, tray in result {
    tray < wheels.size and not wheels[tray] and wheels[..tray].count(is_wheel => not is_wheel) == at
  }

  claim every tray, is_wheel in wheels {
    is_wheel or result.get(wheels[..tray].count(other => not other)) == tray
  }

  var open = List<Size>()
  for tray, is_wheel in wheels {
    invariant open.size == wheels[..tray].count(other => not other)

    if not is_wheel { open.push(tray) }
  }

  open
}

// Whether pasting these values puts a weighed catch under a wheel, where it isn't shown or counted.
pub fn hides_a_catch(values: [Text], wheels: [Bool], cursor: Size) -> Bool {
  claim if succeeds {
    result == any tray, is_wheel in wheels {
      is_wheel and value_for(tray, values.size, wheels, cursor) is some(at) and is_catch(values[at])
    }
  }

  for at, tray in trays_for(values.size, wheels, cursor) {
    if wheels[tray] and is_catch(values[at]) { return true }
  }

  false
}

fn is_catch(typed: Str) -> Bool { Entry.parse(typed) is :caught(weight) and weight > 0 }

// Whether each tray has its own value, if there's one for it, and is otherwise as it was.
spec fn has_landed(
  after: [Text],
  before: [Text],
  values: [Text],
  wheels: [Bool],
  cursor: Int,
) -> Bool {
  after.size == before.size and every tray, typed in after {
    match value_for(tray, values.size, wheels, cursor) {
      some(at) => 0 <= at < values.size and typed == values[at].trim()
      none => typed == before[tray]
    }
  }
}

// Whether the block's rows are in the runs from the cursor down, and the other runs are as they
// were. A run that had to be added was blank.
spec fn is_pasted(
  after: [List<Text>],
  before: [List<Text>],
  block: [List<Text>],
  wheels: [Bool],
  cursor: Cell,
) -> Bool {
  after.size == max(before.size, cursor.run + block.size) and every run, cells in after {
    was = if run < before.size { before[run] } else { wheels.map(_ => "") }
    if cursor.run <= run < cursor.run + block.size {
      has_landed(cells, was, block[run - cursor.run], wheels, cursor.tray)
    } else {
      cells == was
    }
  }
}

pub fn paste(edit sheet: Sheet, setting: Int, cursor: Cell, runs: [List<Text>]) {
  require 0 <= setting < sheet.settings.size and cursor.run <= sheet.settings[setting].runs.size
  spec wheels = old sheet.layout.wheels
  spec before = old sheet.settings[setting].runs
  spec is_narrow = every cells in runs { has_room(cells.size, wheels, cursor.tray) }
  claim succeeds == (cursor.run + runs.size <= max_runs and is_narrow)
  claim if fails { identical(sheet, old sheet) }
  claim if succeeds {
    is_pasted(sheet.settings[setting].runs, before, runs, wheels, cursor)
  }

  claim sheet.differs_only_in_runs(old sheet, setting)

  if cursor.run + runs.size > max_runs { fail Misfit.too_many_runs }
  places = runs.map(cells => trays_for(cells.size, sheet.layout.wheels, cursor.tray))
  for below, cells in runs {
    // The rows above this one have been pasted, and nothing else has changed.
    invariant is_pasted(sheet.settings[setting].runs, before, runs[..below], wheels, cursor)
    invariant sheet.differs_only_in_runs(old sheet, setting)

    run = cursor.run + below
    if run == sheet.settings[setting].runs.size { sheet.add_run(setting) }
    prove are_places(places[below], cells.size, wheels, cursor.tray)
    fill_run(edit sheet, setting, run, cells, places[below])
  }
}

fn fill_run(edit sheet: Sheet, setting: Int, run: Size, values: [Text], trays: [Size]) {
  require 0 <= setting < sheet.settings.size and run < sheet.settings[setting].runs.size
  proved require trays.size == values.size and trays.all_distinct(tray => tray)
  spec before = old sheet.settings[setting].runs
  claim sheet.differs_only_in_runs(old sheet, setting)
  claim is_filled(sheet.settings[setting].runs, before, run, values, trays)

  for at, typed in values {
    invariant is_filled(sheet.settings[setting].runs, before, run, values[..at], trays[..at])

    sheet.set_cell(setting, Cell { run, tray: trays[at] }, typed)
  }
}

// Whether one run has these values in these trays, and no other cell has changed.
spec fn is_filled(
  after: [List<Text>],
  before: [List<Text>],
  run: Int,
  values: [Text],
  trays: [Size],
) -> Bool {
  0 <= run < after.size
    and after.size == before.size
    and trays.size == values.size
    and (every other, cells in after { other == run or cells == before[other] })
    and after[run].size == before[run].size
    and (every at, tray in trays {
      tray < after[run].size and after[run][tray] == values[at].trim()
    })
    and every tray, typed in after[run] { trays.has(tray) or typed == before[run][tray] }
}
