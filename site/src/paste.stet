// Pastes runs into the grid, from a spreadsheet or a message.
import extra/data_table/clipboard_text
import ./sheet { Cell, Sheet, max_runs }

// To paste only part of a block would lose the rest unseen, so one that doesn't fit is refused.
pub type Misfit = too_wide(values: Int, room: Int) | too_many_runs

// Splits pasted text into runs. A single column is taken as one run, even if it has a slip in it.
pub fn runs_in(text: Str, wheels: [Bool]) -> List<List<Text>> {
  lines = text.lines()
  rows: List<List<Text>> = if text.has('\t') {
    clipboard_text.read(text)
  } else if lines.all(is_one_cell) {
    [column_in(lines, wheels)]
  } else {
    lines.map(cells_in)
  }

  rows.filter(row => not is_blank(row))
}

fn is_blank(row: [Text]) -> Bool { row.all(cell => cell.is_blank()) }

// A comma that's the only mark in a number is its decimal point.
fn is_one_cell(line: Str) -> Bool {
  if line.has(';') or line.words().list().size > 1 { return false }
  not line.has(',') or line.bytes.count(byte => byte is ',' | '.') == 1
}

// An empty cell keeps its place, or the ones after it would move to other trays. But a message
// often ends in blank lines, so those only count as cells if they make up a whole run.
fn column_in(lines: [Str], wheels: [Bool]) -> List<Text> {
  var size = lines.size
  while size > 0 and lines[size - 1].is_blank() and not is_whole_run(size, wheels) { size -= 1 }
  lines[..size].map(line => Text(line))
}

fn is_whole_run(count: Int, wheels: [Bool]) -> Bool {
  count == wheels.size or count == wheels.count(is_wheel => not is_wheel)
}

fn cells_in(line: Str) -> List<Text> {
  if line.has(';') { return line.split(';').map(cell => Text(cell)) }
  words = line.words().map(cell => Text(cell))
  if not line.has(',') or has_decimal_commas(words) { return words }
  line.split(',').map(cell => Text(cell))
}

// As in "1,5 2,5", and not in "1, 5".
fn has_decimal_commas(words: [Text]) -> Bool {
  words.size > 1
    and words.all(
      word => is_one_cell(word) and not word.starts_with(",") and not word.ends_with(",")
    )
}

// The trays that a row of `count` values goes into. A whole run is recognised by its length, with
// or without the wheels' trays, and anything else starts at the cursor.
fn trays_for(count: Size, wheels: [Bool], cursor: Size) -> List<Size> {
  all = List.filled_by(wheels.size, tray => Size(tray))
  open = all.filter(tray => not wheels[tray])
  if count == all.size { return all }
  if count == open.size { return open }
  room = all.size - cursor
  if count > room { fail Misfit.too_wide(count, room) }
  all[cursor..cursor + count].list()
}

pub fn paste(edit sheet: Sheet, setting: Int, cursor: Cell, runs: [List<Text>]) {
  claim if fails { identical(sheet, old sheet) }

  if cursor.run + runs.size > max_runs { fail Misfit.too_many_runs }
  places = runs.map(cells => trays_for(cells.size, sheet.layout.wheels, cursor.tray))
  for below, cells in runs {
    run = cursor.run + below
    if run == sheet.settings[setting].runs.size { sheet.add_run(setting) }
    for at, typed in cells {
      sheet.set_cell(setting, Cell { run, tray: places[below][at] }, typed)
    }
  }
}
