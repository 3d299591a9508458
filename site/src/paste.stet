// Pastes runs into the grid, from a spreadsheet or a message.
import extra/data_table/clipboard_text
import ./entry { Entry }
import ./sheet { Cell, Sheet, max_runs }

// To paste only part of a block would lose the rest unseen, so one that doesn't fit is refused.
pub type Misfit = too_wide(values: Int, room: Int) | too_many_runs

// Splits pasted text into runs. A single column of weights is taken as one run.
pub fn runs_in(text: Str) -> List<List<Text>> {
  lines = text.trim().lines()
  if text.has('\t') {
    return clipboard_text.read(text).filter(row => not is_blank(row))
  }

  if lines.all(line => Entry.parse(line) is not :unreadable) {
    return [lines.map(line => Text(line))]
  }

  lines.map(cells_in).filter(row => not is_blank(row))
}

fn is_blank(row: [Text]) -> Bool { row.all(cell => cell.is_blank()) }

fn cells_in(line: Str) -> List<Text> {
  if line.has(';') { return line.split(';').map(cell => Text(cell)) }
  if line.has(',') { return line.split(',').map(cell => Text(cell)) }
  line.words().map(cell => Text(cell))
}

// The trays that a row of `count` values goes into. A whole run is recognised by its length, with
// or without the wheels' trays, and anything else starts at the cursor.
fn trays_for(count: Size, wheels: [Bool], cursor: Size) -> List<Size> {
  all = List.filled_by(wheels.size, tray => Size(tray))
  open = all.filter(tray => not wheels[tray])
  if count == all.size { return all }
  if count == open.size { return open }
  room = all.size - cursor
  if count > room { fail Misfit.too_wide(count, room) }
  all[cursor..cursor + count].list()
}

pub fn paste(edit sheet: Sheet, setting: Int, cursor: Cell, runs: [List<Text>]) {
  claim if fails { identical(sheet, old sheet) }

  if cursor.run + runs.size > max_runs { fail Misfit.too_many_runs }
  places = runs.map(cells => trays_for(cells.size, sheet.layout.wheels, cursor.tray))
  for below, cells in runs {
    run = cursor.run + below
    if run == sheet.settings[setting].runs.size { sheet.add_run(setting) }
    for at, typed in cells {
      sheet.set_cell(setting, Cell { run, tray: places[below][at] }, typed)
    }
  }
}
