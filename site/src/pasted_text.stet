// Splits pasted text into runs. It may come from a spreadsheet or a message, so its shape has to be
// guessed, and most of those guesses are only tested. paste.stet puts the runs in their trays.
//
// A *line* is text. Once it has been split into cells, it's a *row*.
import extra/data_table/clipboard_text
import ./entry { Entry }
import ./paste { Misfit }

// Each row is taken as a run. So is a single column, even if it has a slip in it.
pub fn split_into_runs(text: Str, wheels: [Bool]) -> List<List<Text>> {
  spec is_column = not text.has('\t') and is_one_column(text.lines())

  // Each value of a column is as far along the run as it was down the column, whatever is empty
  // above it.
  claim if is_column {
    succeeds and every at, line in text.lines() {
      line.is_blank() or (result.size == 1 and result[0].get(at) == line)
    }
  }

  // A column with a line for each tray is a whole run, whatever is empty at its foot.
  claim if is_column and text.lines().size == wheels.size {
    succeeds and every cells in result { cells.size == wheels.size }
  }

  // Runs that stand side by side are never cut across, into a short run for each tray.
  claim if succeeds and not is_column { not stand_side_by_side(result, wheels) }

  lines = text.lines()
  if text.has('\t') { return rows_as_runs(clipboard_text.read(text), wheels) }
  if not is_one_column(lines) { return rows_as_runs(split_lines(lines), wheels) }
  column = column_as_run(lines, wheels)
  if is_blank(column) { [] } else { [column] }
}

// Whether a block has two or more columns, a row for every tray or for every tray but the wheels',
// and no row that's a whole run.
spec fn stand_side_by_side(rows: [List<Text>], wheels: [Bool]) -> Bool {
  open = wheels.count(is_wheel => not is_wheel)
  (any row in rows { row.size >= 2 })
    and (rows.size == wheels.size or rows.size == open)
    and every row in rows { row.size != wheels.size and row.size != open }
}

// A row of empty cells keeps its place, or the ones below it would move to other runs. An empty
// line is only a gap in a message.
fn rows_as_runs(block: [List<Text>], wheels: [Bool]) -> List<List<Text>> {
  rows = block.filter(row => row.size > 1 or not is_blank(row))

  // Empty rows at the foot may be trays that are still blank, or may have been copied by mistake.
  refuse_side_by_side(rows, wheels)
  last = rows.find_last_where(row => not is_blank(row)) else return []
  refuse_side_by_side(rows[..last + 1], wheels)
  rows[..last + 1].list()
}

fn refuse_side_by_side(rows: [List<Text>], wheels: [Bool]) {
  claim fails == stand_side_by_side(rows, wheels)

  if rows.all(row => row.size < 2) or rows.any(row => is_whole_run(row.size, wheels)) { return }
  if is_whole_run(rows.size, wheels) { fail Misfit.side_by_side }
}

fn is_blank(row: [Text]) -> Bool { row.all(cell => cell.is_blank()) }

// A slip such as "3 5" looks like a row, so it's most of the lines that decide.
fn is_one_column(lines: [Str]) -> Bool {
  rows = lines.count(has_several_values)
  rows == 0 or 2 * rows < lines.count(line => not line.is_blank())
}

// A weight and its unit, as in "3 g", aren't a row. A dash is a slip, but it does stand for a tray.
fn has_several_values(line: Str) -> Bool {
  not is_one_cell(line)
    and split_at_separators(line)
        .count(cell => cell.trim() == "-" or Entry.parse(cell) is not :unreadable)
      > 1
}

// A comma that's the only mark in a number is its decimal point.
fn is_one_cell(line: Str) -> Bool {
  if line.has(';') or line.words().list().size > 1 { return false }
  not line.has(',') or line.bytes.count(byte => byte is ',' | '.') == 1
}

// An empty cell keeps its place, or the ones after it would move to other trays. But a message
// often ends in blank lines, so those only count as cells if they make up a whole run.
fn column_as_run(lines: [Str], wheels: [Bool]) -> List<Text> {
  claim result.size <= lines.size and (result.size == lines.size or lines.size != wheels.size)
  claim every at, line in lines {
    if at < result.size { result[at] == line } else { line.is_blank() }
  }

  var size = lines.size
  while size > 0 and lines[size - 1].is_blank() and not is_whole_run(size, wheels) { size -= 1 }

  lines[..size].map(line => Text(line))
}

fn is_whole_run(count: Int, wheels: [Bool]) -> Bool {
  count == wheels.size or count == wheels.count(is_wheel => not is_wheel)
}

// A line such as "3,5" is one value, unless commas separate the values in another line.
fn split_lines(lines: [Str]) -> List<List<Text>> {
  has_comma_rows = lines.any(line => has_several_values(line) and is_split_at_commas(line))
  lines.map(line => if is_one_cell(line) and not has_comma_rows {
    [Text(line)]
  } else {
    split_at_separators(line)
  })
}

fn split_at_separators(line: Str) -> List<Text> {
  if line.has(';') { return line.split(';').map(cell => Text(cell)) }
  if is_split_at_commas(line) { return line.split(',').map(cell => Text(cell)) }
  line.words().map(cell => Text(cell))
}

fn is_split_at_commas(line: Str) -> Bool {
  line.has(',') and not line.has(';') and not has_decimal_commas(line.words().list())
}

// As in "1,5 2,5", and not in "1, 5".
fn has_decimal_commas(words: [Str]) -> Bool {
  words.size > 1
    and words.all(
      word => is_one_cell(word) and not word.starts_with(",") and not word.ends_with(",")
    )
}
