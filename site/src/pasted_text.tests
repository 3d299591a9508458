import ./helpers { no_wheels, one_wheel, pasted }

test "a column with decimal commas isn't split at them" {
  expect pasted("1,5\n2,5\n\n", 2) == ["9|9|1,5|2,5|9"]
}

test "a column's empty cells keep their trays, even at its ends" {
  expect pasted("\n2\n3\n4\n5", each(0, 1), wheels: no_wheels) == ["|2|3|4|5"]
  expect pasted("1\n2\n3\n4\n\n", each(0, 1), wheels: no_wheels) == ["1|2|3|4|"]
  expect pasted("\r\n2\r\n3\r\n", 1, wheels: no_wheels) == ["9||2|3|9"]
}

test "a whole column with an empty end isn't taken for one that skips the wheel" {
  expect pasted("\n0\n3\n4\n5\n", 0) == ["|0|3|4|5"]
  expect pasted("1\n0\n3\n4\n\n", 0) == ["1|0|3|4|"]
  expect pasted("1\n3\n4\n\n", 0) == ["1|9|3|4|"]
}

test "blank lines after a whole column, or by themselves, aren't pasted" {
  expect pasted("1\n2\n3\n4\n5\n\n\n", 0) == ["1|2|3|4|5"]
  expect pasted("\n".repeat(each(0..7)), 0) == ["9|9|9|9|9"]
}

test "a column with a slip in it is still one run" {
  slip = each("3o", "3,555", "-3", "10000")
  expect pasted("1,5\n2\n{slip}\n4\n5\n", 0) == ["1,5|2|{slip}|4|5"]
}

test "a column is still one run if its slip looks like two values" {
  expect pasted("1\n2\n3 g\n4\n5\n", 0) == ["1|2|3 g|4|5"]
}

test "a row of dashes is still a row, with each in its own tray" {
  text = ["-", "-", "5", "-", "-"].join(each(" ", ",", ", ", ";", "\t"))
  expect pasted(text, 0) == ["-|-|5|-|-"]
  expect pasted("{text}\n{text}", 0) == ["-|-|5|-|-", "-|-|5|-|-"]
}

test "a spreadsheet's empty row keeps its run" {
  expect pasted("1\t2\n\t\n3\t4\n", 3) == ["9|9|9|1|2", "||||", "|||3|4"]
}

test "a row of one value isn't split at its decimal comma" {
  expect pasted("1,5 2,5\n3,5", 3) == ["9|9|9|1,5|2,5", "|||3,5|"]
}

test "a row is split at its commas, unless they're decimal points" {
  expect pasted("1,5 2,5 3 4,25 5", 0) == ["1,5|2,5|3|4,25|5"]
  expect pasted("1, 2, 3, 4, 5", 0) == ["1|2|3|4|5"]
  expect pasted("1.5,2.5\n3.5,4", 2) == ["9|9|1.5|2.5|9", "||3.5|4|"]
  expect pasted("1,2,3\n4,5", 2) == ["9|9|1|2|3", "||4|5|"]
}

type Separator = line_feed | windows_line | tab | comma | semicolon
type Typed = empty | spilled | whole(u8) | tenths(u8)

fn text_of(cell: Typed, point: Str) -> Text {
  match cell {
    :empty => ""
    :spilled => "x"
    :whole(grams) => "{grams}"
    :tenths(tenths) => "{tenths / 10}{point}{tenths % 10}"
  }
}

test "a whole run that's copied from a spreadsheet reads back, whichever cells are empty" (
  cells: [Typed; 5],
  wheels: [Bool; 5],
  separator: Separator,
  has_decimal_comma: Bool,
) {
  point = if has_decimal_comma and separator is not :comma { "," } else { "." }
  typed = cells.map(cell => text_of(cell, point))
  text = match separator {
    :line_feed => typed.join("\n") + "\n"
    :windows_line => typed.join("\r\n") + "\r\n"
    :tab => typed.join("\t") + "\r\n"
    :comma => typed.join(",")
    :semicolon => typed.join(";")
  }

  expected = if cells.all(cell => cell is :empty) { "9|9|9|9|9" } else { typed.join("|") }
  expect pasted(text, each(0, 1, 4), wheels: wheels.list()) == [expected]
}

type Place = Int where 0 <= it < 5
type Scrap = digit | point | comma | semicolon | space | letter

table text_of_scrap(scrap: Scrap) -> Str {
  :digit     => "3"
  :point     => "."
  :comma     => ","
  :semicolon => ";"
  :space     => " "
  :letter    => "g"
}

test "a column reads back as one run, whatever is in one of its cells" (
  tenths: [u8; 5],
  at: Place,
  slip: [Scrap; 4],
  has_decimal_comma: Bool,
) {
  var typed =
    tenths.map(weight => text_of(:tenths(weight), if has_decimal_comma { "," } else { "." }))
  typed[at] = slip.map(scrap => Text(text_of_scrap(scrap))).join("").trim()
  expect pasted(typed.join("\n") + "\n", 0) == [typed.join("|")]
}

test "a column whose weights all have a unit is one run" {
  expect pasted("1 g\n2 g\n3 g\n4 g\n5 g", 0) == ["1 g|2 g|3 g|4 g|5 g"]
}

// A row that's none is empty all the way across.
test "a block reads back row for row, whichever rows are empty" (
  upper: [[Typed; 3]?; 3],
  last: u8,
  has_decimal_comma: Bool,
) {
  separator = each("\t", ";", ",")
  point = if has_decimal_comma and separator != "," { "," } else { "." }
  var rows = upper.map(row => (row else [:empty; 3]).map(cell => text_of(cell, point)))
  rows.push(["", "{last}", ""])
  text = rows.map(row => row.join(separator) + "\n").join("")
  expect split_into_runs(text, no_wheels) == rows

  // An empty row at the foot is dropped, unless it gives the block a line for every tray.
  with_foot = text + separator.repeat(2) + "\n\n"
  expect split_into_runs(with_foot, [false; 6]) == rows
  expect split_into_runs(with_foot, no_wheels) fails Misfit.side_by_side
}

test "rows with decimal commas read back, even if one is short" (tenths: [[u8; 3]; 2]) {
  separator = each(" ", ";", "\t")
  var rows = tenths.map(row => row.map(weight => text_of(:tenths(weight), ",")))
  rows[each(0, 1)].truncate(each(1, 2))
  expect split_into_runs(rows.map(row => row.join(separator)).join("\n"), no_wheels) == rows
}

test "a block is refused just when its columns could be whole runs, and its lines couldn't" {
  (lines, columns) = (each(1..=7), each(1..=5))
  (wheels, whole) = if each(true, false) { (one_wheel, [4, 5]) } else { (no_wheels, [5, 5]) }
  text = (List.filled(columns, "1.5").join(each("\t", " ", ";", ",")) + "\n").repeat(lines)
  if columns >= 2 and whole.has(lines) and not whole.has(columns) {
    expect pasted(text, 0, wheels: wheels.list()) fails Misfit.side_by_side
  } else {
    expect split_into_runs(text, wheels).flatten().size == lines * columns
  }
}

test "runs side by side are refused, even with empty cells, gaps or a short line" {
  text = each(
    "\t\n2\t3\n\t\n3\t4\n1\t2\n",
    "1\t2\r\n2\t3\r\n6\t7\r\n\t\r\n\t\r\n",
    "1\t2\n2\t3\n6\t7\n3\t4\n1\t2\n\t\n\n",
    "1 2\n2 3\n\n6 7\n3 4\n1",
  )
  expect pasted(text, 0, wheels: no_wheels) fails Misfit.side_by_side
}

test "a block with one whole run among its lines isn't taken for runs side by side" {
  expect pasted("1 2\n2 3\n1 2 3 4 5\n3 4\n1 2", 0)[2] == "1|2|3|4|5"
}
