// Moves among the grid's cells. The wheels' trays have nothing to type, so they're skipped.
import ./sheet { Cell }

// `next` goes along the run, and then on to the start of the one below.
pub type Move = left | right | up | down | next

// It's none if there's no cell that way.
pub fn moved(cell: Cell, move: Move, wheels: [Bool], run_count: Int) -> Cell? {
  match move {
    :left => Cell { ..cell, tray: try wheels[..cell.tray].find_last(false) }
    :right => Cell { ..cell, tray: try open_tray(wheels, cell.tray + 1) }
    :up => if cell.run > 0 { Cell { ..cell, run: cell.run - 1 } } else { none }
    :down => if cell.run + 1 < run_count { Cell { ..cell, run: cell.run + 1 } } else { none }
    :next => {
      if open_tray(wheels, cell.tray + 1) is some(tray) { return Cell { ..cell, tray } }
      if cell.run + 1 < run_count { first_cell(wheels, cell.run + 1) } else { none }
    }
  }
}

pub fn first_cell(wheels: [Bool], run: Size) -> Cell? {
  Cell { run, tray: try open_tray(wheels, 0) }
}

fn open_tray(wheels: [Bool], from: Int) -> Size? { from + try wheels[from..].find(false) }
