// Marks a tray as spilled by touch, since a phone's number pad may have no x.
import ./edits
import ./saved
import ./sheet { Cell, Shape }
import ./state
import ./steady_button { SteadyButton }
import ./words { tray_place }

// A cell only stands for the same tray of the same run while all of these stay as they are.
data Grid { edition: Int, setting: Int, shape: Shape }

live grid = Grid { edition: saved.edition, setting: state.selected, shape: state.sheet.shape() }

// Where the cursor last was. The focus won't do, since it goes when the number pad is put away.
var aimed: (Grid, Cell)? = none

live target: Cell? = if @aimed is some((within, cell))
    and within == @grid
    and not state.layout.wheels[cell.tray] {
  cell
} else {
  none
}

pub fn aim_at(cell: Cell) { @aimed = (@grid, cell) }

// The button has the focus by now, so the cell shows its estimate and can't save its typing over
// the x.
fn mark_spilled() { edits.set_cell(@target else return, "x") }

pub view SpillButton() {
  <div class="row spill screen-only">
    <SteadyButton disabled={@target is none} on.press={mark_spilled()}>
      "Mark as spilled"
    </SteadyButton>
    <span class="key">
      if @target is some(cell) {
        "Run {cell.run + 1} at {tray_place(cell.tray, state.layout)}"
      } else {
        "Pick a cell in the grid first."
      }
    </span>
  </div>
}
