// Marks a tray as spilled by touch, since a phone's number pad may have no x.
import browser
import ./saved
import ./sheet { Cell, Shape }
import ./state

// A cell only stands for the same tray of the same run while all of these stay as they are.
data Grid { edition: Int, setting: Int, shape: Shape }

live grid = Grid { edition: saved.edition, setting: state.selected, shape: state.sheet.shape() }

// Where the cursor last was. The focus won't do, since it goes when the number pad is put away.
var aimed: (Grid, Cell)? = none

live target: Cell? = if @aimed is some((within, cell))
    and within == @grid
    and not state.layout.wheels[cell.tray] {
  cell
} else {
  none
}

pub fn aim_at(cell: Cell) { @aimed = (@grid, cell) }

// The cell is left first, so that it shows its estimate and can't save its typing over the x.
action mark_spilled() {
  skip if running

  document.element("button#mark-spilled").focus()
  await next_draw()
  state.set_cell(@target else return, "x")
}

// A press doesn't take the focus, since finishing an entry could move the button from under it.
pub view SpillButton() {
  <div class="row spill screen-only">
    <button
      id="mark-spilled"
      disabled={@target is none}
      on.mousedown={event.prevent_default()}
      on.click={mark_spilled()}
    >
      "Mark as spilled"
    </button>
    <span class="key">
      if @target is some(cell) {
        "Run {cell.run + 1} at {state.layout.place_text(state.layout.offset(cell.tray))}"
      } else {
        "Pick a cell in the grid first."
      }
    </span>
  </div>
}
