// One tray's cell in one run.
import browser
import ./cursor { Move, first_cell, moved }
import ./edits
import ./grid { Figure }
import ./pasted_text { split_into_runs }
import ./sheet { Cell, max_runs }
import ./spill
import ./state
import ./typing
import ./words { odd_mark, tray_place }

pub view TrayCell(cell: Cell, figure: Figure) {
  live has_field = not state.layout.wheels[cell.tray]
  live place = tray_place(cell.tray, state.layout)

  // A single value is left to the browser, which puts it at the caret.
  fn paste_here(event: TextEvent) {
    runs = split_into_runs(event.text, state.layout.wheels) catch misfit {
      event.prevent_default()
      edits.report_misfit(misfit)
      return
    }

    if runs.sum(cells => cells.size) <= 1 { return }
    event.prevent_default()
    if not edits.paste_runs(cell, runs) { return }

    // Unfinished typing would otherwise be saved over the paste.
    typing.drop(id_of(cell))
  }

  <td class.estimated={figure.look is :estimate(_)} class.odd={figure.look is :odd}>
    if @has_field {
      <typing.Input
        id={id_of(cell)}
        kind={:cell}
        aria-label="Run {cell.run + 1}, {@place}"
        aria-invalid={figure.look is :slip}
        aria-description={if figure.look is :odd { some("Odd catch") } else { none }}
        class="entry"
        class.blank={figure.look is :blank}
        inputmode="decimal"
        enterkeyhint="next"
        autocomplete="off"
        value={figure.typed}
        on.focus={spill.aim_at(cell)}
        on.change={edits.set_cell(cell, value)}
        on.paste={paste_here(event)}
        on.keydown={press(cell, event, value)}
      />
    }
    if figure.look is :estimate(text) {
      <span class="estimate">{text}</span>
    }
    if figure.look is :odd {
      <span class="odd-mark" aria-hidden="true">{odd_mark}</span>
    }
  </td>
}

pub fn focus_run(run: Size) { focus(first_cell(state.layout.wheels, run) else return) }

fn focus(cell: Cell) { Window.focus(id_of(cell)) }

fn id_of(cell: Cell) -> HtmlName { "cell-{cell.run}-{cell.tray}" }

fn press(cell: Cell, event: KeyEvent, typed: Str) {
  move = move_for(event, typed) else return
  match moved(cell, move, state.layout.wheels, state.setting.runs.size) {
    some(target) => focus(target)
    none if move is :next => leave_grid()
    none => return
  }

  event.prevent_default()
}

// If the cursor stayed in the last cell, the next catch would be joined on to its entry.
fn leave_grid() {
  if state.setting.runs.size < max_runs {
    Window.focus("add-run")
  } else if document.active_element is some(field) {
    field.blur()
  }
}

// Left and Right move the caret until it gets to that end of the entry.
fn move_for(event: KeyEvent, typed: Str) -> Move? {
  if event.shift or event.ctrl or event.alt or event.meta { return none }
  (start, end) = event.selection else (0, typed.size)
  match event.key {
    "Enter" => :next
    "ArrowUp" => :up
    "ArrowDown" => :down
    "ArrowLeft" if start == 0 => :left
    "ArrowRight" if end == typed.size => :right
    else => none
  }
}
