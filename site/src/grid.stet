// What the grid of catches shows. tray_grid.stet lays it out for the screen, and printed_grid.stet
// for paper.
import ./plot { down }
import ./run { entries_of }
import ./sheet { Cell }
import ./spans { Span }
import ./state
import ./words { average_text, estimate_text, grams, halves_text, odd_mark }

// How a cell is marked. An estimate has the text that's shown in place of what was typed.
pub type Look = blank | weighed | odd | slip | estimate(Text)

pub data Figure { typed: Text, look: Look }

// Each run of the setting that's showing, with a figure for each tray.
pub live runs = List.filled_by(state.setting.runs.size, run => {
  cells = state.setting.runs[run]
  entries = entries_of(cells, state.layout.wheels)
  trays = state.readings[run].trays()
  List.filled_by(cells.size, tray => {
    look: Look = match entries[tray] {
      :blank => :blank
      :caught(_) => if state.odd_cells.has(Cell { run, tray }) { :odd } else { :weighed }
      :unreadable => :slip
      :left_out => :estimate(estimate_text(trays?.get(tray)))
    }

    Figure { typed: cells[tray], look }
  })
})

// A figure with its mark, as one text.
pub fn Figure.printed(self) -> Text {
  match @look {
    :estimate(text) => text
    :odd => "{odd_mark}{@typed}"
    :blank | :weighed | :slip => @typed
  }
}

// How many characters a column needs on the screen, where a field holds just what was typed.
pub live screen_column =
  max(longest(figure => figure.typed.size), max(@longest_average, @longest_position)).clamp(4, 8)

// The same on paper, with room for a ≈ before an average, and a digit's room to spare. A slip can
// be any length, so it wraps in its cell, and doesn't widen the columns.
pub live paper_column = 1 + max(
  longest(figure => if figure.look is :slip { 0 } else { figure.printed().char_count() }),
  max(@longest_average + 1, @longest_position),
)

fn longest(length: fn(Figure) -> Int) -> Int {
  @runs.flat_map(figures => figures.map(length)).max() else 0
}

live longest_average =
  state.pattern.map(pattern => grams(pattern.average(pattern.peak())).size) else 0

live longest_position = [1, 3]
    .map(inward => halves_text(state.layout.tray_count() - inward, state.layout).size + 1)
    .max()
  else 0

// A tray's average catch, like the test tube that it would be poured into.
pub view Tube(tray: Int) {
  <div class="tube">
    if state.pattern is some(pattern) {
      <div
        class="level"
        class.estimated={pattern.has_estimate[tray]}
        style.top="{down(F64(pattern.totals[tray]), F64(pattern.peak()))}%"
      ></div>
    }
  </div>
}

pub view Position(tray: Int) {
  live offset = state.layout.offset(tray)

  {halves_text(@offset, state.layout)}
  if @offset != 0 {
    <small>
      if @offset < 0 { "L" } else { "R" }
    </small>
  }
}

pub view RunName(run: Int) {
  "Run {run + 1}"
  if state.setting.set_aside.has(run) { " " <small>"set aside"</small> }
}

// These trays' cells in the row of averages.
pub view Averages(trays: Span) {
  for tray in trays.first..=trays.last {
    if state.pattern is some(pattern) {
      <td class.estimated={pattern.has_estimate[tray]}>
        <span>{average_text(pattern, tray)}</span>
      </td>
    } else {
      <td></td>
    }
  }
}
