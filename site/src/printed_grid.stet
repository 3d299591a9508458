// The grid of catches as it's printed. Paper can't scroll, so the row is broken into bands.
import ./bands { bands_of }
import ./entry { Entry }
import ./run { entries_of }
import ./sheet { Cell }
import ./spans { Span }
import ./state
import ./tray_grid { Position, Tube }
import ./words { average_text, estimate_text, odd_mark }

// How many 9-point digits fit beside the rows' labels on upright A4, even in a wide font.
const digits_across = 80

data Figure { text: Text, entry: Entry, is_odd: Bool }

live runs = List.filled_by(state.setting.runs.size, run => {
  cells = state.setting.runs[run]
  entries = entries_of(cells, state.layout.wheels)
  trays = state.readings[run].trays()
  List.filled_by(cells.size, tray => {
    is_odd = state.odd_cells.has(Cell { run, tray })
    typed = if is_odd { "{odd_mark}{cells[tray]}" } else { cells[tray] }
    text = if entries[tray] is :left_out { estimate_text(trays?.get(tray)) } else { typed }
    Figure { text, entry: entries[tray], is_odd }
  })
})

// A slip can be any length, so it wraps in its cell, and doesn't widen the columns.
live longest_catch = @runs.flatten()
    .filter(figure => figure.entry is not :unreadable)
    .map(figure => figure.text.char_count())
    .max()
  else 0

// An average may have a ≈ before it, and each column has a digit's room to spare.
live column_digits =
  max(@longest_catch, max(tray_grid.longest_average + 1, tray_grid.longest_position)) + 1

live bands = bands_of(state.layout.tray_count(), max(1, digits_across / @column_digits))

pub view PrintedGrid() {
  <div class="bands" style.--fullest="{@bands[0].size()}">
    for at, band in @bands key at { <Band band={band}/> }
  </div>
}

view Band(band: Span) {
  <table style.--trays="{band.size()}">
    <thead>
      <tr>
        <Label text="Pattern"/>
        for tray in band.first..=band.last { <td><Tube tray={tray}/></td> }
      </tr>
      <tr class="places">
        <Label text="Metres"/>
        for tray in band.first..=band.last {
          <th scope="col"><span><Position tray={tray}/></span></th>
        }
      </tr>
      <tr class="tyres">
        <Label text="Wheels"/>
        for tray in band.first..=band.last {
          <td>
            if state.layout.wheels[tray] { "■" }
          </td>
        }
      </tr>
    </thead>
    <tbody>
      for run, figures in @runs key run {
        is_set_aside = state.setting.set_aside.has(run)
        <tr class.set-aside={is_set_aside}>
          <th scope="row">
            <span>"Run {run + 1}"</span>
            if is_set_aside { " " <small>"set aside"</small> }
          </th>
          for tray in band.first..=band.last {
            figure = figures[tray]
            <td
              class.estimated={figure.entry is :left_out}
              class.odd={figure.is_odd}
              class.slip={figure.entry is :unreadable}
            >
              <span>{figure.text}</span>
            </td>
          }
        </tr>
      }
    </tbody>
    <tfoot><Averages band={band}/></tfoot>
  </table>
}

view Averages(band: Span) {
  <tr>
    <Label text="Average"/>
    for tray in band.first..=band.last {
      if state.pattern is some(pattern) {
        <td class.estimated={pattern.has_estimate[tray]}>
          <span>{average_text(pattern, tray)}</span>
        </td>
      } else {
        <td></td>
      }
    }
  </tr>
}

view Label(text: Str) {
  <th scope="row"><span>{text}</span></th>
}
