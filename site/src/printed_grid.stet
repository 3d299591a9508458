// The grid of catches as it's printed. Paper can't scroll, so the row is broken into bands.
import ./bands { bands_of }
import ./grid { Averages, Position, RunName, Tube }
import ./spans { Span }
import ./state

// How many 9-point digits fit beside the rows' labels on upright A4, even in a wide font.
const digits_across = 80

live bands = bands_of(state.layout.tray_count(), max(1, digits_across / grid.paper_column))

pub view PrintedGrid() {
  <div class="bands" style.--fullest="{@bands[0].size()}">
    for at, band in @bands key at { <Band band={band}/> }
  </div>
}

view Band(band: Span) {
  <table style.--trays="{band.size()}">
    <thead>
      <tr>
        <Label text="Pattern"/>
        for tray in band.first..=band.last { <td><Tube tray={tray}/></td> }
      </tr>
      <tr class="places">
        <Label text="Metres"/>
        for tray in band.first..=band.last {
          <th scope="col"><span><Position tray={tray}/></span></th>
        }
      </tr>
      <tr class="tyres">
        <Label text="Wheels"/>
        for tray in band.first..=band.last {
          <td>
            if state.layout.wheels[tray] { "■" }
          </td>
        }
      </tr>
    </thead>
    <tbody>
      for run, figures in grid.runs key run {
        <tr class.set-aside={state.setting.set_aside.has(run)}>
          <th scope="row"><span><RunName run={run}/></span></th>
          for tray in band.first..=band.last {
            figure = figures[tray]
            <td
              class.estimated={figure.look is :estimate(_)}
              class.odd={figure.look is :odd}
              class.slip={figure.look is :slip}
            >
              <span>{figure.printed()}</span>
            </td>
          }
        </tr>
      }
    </tbody>
    <tfoot><tr><Label text="Average"/><Averages trays={band}/></tr></tfoot>
  </table>
}

view Label(text: Str) {
  <th scope="row"><span>{text}</span></th>
}
