// The grid of catches, with a column for each tray and a row for each run.
import icons { Icon }
import ./edits
import ./grid { Averages, Figure, Position, RunName, Tube }
import ./remove_button { RemoveButton }
import ./sheet { Cell }
import ./spans { Span }
import ./state
import ./tray_cell { TrayCell }
import ./words { tray_place }

live tray_count = state.layout.tray_count()

pub view TrayGrid() {
  <div class="scroller screen-only">
    <table
      aria-label="Tray catches in grams"
      style.--trays="{@tray_count}"
      style.--characters="{grid.screen_column}"
    >
      <thead>
        <Bars/>
        <Positions/>
        <Wheels/>
      </thead>
      <tbody>
        for run, figures in grid.runs key run { <Run run={run} figures={figures}/> }
      </tbody>
      <tfoot>
        <tr class="averages">
          <th scope="row">"Average"</th>
          <Averages trays={Span { first: 0, last: @tray_count - 1 }}/>
        </tr>
      </tfoot>
    </table>
  </div>
}

view Bars() {
  <tr class="bars" aria-hidden="true">
    <th>"Pattern"</th>
    for tray in 0..@tray_count {
      <td><Tube tray={tray}/></td>
    }
  </tr>
}

view Positions() {
  <tr class="positions">
    <th scope="row">"Metres"</th>
    for tray in 0..@tray_count {
      <th scope="col" aria-label={tray_place(tray, state.layout)}>
        <Position tray={tray}/>
      </th>
    }
  </tr>
}

view Wheels() {
  <tr class="wheels">
    <th scope="row">"Wheels"</th>
    for tray, is_wheel in state.layout.wheels key tray {
      <td>
        <button
          class="plain"
          aria-label="Wheel at {tray_place(tray, state.layout)}"
          aria-pressed={is_wheel}
          on.click={edits.toggle_wheel(tray)}
        >
          <span class="tyre"></span>
        </button>
      </td>
    }
  </tr>
}

view Run(run: Size, figures: List<Figure>) {
  <tr class="run" class.set-aside={state.setting.set_aside.has(run)}>
    <th scope="row">
      <span><RunName run={run}/></span>
      <RemoveButton
        class="ghost icon small screen-only"
        aria-label="Remove run {run + 1}"
        on.remove={edits.remove_run(run)}
      >
        <Icon name={icons.x}/>
      </RemoveButton>
    </th>
    for tray, figure in figures key tray {
      <TrayCell cell={Cell { run, tray }} figure={figure}/>
    }
  </tr>
}
