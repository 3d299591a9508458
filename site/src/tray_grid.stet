// The grid of catches, with a column for each tray and a row for each run.
import icons { Icon }
import ./plot { down }
import ./remove_button { RemoveButton }
import ./run { Reading }
import ./sheet { Cell }
import ./state
import ./tray_cell { TrayCell }
import ./words { average_text, grams, halves_text, tray_place }

live tray_count = state.layout.tray_count()

// The columns are all as wide as the longest figure needs, so that none is cut short.
live characters = max(@longest_entry, max(@longest_average, @longest_position)).clamp(4, 8)
live longest_entry = state.setting.runs.flatten().map(typed => typed.size).max() else 0

pub live longest_average =
  state.pattern.map(pattern => grams(pattern.average(pattern.peak())).size) else 0

pub live longest_position =
  [1, 3].map(inward => halves_text(@tray_count - inward, state.layout).size + 1).max() else 0

pub view TrayGrid() {
  <div class="scroller screen-only">
    <table
      aria-label="Tray catches in grams"
      style.--trays="{@tray_count}"
      style.--characters="{@characters}"
    >
      <thead>
        <Bars/>
        <Positions/>
        <Wheels/>
      </thead>
      <tbody>
        for run, cells in state.setting.runs key run {
          <Run run={run} cells={cells} reading={state.readings[run]}/>
        }
      </tbody>
      <tfoot><Averages/></tfoot>
    </table>
  </div>
}

// The average catches, like the row of test tubes that they'd be poured into.
view Bars() {
  <tr class="bars" aria-hidden="true">
    <th>"Pattern"</th>
    for tray in 0..@tray_count {
      <td><Tube tray={tray}/></td>
    }
  </tr>
}

pub view Tube(tray: Int) {
  <div class="tube">
    if state.pattern is some(pattern) {
      <div
        class="level"
        class.estimated={pattern.has_estimate[tray]}
        style.top="{down(F64(pattern.totals[tray]), F64(pattern.peak()))}%"
      ></div>
    }
  </div>
}

view Positions() {
  <tr class="positions">
    <th scope="row">"Metres"</th>
    for tray in 0..@tray_count {
      <th scope="col" aria-label={tray_place(tray, state.layout)}>
        <Position tray={tray}/>
      </th>
    }
  </tr>
}

pub view Position(tray: Int) {
  live offset = state.layout.offset(tray)

  {halves_text(@offset, state.layout)}
  if @offset != 0 {
    <small>
      if @offset < 0 { "L" } else { "R" }
    </small>
  }
}

view Wheels() {
  <tr class="wheels">
    <th scope="row">"Wheels"</th>
    for tray, is_wheel in state.layout.wheels key tray {
      <td>
        <button
          class="plain"
          aria-label="Wheel at {tray_place(tray, state.layout)}"
          aria-pressed={is_wheel}
          on.click={state.toggle_wheel(tray)}
        >
          <span class="tyre"></span>
        </button>
      </td>
    }
  </tr>
}

view Run(run: Size, cells: List<Text>, reading: Reading) {
  live trays = reading.trays()
  live is_set_aside = state.setting.set_aside.has(run)

  <tr class="run" class.set-aside={@is_set_aside}>
    <th scope="row">
      <span>
        "Run {run + 1}"
        if @is_set_aside { " " <small>"set aside"</small> }
      </span>
      <RemoveButton
        class="ghost icon small screen-only"
        aria-label="Remove run {run + 1}"
        on.remove={state.remove_run(run)}
      >
        <Icon name={icons.x}/>
      </RemoveButton>
    </th>
    for tray, typed in cells key tray {
      <TrayCell cell={Cell { run, tray }} typed={typed} tray={@trays?.get(tray)}/>
    }
  </tr>
}

view Averages() {
  <tr class="averages">
    <th scope="row">"Average"</th>
    for tray in 0..@tray_count {
      if state.pattern is some(pattern) {
        <td class.estimated={pattern.has_estimate[tray]}>{average_text(pattern, tray)}</td>
      } else {
        <td></td>
      }
    }
  </tr>
}
