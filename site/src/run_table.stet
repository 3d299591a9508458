// Each run's own figures, for the setting that's showing.
import fields
import extra/data_table { actions_column, column }
import ./agreement { pattern_alone, variation_alone }
import ./edits
import ./grid { RunName }
import ./state
import ./steady_button { SteadyButton }
import ./variation { Variation }
import ./words { balance_text, total_text, width_text }

// The figures are none for a run that isn't complete.
pub data RunRow { run: Int, name: Text, variation: Int?, balance: Text?, total: Text? }
pub RunRow is fields.Fields

live rows = List.filled_by(state.readings.size, run => {
  trays = state.readings[run].trays()
  pattern = trays.map(known => pattern_alone(known))
  RunRow {
    run,
    name: "Run {run + 1}",
    variation: trays.map(known => variation_alone(known, state.route)),
    balance: pattern.map(known => balance_text(known.left_percent())),
    total: pattern.map(known => total_text(known)),
  }
})

pub view RunTable() {
  live columns = [
    column("name", "On its own", sortable: false),
    column("variation", "CV at {width_text(state.route.width, state.layout)} m", sortable: false),
    column("balance", "Left : right", sortable: false, numeric: true),
    column("total", "Total", sortable: false, numeric: true),
    actions_column("Turn round, set aside or bring back", width: 180),
  ]
  live table = data_table.table(@rows, row => row.name, @columns)

  <data_table.Table table={@table} label="Each run on its own" cards={false} class="own-figures">
    view cell(row, field) {
      match field {
        "name" => <RunName run={row.run}/>
        "variation" => if row.variation is some(variation) { <Variation variation={variation}/> }
        "balance" => "{row.balance else ""}"
        "total" => "{row.total else ""}"
        else => <div class="buttons"><TurnButton run={row.run}/><AsideButton run={row.run}/></div>
      }
    }
  </data_table.Table>
}

view TurnButton(run: Int) {
  <SteadyButton
    class="small screen-only"
    aria-label="Turn round run {run + 1}"
    on.press={edits.turn_round(run)}
  >
    "Turn round"
  </SteadyButton>
}

view AsideButton(run: Int) {
  live label = if state.setting.set_aside.has(run) { "Bring back" } else { "Set aside" }

  <SteadyButton
    class="small screen-only"
    aria-label="{@label} run {run + 1}"
    on.press={edits.toggle_set_aside(run)}
  >
    {@label}
  </SteadyButton>
}
