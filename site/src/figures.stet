// The numbers behind the pictures, for a dealer who wants to check them or write them down.
import fields
import extra/data_table { column }
import ./layout { Metres }
import ./overlap { Driving }
import ./pattern { Pattern }
import ./standings { Outcome }
import ./state
import ./stripes { deviation }
import ./variation { Variation }
import ./widths { narrowest }
import ./words { fine_average_text, fine_grams, signed_percent, tray_place, width_text }

pub view Figures() {
  if state.outcome is some(outcome) and state.overlapped is some(totals) {
    <section class="card stack figures" aria-labelledby="figures">
      <h2 id="figures">"The figures for “{state.sheet.title(state.selected)}”"</h2>
      <div class="folds">
        <Folded title="The CV at every width"><EveryWidth outcome={outcome}/></Folded>
        <Folded title="How the overlap adds up">
          <Workings pattern={outcome.pattern} totals={totals}/>
        </Folded>
      </div>
    </section>
  }
}

// A long table is only drawn while it's unfolded, so that it doesn't slow the slider.
view Folded(title: Str, children: view()) {
  var is_open = false

  <details open={@is_open}>
    <summary on.click.prevent={@is_open = not @is_open}>{title}</summary>
    if @is_open { children() }
  </details>
}

pub data WidthRow { width: Int, back_and_forth: Int, circling: Int }
pub WidthRow is fields.Fields

view EveryWidth(outcome: Outcome) {
  live rows = List.filled_by(state.layout.tray_count() - narrowest + 1, at => WidthRow {
    width: narrowest + at,
    back_and_forth: outcome.scores(:back_and_forth).at(narrowest + at),
    circling: outcome.scores(:circling).at(narrowest + at),
  })

  live columns = [
    column("width", "Pass width"),
    column("back_and_forth", Driving.back_and_forth.label),
    column("circling", Driving.circling.label),
  ]
  live table = data_table.table(@rows, row => "{row.width}", @columns, is_paged: false)

  <data_table.Table table={@table} label="The CV at every width" cards={false} class="every-width">
    view cell(row, field) {
      match field {
        "width" => "{width_text(row.width, state.layout)} m"
        "back_and_forth" => <Variation variation={row.back_and_forth}/>
        else => <Variation variation={row.circling}/>
      }
    }
  </data_table.Table>
}

pub data SpotRow { spot: Int, total: Int, deviation: Int }
pub SpotRow is fields.Fields

// One repeat of the field, from the left edge of the middle pass.
view Workings(pattern: Pattern, totals: List<Int>) {
  live start = (pattern.totals.size - state.route.width) / 2
  live rows = List.filled_by(totals.size, at => SpotRow {
    spot: @start + at,
    total: totals[(@start + at) % totals.size],
    deviation: deviation(totals, @start + at),
  })

  live columns = [
    column("spot", "Place", width: 130),
    column(
      "catches",
      "Catches that land there, g",
      width: 340,
      cell_class: "wrap",
      has_data: false,
    ),
    column("total", "Total, g", width: 110),
    column("deviation", "Against the average", width: 180),
  ]
  live table = data_table.table(@rows, row => "{row.spot}", @columns, is_paged: false)

  <Ledger pattern={pattern} overlapped={@rows.sum(row => row.total)}/>
  <data_table.Table table={@table} label="How the overlap adds up" cards={false} class="workings">
    view cell(row, field) {
      match field {
        "spot" => "{tray_place(row.spot, state.layout)}"
        "catches" => "{catches_text(pattern, row.spot)}"
        "total" => "{fine_grams(pattern.average(row.total))}"
        else => "{signed_percent(row.deviation)}"
      }
    }
  </data_table.Table>
}

view Ledger(pattern: Pattern, overlapped: Int) {
  live passes = state.route.driving.passes_per_repeat

  <p class="ledger">
    "The trays hold {fine_grams(pattern.average(pattern.totals.sum()))} g in an average run. The "
    "field repeats after {@passes.with_noun("pass", "passes")}, and the totals below come to "
    "{fine_grams(pattern.average(overlapped / @passes))} g a pass, so every tray counts once."
  </p>
}

// Such as "0.20 + ≈12.35", from the leftmost pass to the rightmost.
fn catches_text(pattern: Pattern, spot: Int) -> Text {
  passes = state.route.passes_over(pattern.totals.size, spot, spot + 1)
  List
    .filled_by(passes.end - passes.first, at => {
      tray = state.route.tray_over(pattern.totals.size, passes.first + at, spot)
      fine_average_text(pattern, tray)
    })
    .join(" + ")
}
