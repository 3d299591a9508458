// The card that compares the machine settings.
import fields
import extra/data_table { column }
import ./overlap { Driving, Route }
import ./setting_tabs { SettingName }
import ./sheet { letter }
import ./standings { is_most_even, variations_of }
import ./state
import ./variation { Variation }
import ./width_chart { WidthChart }
import ./words { balance_text, odd_count_text, spans_text, width_text }

// A row of the table. The figures are none for a setting that has no counted run.
pub data Standing {
  setting: Int,
  letter: Text,
  left_percent: Int?,
  back_and_forth: Int?,
  circling: Int?,
}

pub Standing is fields.Fields

live standings = List.filled_by(state.outcomes.size, setting => Standing {
  setting,
  letter: letter(setting),
  left_percent: state.outcomes[setting].map(outcome => outcome.pattern.left_percent()),
  back_and_forth: variations(:back_and_forth)[setting],
  circling: variations(:circling)[setting],
})

// Each setting's CV at the chosen width.
fn variations(driving: Driving) -> List<Int?> {
  variations_of(state.outcomes, Route { driving, width: state.route.width })
}

pub view Comparison() {
  live at_width = "at {width_text(state.route.width, state.layout)} m"
  live columns = [
    column("letter", "Setting"),
    column("left_percent", "Left : right"),
    column("back_and_forth", "Back and forth {@at_width}"),
    column("back_and_forth_widths", "Widths, back and forth", has_data: false),
    column("circling", "Circling {@at_width}"),
    column("circling_widths", "Widths, circling", has_data: false),
  ]
  live table = data_table.table(@standings, standing => standing.letter, @columns)

  <section class="card stack" aria-labelledby="comparison">
    <hgroup>
      <h2 id="comparison">"Settings compared"</h2>
      <p>
        "The CV at each pass width, {state.plan.driving.label.lower_ascii()}. Lower is more even."
      </p>
    </hgroup>
    <WidthChart/>
    <data_table.Table table={@table} label="Settings compared" class="standings">
      view cell(standing, field) {
        match field {
          "letter" => <Heading setting={standing.setting}/>
          "left_percent" => "{balance_or_reason(standing)}"
          "back_and_forth" => <Score setting={standing.setting} driving={:back_and_forth}/>
          "back_and_forth_widths" => "{widths_text(standing.setting, :back_and_forth)}"
          "circling" => <Score setting={standing.setting} driving={:circling}/>
          else => "{widths_text(standing.setting, :circling)}"
        }
      }
    </data_table.Table>
  </section>
}

// Each of these can make a setting seem more or less even than it is.
view Heading(setting: Int) {
  live set_aside = state.sheet.settings[setting].set_aside.size
  live odd_count = state.odd_by_setting[setting].size

  <SettingName setting={setting}/>
  if state.outcomes[setting] is some(outcome) and outcome.pattern.is_cut_off() {
    <Caution text="Row too short"/>
  }
  if @odd_count > 0 { <Caution text={odd_count_text(@odd_count)}/> }
  if @set_aside > 0 { <Caution text="{@set_aside.with_noun("run")} set aside"/> }
}

view Caution(text: Str) {
  <div class="caution"><span class="badge warning">{text}</span></div>
}

fn balance_or_reason(standing: Standing) -> Text {
  if standing.left_percent is some(left) { return balance_text(left) }
  set_aside = state.sheet.settings[standing.setting].set_aside
  if set_aside.is_empty() { "No complete run" } else { "No counted run" }
}

fn widths_text(setting: Int, driving: Driving) -> Text {
  outcome = state.outcomes[setting] else return ""
  spans_text(outcome.scores(driving).meeting(state.target), state.layout)
}

view Score(setting: Int, driving: Driving) {
  live all = variations(driving)

  if @all[setting] is some(variation) {
    if is_most_even(@all, setting) { <span class="badge">"Most even"</span> " " }
    <Variation variation={variation}/>
    if state.disagreement(setting, driving) is not none { <Caution text="Runs disagree"/> }
  }
}
