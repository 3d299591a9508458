// The card in which the dealer lays out his trays and types their catches.
import icons { Icon }
import ./typed_numbers { TypedSpacing }
import ./edits
import ./odd_list { OddList }
import ./printed_grid { PrintedGrid }
import ./remove_button { RemoveButton }
import ./run_table { RunTable }
import ./sheet { letter, max_runs }
import ./spill { SpillButton }
import ./state
import ./steady_button { SteadyButton }
import ./tray_cell
import ./tray_grid { TrayGrid }
import ./typing
import ./words { flaw_text }

pub view Catches() {
  <section class="card stack" aria-labelledby="catches">
    <header>
      <hgroup>
        <h2 id="catches">"Tray catches"</h2>
        <p>
          "Grams in each tray, from left to right as the driver sees them."
          <span class="screen-only">" Enter moves along, and you can paste rows."</span>
        </p>
      </hgroup>
      <div class="fields"><SettingField/><RowFields/></div>
    </header>
    <TrayGrid key={state.selected}/>
    <PrintedGrid/>
    <SpillButton/>
    <footer>
      <SteadyButton
        id="add-run"
        class="screen-only"
        disabled={state.setting.runs.size == max_runs}
        on.press={add_run()}
      >
        <Icon name={icons.plus}/>"Add a run"
      </SteadyButton>
      <p class="key">
        <span class="estimated">"≈"</span>
        " Estimated from the neighbouring trays."
        <span class="screen-only">
          " Click a wheel to leave its tray out of every run, or type x for a spilled one."
        </span>
      </p>
      <RemoveButton
        class="ghost screen-only"
        disabled={state.sheet.settings.size == 1}
        on.remove={edits.remove_setting()}
      >
        <Icon name={icons.trash}/>"Remove setting"
      </RemoveButton>
    </footer>
    <div class="checks">
      <RunTable/>
      <div class="stack"><Notices/></div>
    </div>
  </section>
}

// These come and go as entries are finished. They're last in the card, so that no button moves from
// under the click that finishes one.
view Notices() {
  <ul class="flaws" aria-live="polite">
    for run, reading in state.readings key run {
      if state.setting.set_aside.has(run) {
        <li><b>"Run {run + 1} is set aside."</b></li>
      } else if reading is :flawed(flaw) {
        <li><b>"Run {run + 1} isn't counted: "</b>{flaw_text(flaw)}</li>
      }
    }
  </ul>
  <OddList/>
  if state.pattern is some(pattern) and pattern.is_cut_off() {
    <p class="alert warning">
      "An end tray caught over a tenth as much as the fullest, so the spreader probably throws "
      "beyond the row. What lands there is missing from the scores. Add trays, and run again."
    </p>
  }
}

fn add_run() {
  edits.add_run()
  tray_cell.focus_run(state.setting.runs.size - 1)
}

view SettingField() {
  <label class="name">
    "Name of setting {letter(state.selected)}"
    <typing.Input
      id="setting-name"
      kind={:name}
      key={state.selected}
      placeholder="Vanes, PTO speed, height…"
      autocomplete="off"
      value={state.setting.name}
      on.change={edits.rename_setting(value)}
    />
  </label>
}

view RowFields() {
  <label>
    "Trays"
    <typing.TraysInput
      id="trays"
      saved={() => state.layout.tray_count()}
      on.save={edits.resize(value)}
    />
  </label>
  <label>
    "Spacing, m"
    <typing.Input
      id="spacing"
      kind={:number}
      inputmode="decimal"
      value={TypedSpacing { spacing: state.layout.spacing }}
      on.change={edits.set_spacing(value.spacing)}
    />
  </label>
}
