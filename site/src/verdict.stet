// What the field comes to, in figures and words.
import icons { Icon }
import ./edits
import ./pattern { Pattern }
import ./state
import ./stripes { stripes_of_pass }
import ./tray_cell
import ./widths { Scores }
import ./words { disagreement_text, odd_count_text, percent, spans_text, stripe_place, width_text }

pub view Verdict() {
  <div class="verdict">
    if state.outcome is some(outcome) and state.overlapped is some(totals) {
      <Evenness variation={outcome.variation(state.route)}/>
      <Warnings/>
      <Widths scores={outcome.scores(state.plan.driving)}/>
      <Stripes totals={totals}/>
      <Basis pattern={outcome.pattern}/>
    } else if not state.setting.set_aside.is_empty() {
      <div role="status">
        <h2>"No run is counted, so there's no CV"</h2>
        <p class="key basis"><LeftOut counted={0}/></p>
        <p class="muted screen-only">"Bring a run back, or fill in another below."</p>
      </div>
    } else {
      <div>
        <h2>"Nothing spread yet"</h2>
        <p class="muted">
          "Fill in a run of tray catches below. The crop then grows here, with its stripes and the "
          "widths that meet your target."
        </p>
        <button class="start screen-only" on.click={tray_cell.focus_run(0)}>
          <Icon name={icons.arrow_down}/>"Type the catches"
        </button>
      </div>
    }
  </div>
}

view Evenness(variation: Int) {
  live is_met = variation <= state.target

  <div class="evenness" class.met={@is_met} role="status">
    <h2>"Variation (CV) at {width_text(state.route.width, state.layout)} m"</h2>
    <p class="score">{percent(variation)}</p>
    <p class="outcome">
      <Icon name={if @is_met { icons.circle_check } else { icons.circle_x }}/>
      if @is_met { "Meets the target" } else { "Misses the target" }
    </p>
  </div>
}

// Reasons to doubt the CV.
view Warnings() {
  live odd_count = state.odd_by_setting[state.selected].size

  <div class="warnings" role="status">
    if state.disagreement(state.selected, state.plan.driving) is some(found) {
      <p><b>"The runs disagree: "</b>{disagreement_text(found)}</p>
    }
    if @odd_count > 0 {
      <p><b>{odd_count_text(@odd_count)}</b>", scored as typed."</p>
    }
  </div>
}

view Widths(scores: Scores) {
  <div class="widths">
    <h2>"Widths that meet {percent(state.target)}"</h2>
    <p>{spans_text(scores.meeting(state.target), state.layout)}</p>
    if scores.widest(state.target) is some(widest) {
      <button class="link screen-only" on.click={edits.set_width(widest)}>
        "Drive at the widest, {width_text(widest, state.layout)} m"
      </button>
    }
  </div>
}

view Stripes(totals: List<Int>) {
  live stripes =
    stripes_of_pass(totals, state.route, state.layout.tray_count(), state.plan.stripe_limit)

  <div class="stripes" role="region" aria-label="Stripes" tabindex="0">
    <h2>"Stripes, seen from the cab"</h2>
    if @stripes.is_empty() {
      <p>"None. No ground is over {state.plan.stripe_limit}% from the average."</p>
    }
    <ul>
      for stripe in @stripes key stripe.centre {
        <li class.thin={stripe.shade is :light}>
          <b>"{stripe.shade.label} by up to {stripe.worst.abs()}%"</b>
          ", {width_text(stripe.size, state.layout)} m wide, "
          {stripe_place(stripe, state.route, state.layout)}
        </li>
      }
    </ul>
  </div>
}

// What the figures rest on, since the grid may be out of sight.
view Basis(pattern: Pattern) {
  live estimated = pattern.has_estimate.count(is_estimated => is_estimated)

  <p class="key basis">
    "From {pattern.run_count.with_noun("run")}"
    if @estimated > 0 { ", with {@estimated.with_noun("tray")} estimated" }
    "."
    <LeftOut counted={pattern.run_count}/>
    if pattern.is_cut_off() { <b>" The row looks too short."</b> }
  </p>
}

// A run that's set aside is reported only as that, whether or not it's complete.
view LeftOut(counted: Int) {
  live set_aside = state.setting.set_aside.size
  live incomplete = state.setting.runs.size - counted - @set_aside

  if @incomplete > 0 {
    <b>" {@incomplete.with_noun("run isn't", "runs aren't")} counted."</b>
  }
  if @set_aside > 0 {
    <b>" {@set_aside.with_noun("run is", "runs are")} set aside."</b>
  }
}
