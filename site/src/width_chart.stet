// Each setting's CV against the pass width, and under that the widths at which it meets the target.
import ./edits
import ./plot { across, down, share, tick_step }
import ./sheet { letter }
import ./spans { Span }
import ./state
import ./widths { Scores, narrowest }
import ./words { percent, width_text }

live widths = Span { first: narrowest, last: state.layout.tray_count() }

// The top of the chart, in tenths of a percent. A curve that's far past the target runs off it.
live top = max(400, (2 * state.target).round_up(200))

fn height_of(variation: Int) -> F64 { down(F64(variation), F64(@top)) }

pub view WidthChart() {
  var is_dragging = false

  <div class="width-chart">
    <div
      class="plot"
      role="presentation"
      on.pointerdown={
        if event.button == 0 and not event.touch {
          @is_dragging = true
          pick(event)
        }
      }
      on.pointermove={if @is_dragging { pick(event) }}
      on.pointerup={@is_dragging = false}
      on.pointercancel={@is_dragging = false}
      on.click={pick(event)}
    >
      <Curves/>
      for level in 0..@top by @top / 4 {
        <span class="tick" style.top="{height_of(level)}%">"{level / 10}%"</span>
      }
      <span class="target" style.top="{height_of(state.target)}%">
        "Target {percent(state.target)}"
      </span>
      <div class="chosen" style.left="{across(@widths, F64(state.route.width))}%"></div>
    </div>
    <Axis/>
    for setting, known in state.outcomes key setting {
      if known is some(outcome) {
        <Lane setting={setting} scores={outcome.scores(state.plan.driving)}/>
      }
    }
  </div>
  <p class="key">
    "The bars mark the widths that meet the target."
    <span class="screen-only">" Click the chart to try a width."</span>
  </p>
}

// The slider does the same for the keyboard.
fn pick(event: PointerEvent) {
  position = (event.x / event.width * F64(@widths.size())).floor()
  edits.set_width(narrowest + position.to_int_clamped(0, @widths.size() - 1))
}

view Curves() {
  <svg
    viewBox="0 0 100 100"
    preserveAspectRatio="none"
    role="img"
    aria-label="CV against pass width"
  >
    <rect y={height_of(state.target)} width="100" height="100"/>
    for level in 0..@top by @top / 4 {
      <line x2="100" y1={height_of(level)} y2={height_of(level)}/>
    }
    for setting, known in state.outcomes key setting {
      if known is some(outcome) {
        <polyline
          class="setting-{setting}"
          class.selected={setting == state.selected}
          points={curve(outcome.scores(state.plan.driving))}
        />
      }
    }
  </svg>
}

fn curve(scores: Scores) -> Text {
  List
    .filled_by(@widths.size(), at => {
      width = narrowest + at
      "{across(@widths, F64(width))},{height_of(scores.at(width))}"
    })
    .join(" ")
}

view Axis() {
  <div class="axis" aria-hidden="true">
    for width in @widths.first..=@widths.last {
      if width % tick_step(@widths.size()) != 0 { continue }
      <span style.left="{across(@widths, F64(width))}%">"{width_text(width, state.layout)} m"</span>
    }
  </div>
}

view Lane(setting: Int, scores: Scores) {
  <div class="lane setting-{setting}" aria-hidden="true">
    <b>{letter(setting)}</b>
    for span in scores.meeting(state.target) key span.first {
      <div
        style.left="{across(@widths, F64(span.first) - 0.5)}%"
        style.width="{share(@widths, span.size())}%"
      ></div>
    }
  </div>
}
