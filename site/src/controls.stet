// The controls for how the field is driven.
import icons { Icon }
import ./typed_numbers { TypedTarget }
import ./edits
import ./overlap { Driving }
import ./state
import ./typing
import ./widths { narrowest }
import ./words { width_text }

pub view Controls() {
  <div class="controls">
    <DrivingChoice/>
    <WidthSlider/>
    <Limits/>
  </div>
}

view DrivingChoice() {
  <div class="segmented" role="group" aria-label="Way of driving">
    for driving in Driving.all {
      <button aria-pressed={state.plan.driving == driving} on.click={edits.set_driving(driving)}>
        <Icon name={if driving is :circling { icons.rotate_cw } else { icons.arrow_up_down }}/>
        {driving.label}
      </button>
    }
  </div>
}

view WidthSlider() {
  live metres = "{width_text(state.route.width, state.layout)} m"

  <div class="width">
    <label for="width">"Pass width"</label>
    <input
      id="width"
      class="screen-only"
      type="range"
      min={narrowest}
      max={state.layout.tray_count()}
      aria-valuetext={@metres}
      value={Int(state.route.width)}
      on.input={edits.set_width(value)}
    />
    <output for="width">{@metres}</output>
  </div>
}

view Limits() {
  <div class="limits">
    <label>
      "Target CV"
      <span class="input">
        <typing.Input
          id="target"
          kind={:number}
          aria-label="Target CV"
          inputmode="decimal"
          value={TypedTarget { target: state.plan.target }}
          on.change={edits.set_target(value.target)}
        />
        <span>"%"</span>
      </span>
    </label>
    <label>
      "Stripes past ±"
      <span class="input">
        <typing.Input
          id="stripe-limit"
          kind={:number}
          aria-label="Stripes past"
          inputmode="numeric"
          value={state.plan.stripe_limit}
          on.change={edits.set_stripe_limit(value)}
        />
        <span>"%"</span>
      </span>
    </label>
  </div>
}
