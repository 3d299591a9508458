// The field in cross-section: what each pass drops, and what they add up to. It lines up with the
// picture of the field above it.
import ./pattern { Pattern }
import ./plot { across, down, ground_in_view, passes_in_view, tractor_line }
import ./state
import ./words { grams, width_text }

live tray_count = state.layout.tray_count()
live ground = ground_in_view(@tray_count)

pub view Profile() {
  <div class="profile">
    if state.pattern is some(pattern) and state.overlapped is some(totals) {
      <Curves pattern={pattern} totals={totals}/>
    } else {
      <p class="key">"Each pass, and what they add up to, will be drawn here."</p>
    }
  </div>
  <Axis/>
  <p class="key legend">
    <span><i class="swatch total"></i>"Overlapped total"</span>
    <span><i class="swatch"></i>"One pass"</span>
    if state.plan.driving is :back_and_forth {
      <span><i class="swatch mirrored"></i>"Mirrored pass"</span>
    }
    if state.pattern is some(pattern) {
      mean = pattern.average(pattern.totals.sum()) / F64(state.route.width)
      <span class="mean">
        <i class="swatch band"></i>
        "Within {state.plan.stripe_limit}% of the average, {grams(mean)} g"
      </span>
    }
  </p>
}

view Curves(pattern: Pattern, totals: List<Int>) {
  live mean = F64(totals.sum()) / F64(totals.size)
  live allowance = @mean * F64(state.plan.stripe_limit) / 100.0
  live top = 1.1 * max(F64(totals.max() else 0), @mean + @allowance)
  live passes = state.route.passes_over(@tray_count, @ground.first, @ground.last + 1)

  <svg
    viewBox="0 0 100 100"
    preserveAspectRatio="none"
    role="img"
    aria-label="Each pass, and their overlapped total"
  >
    <rect
      class="band"
      y={down(@mean + @allowance, @top)}
      width="100"
      height={(200.0 * @allowance / @top).round_to(2)}
    />
    for pass in @passes.first..@passes.end {
      <polygon
        class.own={pass == 0}
        class.mirrored={state.route.driving.is_mirrored(pass)}
        points={pass_outline(pattern, pass, @top)}
      />
    }
    <polyline class="total" points={total_line(totals, @top)}/>
  </svg>
}

fn point(spot: Int, weight: Int, top: F64) -> Text {
  "{across(@ground, F64(spot))},{down(F64(weight), top)}"
}

// It starts and ends on the ground, one spot beyond each end tray.
fn pass_outline(pattern: Pattern, pass: Int, top: F64) -> Text {
  start = pass * state.route.width - 1
  List
    .filled_by(
      @tray_count + 2,
      at => point(start + at, state.route.dropped(pattern.totals, pass, start + at) else 0, top),
    )
    .join(" ")
}

fn total_line(totals: [Int], top: F64) -> Text {
  List
    .filled_by(@ground.size(), at => {
      spot = @ground.first + at
      point(spot, totals[spot.floor_mod(totals.size)], top)
    })
    .join(" ")
}

// The tramlines' distances from the middle one. If they're crowded, only some are labelled.
view Axis() {
  live passes = passes_in_view(state.route, @tray_count)
  live step = @passes.last.ceil_div(3)

  <div class="axis" aria-hidden="true">
    for pass in @passes.first..=@passes.last {
      if pass % @step != 0 { continue }
      <span style.left="{across(@ground, tractor_line(state.route, pass, @tray_count)).clamp(3.0, 97.0)}%">
        "{width_text(pass * state.route.width, state.layout)} m"
      </span>
    }
  </div>
}
