// The field from above, with a tractor on each pass and the crop coloured by what it was fed.
import ./plot { across, crop_colour, ground_in_view, passes_in_view, share, tractor_line }
import ./spans { Span }
import ./state
import ./stripes { deviation, striped, Shade }
import ./words { width_text }

// Any more tractors than this would be drawn on top of each other.
const max_tractors = 11

live tray_count = state.layout.tray_count()
live ground = ground_in_view(@tray_count)

// With no totals, the field is bare.
pub view Field(totals: List<Int>?) {
  live passes = passes_in_view(state.route, @tray_count)

  <div class="field" role="img" aria-label="The field from above">
    if totals is some(spread) { <Crop totals={spread}/> }
    <div class="drills"></div>
    for pass in @passes.first..=@passes.last {
      <div
        class="pass"
        class.returning={state.route.driving.is_mirrored(pass)}
        class.crowded={@passes.size() > max_tractors}
        style.left="{across(@ground, tractor_line(state.route, pass, @tray_count))}%"
      >
        if pass.abs() <= 1 or @passes.size() <= max_tractors { <Tractor/> }
      </div>
    }
    <Dimension/>
    if totals is some(spread) { <StripeMarks totals={spread}/> }
  </div>
}

view Crop(totals: List<Int>) {
  <svg class="crop" viewBox="0 0 100 100" preserveAspectRatio="none">
    <linearGradient id="crop-colours">
      for spot in @ground.first..=@ground.last {
        colour = crop_colour(deviation(totals, spot))
        <stop
          offset="{across(@ground, F64(spot))}%"
          stop-color="hsl({colour.hue} {colour.saturation}% {colour.lightness}%)"
        />
      }
    </linearGradient>
    <rect width="100" height="100" fill="url(#crop-colours)"/>
  </svg>
}

// An arrow from the middle pass to the next, with the width on it.
view Dimension() {
  <div class="dimension" style.width="{share(@ground, state.route.width)}%">
    <span>"{width_text(state.route.width, state.layout)} m"</span>
  </div>
}

view StripeMarks(totals: List<Int>) {
  for shade in Shade.all {
    for span in striped(totals, @ground, shade, state.plan.stripe_limit) key span.first {
      <StripeMark shade={shade} span={span}/>
    }
  }
}

view StripeMark(shade: Shade, span: Span) {
  <div
    class="stripe-mark"
    class.thin={shade is :light}
    style.left="{across(@ground, F64(span.first) - 0.5)}%"
    style.width="{share(@ground, span.size())}%"
  >
    <span>{shade.label}</span>
  </div>
}

// It faces up the page, with the spreader's hopper and its two fans of fertilizer behind it.
view Tractor() {
  <svg class="tractor" viewBox="-40 -34 80 84">
    <g class="spray">
      for radius in [14, 21, 28, 35] {
        <path d="M {-radius} 24 A {radius} {radius * 2 / 3} 0 0 0 {radius} 24"/>
      }
    </g>
    <g class="tyres">
      <rect x="-12" y="-26" width="5" height="12" rx="2"/>
      <rect x="7" y="-26" width="5" height="12" rx="2"/>
      <rect x="-14" y="-7" width="7" height="18" rx="2"/>
      <rect x="7" y="-7" width="7" height="18" rx="2"/>
    </g>
    <rect class="body" x="-5.5" y="-30" width="11" height="28" rx="3"/>
    <rect class="roof" x="-8" y="-9" width="16" height="17" rx="3"/>
    <path class="body" d="M -14 12 H 14 L 11 25 H -11 Z"/>
    <path class="roof" d="M -11 14.5 H 11 L 9 22.5 H -9 Z"/>
  </svg>
}
