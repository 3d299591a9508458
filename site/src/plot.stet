// Turns the field's numbers into positions and colours.
import ./overlap { Route }
import ./spans { Span }

// The stretch of field that's drawn. It doesn't depend on the width, so the passes can be seen to
// move apart, and it's wide enough for both neighbours even at the widest.
pub fn ground_in_view(tray_count: Int) -> Span {
  margin = tray_count * 4 / 5
  Span { first: -margin, last: tray_count - 1 + margin }
}

// How far across a drawing of `span` the middle of a position is, in percent.
pub fn across(span: Span, position: F64) -> F64 {
  (100.0 * (position - F64(span.first) + 0.5) / F64(span.size())).round_to(2)
}

// How much of a drawing of `span` this many positions take up, in percent.
pub fn share(span: Span, size: Int) -> F64 { (100.0 * F64(size) / F64(span.size())).round_to(2) }

// The spot that a pass's tractor drives along, which may be between two.
pub fn tractor_line(route: Route, pass: Int, tray_count: Int) -> F64 {
  F64(pass * route.width) + F64(tray_count - 1) / 2.0
}

// The passes whose tractors are inside `ground_in_view`.
pub fn passes_in_view(route: Route, tray_count: Int) -> Span {
  each_side = (ground_in_view(tray_count).size() - 1) / (2 * route.width)
  Span { first: -each_side, last: each_side }
}

// How far down a drawing a value is, in percent, if its top stands for `top` and its bottom for 0.
pub fn down(value: F64, top: F64) -> F64 { (100.0 - 100.0 * value / top).round_to(2) }

// How many positions apart an axis's labels are, so that there are no more than ten.
pub fn tick_step(size: Int) -> Int {
  [1, 2, 3, 6, 12].first_where(step => size <= 10 * step) else 24
}

pub data Colour { hue: Int, saturation: Int, lightness: Int }

// A starved crop turns to straw, and an overfed one to a dark blue-green.
pub fn crop_colour(deviation: Int) -> Colour {
  off = deviation.clamp(-45, 45)
  Colour { hue: 96 + off, saturation: 44 + off.abs() / 2, lightness: 43 - off * 5 / 9 }
}
