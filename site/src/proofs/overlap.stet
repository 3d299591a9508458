// Sums over a range of passes, when the range is widened, shifted or turned round.
part of overlap

proof fn only_passes_in_reach(route: Route, pattern: [Int], first: Int, end: Int, spot: Int) {
  require (first - 1) * route.width + pattern.size <= spot < end * route.width
  claim route.from_passes(pattern, first, end, spot) == route.on_field(pattern, spot)

  nearest = (spot - pattern.size).floor_div(route.width) + 1
  beyond = spot.floor_div(route.width) + 1
  prove first <= nearest <= beyond <= end
  out_of_reach(route, pattern, first, nearest, spot)
  out_of_reach(route, pattern, beyond, end, spot)
}

proof fn out_of_reach(route: Route, pattern: [Int], first: Int, end: Int, spot: Int) {
  require (end - 1) * route.width + pattern.size <= spot or spot < first * route.width
  claim route.from_passes(pattern, first, end, spot) == 0
  decreases end - first

  if first < end { out_of_reach(route, pattern, first, end - 1, spot) }
}

proof fn shifted_passes(route: Route, pattern: [Int], shift: Int, first: Int, end: Int, spot: Int) {
  require first <= end and (route.driving is :circling or shift.floor_mod(2) == 0)
  claim route.from_passes(pattern, first - shift, end - shift, spot - shift * route.width)
    == route.from_passes(pattern, first, end, spot)
  decreases end - first

  if first < end { shifted_passes(route, pattern, shift, first, end - 1, spot) }
}

proof fn mirrored_passes(
  route: Route,
  pattern: [Int],
  mirror: Int,
  first: Int,
  end: Int,
  spot: Int,
) {
  require first <= end and route.driving is :back_and_forth and mirror.floor_mod(2) == 1

  spec seen = route.seen_from(mirror, pattern.size, spot)
  claim route.from_passes(pattern, mirror - end + 1, mirror - first + 1, seen)
    == route.from_passes(pattern, first, end, spot)

  decreases end - first

  if first < end {
    mirrored_passes(route, pattern, mirror, first, end - 1, spot)
    prove route.seen_from(mirror - end + 1, pattern.size, seen)
      == route.seen_from(end - 1, pattern.size, spot)
  }
}
