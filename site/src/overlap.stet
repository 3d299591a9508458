// Overlaps a spreader's pattern with its neighbouring passes.
//
// The ground is divided into spots, each as wide as the space between two trays, and a width is a
// number of spots. Pass 0 is the one that was driven past the trays, so it drops tray 0's catch on
// spot 0, tray 1's on spot 1, and so on. Pass 1 is one width to its right, and pass -1 to its left.
import json { Json }

part proofs/overlap

pub table Driving | label: Str       | passes_per_repeat: Int {
  back_and_forth  | "Back and forth" | 2
  circling        | "Circling"       | 1
}

pub Driving is Json

// Whether the tractor faces the other way on this pass, which swaps its left and right.
pub fn Driving.is_mirrored(self, pass: Int) -> Bool { self is :back_and_forth and pass % 2 != 0 }

// Driving back and forth mirrors alternate passes, and circling mirrors none.
pub proof fn mirrors_alternate_passes(pass: i32) {
  claim not Driving.back_and_forth.is_mirrored(0)
  claim Driving.back_and_forth.is_mirrored(Int(pass) + 1)
    != Driving.back_and_forth.is_mirrored(pass)
  claim not Driving.circling.is_mirrored(pass)
}

// The longest row, which is 75 m of trays at the usual half metre apart.
pub const max_trays = 150

pub type Width = Int where 1 <= it <= max_trays

// How a field is driven.
pub data Route { driving: Driving, width: Width }

// The field looks the same again after this many spots.
pub fn Route.repeat_size(self) -> Int { @driving.passes_per_repeat * @width }

// The tray whose catch a pass drops on a spot. It may be beyond either end of the row.
pub fn Route.tray_over(self, tray_count: Size, pass: Int, spot: Int) -> Int {
  offset = spot - pass * @width
  if @driving.is_mirrored(pass) { tray_count - 1 - offset } else { offset }
}

// What one pass drops on one spot. It's none if the spot is beyond that pass's trays.
pub fn Route.dropped(self, pattern: [Int], pass: Int, spot: Int) -> Int? {
  pattern.get(@tray_over(pattern.size, pass, spot))
}

// Each pass drops every tray's catch in its own place. Only an odd pass of driving back and forth
// has them in reverse.
pub proof fn drops_each_tray(route: Route, pattern: [Int], pass: i32, tray: u16) {
  require tray < pattern.size

  spec is_reversed = route.driving is :back_and_forth and pass % 2 != 0
  claim route.dropped(pattern, pass, pass * route.width + tray)
    == pattern[if is_reversed { pattern.size - 1 - tray } else { tray }]
}

// One repeat stands for the whole field.
pub proof fn field_repeats(route: Route, pattern: [Int], pass: i32, spot: i32) {
  claim route.dropped(pattern, pass + route.driving.passes_per_repeat, spot + route.repeat_size())
    == route.dropped(pattern, pass, spot)
}

// The passes from `first` up to, but not including, `end`.
pub data Passes { first: Int, end: Int }

// The passes that drop something on the spots from `from` up to, but not including, `to`.
pub fn Route.passes_over(self, tray_count: Size, from: Int, to: Int) -> Passes {
  claim every pass: Int {
    (result.first <= pass < result.end)
      == (from < pass * @width + tray_count and pass * @width < to)
  }

  Passes { first: (from - tray_count).floor_div(@width) + 1, end: to.ceil_div(@width) }
}

// Where a spot is for the driver of a pass, counted as the trays are for pass 0.
pub spec fn Route.seen_from(self, pass: Int, tray_count: Int, spot: Int) -> Int {
  if @driving is :back_and_forth and pass.floor_mod(2) == 1 {
    pass * @width + tray_count - 1 - spot
  } else {
    spot - pass * @width
  }
}

// What lands on any spot of an endless field, from every pass that reaches it.
pub spec fn Route.on_field(self, pattern: [Int], spot: Int) -> Int {
  @from_passes(
    pattern,
    (spot - pattern.size).floor_div(@width) + 1,
    spot.floor_div(@width) + 1,
    spot,
  )
}

spec fn Route.from_passes(self, pattern: [Int], first: Int, end: Int, spot: Int) -> Int {
  range_list(first, end).sum(pass => pattern.get(@seen_from(pass, pattern.size, spot)) else 0)
}

// Whether these totals, laid end to end, are the whole field.
pub spec fn Route.is_repeat(self, totals: [Int], pattern: [Int]) -> Bool {
  totals.size == @repeat_size()
    and every spot, total in totals { total == @on_field(pattern, spot) }
}

// So a spot anywhere in the field can be looked up in one repeat.
pub proof fn repeat_gives_every_spot(route: Route, pattern: [Int], totals: [Int], spot: Int) {
  require route.is_repeat(totals, pattern)
  claim totals[spot.floor_mod(totals.size)] == route.on_field(pattern, spot)

  pass = spot.floor_div(totals.size) * route.driving.passes_per_repeat
  looks_the_same_from_every_pass(route, pattern, pass, spot)
}

// The field looks the same from the cab on every pass.
pub proof fn looks_the_same_from_every_pass(route: Route, pattern: [Int], pass: Int, spot: Int) {
  claim route.on_field(pattern, route.seen_from(pass, pattern.size, spot))
    == route.on_field(pattern, spot)

  seen = route.seen_from(pass, pattern.size, spot)
  first = (spot - pattern.size).floor_div(route.width) + 1
  end = spot.floor_div(route.width) + 1
  if route.driving is :back_and_forth and pass.floor_mod(2) == 1 {
    mirrored_passes(route, pattern, pass, first, end, spot)
    only_passes_in_reach(route, pattern, pass - end + 1, pass - first + 1, seen)
  } else {
    shifted_passes(route, pattern, pass, first, end, spot)
  }
}

// What all the passes together drop on each spot of one repeat, from spot 0 on.
pub fn Route.overlap(self, pattern: [Int]) -> List<Int> {
  spec reach = @passes_over(pattern.size, 0, @repeat_size())
  claim result.size == @repeat_size()

  // Each spot has what's dropped on it by every pass that reaches it.
  claim every spot, total in result { total == @dropped_by(pattern, reach.first, reach.end, spot) }
  claim @is_repeat(result, pattern)

  // Every tray's catch counts exactly once for each pass in the repeat.
  claim result.sum() == @driving.passes_per_repeat * pattern.sum()

  passes = @passes_over(pattern.size, 0, @repeat_size())
  var totals = List.filled(@repeat_size(), 0)
  for pass in passes.first..passes.end {
    invariant totals.size == @repeat_size()
    invariant every spot, total in totals {
      total == @dropped_by(pattern, passes.first, pass, spot)
    }

    invariant totals.sum() + @still_to_count(pattern, pass)
      == @driving.passes_per_repeat * pattern.sum()

    invariant every spot, total in totals {
      total == @from_passes(pattern, passes.first, pass, spot)
    }

    @lay_down(pattern, pass, edit totals)
  }

  prove every spot, total in totals { total == @on_field(pattern, spot) } by {
    only_passes_in_reach(self, pattern, passes.first, passes.end, spot)
  }

  totals
}

// Adds one pass to the totals.
fn Route.lay_down(self, pattern: [Int], pass: Int, edit totals: List<Int>) {
  claim totals.size == old totals.size
  claim every spot, total in totals {
    total == (old totals)[spot] + (@dropped(pattern, pass, spot) else 0)
  }

  claim every spot, total in totals {
    total == (old totals)[spot] + (pattern.get(@seen_from(pass, pattern.size, spot)) else 0)
  }

  claim totals.sum() - old totals.sum()
    == @left_of(pattern, pass, totals.size) - @left_of(pattern, pass, 0)

  for spot in 0..totals.size {
    invariant totals.sum() - old totals.sum()
      == @left_of(pattern, pass, spot) - @left_of(pattern, pass, 0)

    if @dropped(pattern, pass, spot) is some(weight) { totals[spot] += weight }
  }
}

// What the passes from `first` up to `end` drop on a spot.
spec fn Route.dropped_by(self, pattern: [Int], first: Int, end: Int, spot: Int) -> Int {
  range_list(first, end).sum(pass => @dropped(pattern, pass, spot) else 0)
}

// All that a pass drops to the left of a spot.
spec fn Route.left_of(self, pattern: [Int], pass: Int, spot: Int) -> Int {
  trays = max(0, min(spot - pass * @width, pattern.size))
  if @driving.is_mirrored(pass) {
    pattern[pattern.size - trays..].sum()
  } else {
    pattern[..trays].sum()
  }
}

// What the passes from this one on will add to the repeat. Since the field repeats, that's as much
// as the one or two passes before it dropped to the left of the repeat.
spec fn Route.still_to_count(self, pattern: [Int], pass: Int) -> Int {
  @left_of(pattern, pass - 1, 0)
    + if @driving is :back_and_forth { @left_of(pattern, pass - 2, 0) } else { 0 }
}
