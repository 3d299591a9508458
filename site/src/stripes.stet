// Finds where a crop would stripe, which is wherever it gets too far from the field's average.
import ./overlap { Route }
import ./spans { Span, covers, marked_spans }

pub table Shade | label: Str {
  light         | "Light"
  heavy         | "Heavy"
}

// How far a spot is from the average, in percent. It's rounded away from zero, so that a spot which
// is past a limit is also shown to be past it.
pub fn deviation(totals: [Int], spot: Int) -> Int {
  require totals.sum() > 0 and totals.size > 0
  claim every limit: Int {
    if limit >= 0 { (result > limit) == is_past(totals, spot, :heavy, limit) }
  }

  claim every limit: Int {
    if limit >= 0 { (result < -limit) == is_past(totals, spot, :light, limit) }
  }

  sum = totals.sum()
  excess = 100 * (totals[spot.floor_mod(totals.size)] * totals.size - sum)
  if excess > 0 { excess.ceil_div(sum) } else { excess.floor_div(sum) }
}

// Whether a spot gets over `limit` percent less than the average, or more.
spec fn is_past(totals: [Int], spot: Int, shade: Shade, limit: Int) -> Bool {
  here = 100 * totals[spot.floor_mod(totals.size)] * totals.size
  match shade {
    :light => here < (100 - limit) * totals.sum()
    :heavy => here > (100 + limit) * totals.sum()
  }
}

// The stripes of one shade in a stretch of the field.
pub fn striped(totals: [Int], ground: Span, shade: Shade, limit: Size) -> List<Span> {
  require totals.sum() > 0 and totals.size > 0
  claim every spot in ground.first..=ground.last {
    covers(result, spot) == is_past(totals, spot, shade, limit)
  }

  marks = List.filled_by(ground.size(), at => match shade {
    :light => deviation(totals, ground.first + at) < -limit
    :heavy => deviation(totals, ground.first + at) > limit
  })

  marked_spans(marks, ground.first)
}

// `centre` is how far its middle is to the driver's right, in half spots, and `worst` is its
// largest deviation.
pub data Stripe { shade: Shade, size: Int, centre: Int, worst: Int }

// The stripes that belong to one pass, with the most glaring first. Every pass has the same ones,
// as seen from the cab.
pub fn stripes_of_pass(totals: [Int], route: Route, tray_count: Int, limit: Size) -> List<Stripe> {
  require totals.sum() > 0 and totals.size > 0

  // No stripe is as wide as a repeat, so this is enough ground to see each of them whole.
  ground = Span { first: -totals.size, last: tray_count + totals.size }
  var stripes = List<Stripe>()
  for shade in Shade.all {
    for span in striped(totals, ground, shade, limit) {
      centre = span.first + span.last - (tray_count - 1)
      if not is_in_pass(centre, route) { continue }
      stripes.push(Stripe { shade, size: span.size(), centre, worst: worst_in(totals, span) })
    }
  }

  stripes.sorted_by(stripe => (-stripe.size * stripe.worst.abs(), stripe.centre))
}

// When circling, one pass's left join is the next one's right, so it's only listed once.
fn is_in_pass(centre: Int, route: Route) -> Bool {
  if centre == -route.width {
    route.driving is :back_and_forth
  } else {
    centre.abs() <= route.width
  }
}

fn worst_in(totals: [Int], span: Span) -> Int {
  var worst = 0
  for spot in span.first..=span.last {
    here = deviation(totals, spot)
    if here.abs() > worst.abs() { worst = here }
  }

  worst
}
