// Finds where a crop would stripe, which is wherever it gets too far from the field's average.
import ./overlap { Route, looks_the_same_from_every_pass, repeat_gives_every_spot }
import ./spans { Span, are_apart, covers, marked_spans }

part proofs/stripes

pub table Shade | label: Str {
  light         | "Light"
  heavy         | "Heavy"
}

// How far a spot is from the average, in percent. It's rounded away from zero, so that a spot which
// is past a limit is also shown to be past it.
pub fn deviation(totals: [Int], spot: Int) -> Int {
  require totals.sum() > 0 and totals.size > 0
  claim every limit: Int {
    if limit >= 0 { (result > limit) == is_past(totals, spot, :heavy, limit) }
  }

  claim every limit: Int {
    if limit >= 0 { (result < -limit) == is_past(totals, spot, :light, limit) }
  }

  claim result == percent_off(totals, spot)

  sum = totals.sum()
  excess = 100 * (totals[spot.floor_mod(totals.size)] * totals.size - sum)
  if excess > 0 { excess.ceil_div(sum) } else { excess.floor_div(sum) }
}

// Whether a spot gets over `limit` percent less than the average, or more.
spec fn is_past(totals: [Int], spot: Int, shade: Shade, limit: Int) -> Bool {
  here = 100 * totals[spot.floor_mod(totals.size)] * totals.size
  match shade {
    :light => here < (100 - limit) * totals.sum()
    :heavy => here > (100 + limit) * totals.sum()
  }
}

// The stripes of one shade in a stretch of the field.
pub fn striped(totals: [Int], ground: Span, shade: Shade, limit: Size) -> List<Span> {
  require totals.sum() > 0 and totals.size > 0
  claim every spot in ground.first..=ground.last {
    covers(result, spot) == is_past(totals, spot, shade, limit)
  }

  claim every span in result { ground.first <= span.first and span.last <= ground.last }
  claim are_apart(result)

  marks = List.filled_by(ground.size(), at => match shade {
    :light => deviation(totals, ground.first + at) < -limit
    :heavy => deviation(totals, ground.first + at) > limit
  })

  marked_spans(marks, ground.first)
}

// `centre` is how far its middle is to the driver's right, in half spots, and `worst` is its
// largest deviation.
pub data Stripe { shade: Shade, size: Int, centre: Int, worst: Int }

// Whether the spots from `first` to `last` are a whole stripe, with none of its shade beside it.
spec fn is_stripe(totals: [Int], first: Int, last: Int, shade: Shade, limit: Int) -> Bool {
  first <= last
    and (every spot in first..=last { is_past(totals, spot, shade, limit) })
    and not is_past(totals, first - 1, shade, limit)
    and not is_past(totals, last + 1, shade, limit)
}

// The spots at its two edges, when it's listed for the pass that was driven past the trays.
spec fn Stripe.first(self, tray_count: Int) -> Int { (@centre + tray_count - @size).floor_div(2) }
spec fn Stripe.last(self, tray_count: Int) -> Int { @first(tray_count) + @size - 1 }

// Whether it's really on the field, as it's described.
spec fn Stripe.is_on(self, totals: [Int], tray_count: Int, limit: Int) -> Bool {
  (first, last) = (@first(tray_count), @last(tray_count))
  @centre == first + last - (tray_count - 1)
    and is_stripe(totals, first, last, @shade, limit)
    and is_worst(@worst, totals, first, last)
}

// Whether a centre is between the pass's two joins. When circling, they're the same join.
spec fn belongs_to_pass(centre: Int, route: Route) -> Bool {
  -route.width < centre <= route.width
    or (centre == -route.width and route.driving is :back_and_forth)
}

spec fn is_listed(stripes: [Stripe], first: Int, last: Int, shade: Shade, tray_count: Int) -> Bool {
  any stripe in stripes {
    stripe.shade == shade
      and stripe.size == last - first + 1
      and stripe.centre == first + last - (tray_count - 1)
  }
}

// The stripes that belong to one pass, with the most glaring first. Every pass has the same ones,
// as seen from the cab.
pub fn stripes_of_pass(totals: [Int], route: Route, tray_count: Size, limit: Size) -> List<Stripe> {
  require totals.sum() > 0 and totals.size == route.repeat_size()

  // Nothing is listed that isn't there, and nothing is listed twice.
  claim every stripe in result {
    stripe.is_on(totals, tray_count, limit) and belongs_to_pass(stripe.centre, route)
  }

  claim result.all_distinct(stripe => stripe.centre)

  // Each of the pass's stripes is listed, however far it reaches.
  claim every first: Int {
    every last: Int {
      every shade: Shade {
        if is_stripe(totals, first, last, shade, limit)
            and belongs_to_pass(first + last - (tray_count - 1), route) {
          is_listed(result, first, last, shade, tray_count)
        }
      }
    }
  }

  claim every at in 1..result.size {
    result[at - 1].size * result[at - 1].worst.abs() >= result[at].size * result[at].worst.abs()
  }

  light = stripes_of_shade(totals, route, tray_count, :light, limit)
  heavy = stripes_of_shade(totals, route, tray_count, :heavy, limit)
  prove every pale in light {
    every dark in heavy { pale.centre != dark.centre }
  } by {
    shades_have_own_centres(totals, pale, dark, tray_count, limit)
  }

  (light + heavy).sorted_by(stripe => (-stripe.size * stripe.worst.abs(), stripe.centre))
}

// Take any stripe, anywhere in the field. Just one in the list is at its place, as that's seen from
// the cab on the nearest pass, and it has the same shade and size.
pub proof fn lists_every_stripe_once(
  route: Route,
  pattern: [Int],
  totals: [Int],
  span: Span,
  shade: Shade,
  limit: Size,
) {
  require route.is_repeat(totals, pattern) and totals.sum() > 0
  require is_stripe(totals, span.first, span.last, shade, limit)

  spec centre = span.first + span.last - (pattern.size - 1)
  spec pass = (centre - route.width).ceil_div(2 * route.width)
  spec one_edge = route.seen_from(pass, pattern.size, span.first)
  spec other_edge = route.seen_from(pass, pattern.size, span.last)
  spec first = min(one_edge, other_edge)
  spec last = max(one_edge, other_edge)
  claim if stripes_of_pass(totals, route, pattern.size, limit) returns listed {
    is_listed(listed, first, last, shade, pattern.size)
      and listed.count(stripe => stripe.centre == first + last - (pattern.size - 1)) == 1
  }

  stripe_is_seen_whole(route, pattern, totals, pass, span.first, span.last, shade, limit)
  prove belongs_to_pass(first + last - (pattern.size - 1), route)
  if stripes_of_pass(totals, route, pattern.size, limit) returns listed {
    prove is_listed(listed, first, last, shade, pattern.size)
  }
}

fn stripes_of_shade(
  totals: [Int],
  route: Route,
  tray_count: Size,
  shade: Shade,
  limit: Size,
) -> List<Stripe> {
  require totals.sum() > 0 and totals.size == route.repeat_size()
  claim every stripe in result {
    stripe.shade == shade
      and stripe.is_on(totals, tray_count, limit)
      and belongs_to_pass(stripe.centre, route)
  }

  claim result.all_distinct(stripe => stripe.centre)
  claim every first: Int {
    every last: Int {
      if is_stripe(totals, first, last, shade, limit)
          and belongs_to_pass(first + last - (tray_count - 1), route) {
        is_listed(result, first, last, shade, tray_count)
      }
    }
  }

  // No stripe is as wide as a repeat, so this is enough ground to see each of them whole.
  ground = Span { first: -totals.size, last: tray_count + totals.size }
  spans = striped(totals, ground, shade, limit)
  var stripes = List<Stripe>()
  for at, span in spans {
    invariant every stripe in stripes {
      at > 0 and stripe.centre <= 2 * spans[at - 1].last - (tray_count - 1)
    }

    invariant every done in spans[..at] {
      if belongs_to_pass(done.first + done.last - (tray_count - 1), route) {
        is_listed(stripes, done.first, done.last, shade, tray_count)
      }
    }

    centre = span.first + span.last - (tray_count - 1)
    if not is_in_pass(centre, route) { continue }
    proof span_is_a_stripe(totals, spans, at, tray_count, shade, limit)
    stripes.push(Stripe { shade, size: span.size(), centre, worst: worst_in(totals, span) })
  }

  prove every first: Int {
    every last: Int {
      if is_stripe(totals, first, last, shade, limit)
          and belongs_to_pass(first + last - (tray_count - 1), route) {
        any span in spans { span.first == first and span.last == last }
      }
    }
  } by {
    stripe_is_a_span(totals, spans, first, last, tray_count, shade, limit)
  }

  stripes
}

// When circling, one pass's left join is the next one's right, so it's only listed once.
fn is_in_pass(centre: Int, route: Route) -> Bool {
  if centre == -route.width {
    route.driving is :back_and_forth
  } else {
    centre.abs() <= route.width
  }
}

// Whether some spot is this far from the average, and none is further.
spec fn is_worst(worst: Int, totals: [Int], first: Int, last: Int) -> Bool {
  (any spot in first..=last { percent_off(totals, spot) == worst })
    and every spot in first..=last { percent_off(totals, spot).abs() <= worst.abs() }
}

spec fn percent_off(totals: [Int], spot: Int) -> Int {
  excess = 100 * (totals[spot.floor_mod(totals.size)] * totals.size - totals.sum())
  if excess > 0 { excess.ceil_div(totals.sum()) } else { excess.floor_div(totals.sum()) }
}

fn worst_in(totals: [Int], span: Span) -> Int {
  require totals.sum() > 0 and totals.size > 0
  claim is_worst(result, totals, span.first, span.last)

  var worst = deviation(totals, span.first)
  for spot in span.first + 1..span.last + 1 {
    here = deviation(totals, spot)
    if here.abs() > worst.abs() { worst = here }
  }

  worst
}
