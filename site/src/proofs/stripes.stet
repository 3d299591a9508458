// Why the spans that are found in a stretch of ground are just the pass's stripes.
part of stripes

// Some spot of each repeat is no lighter than the average, and some spot is no heavier.
proof fn narrower_than_a_repeat(totals: [Int], first: Int, last: Int, shade: Shade, limit: Size) {
  require totals.sum() > 0 and totals.size > 0
  require every spot in first..=last { is_past(totals, spot, shade, limit) }
  claim last - first + 1 < totals.size

  if last - first + 1 >= totals.size {
    prove every at in 0..totals.size { is_past(totals, at, shade, limit) } by {
      spot = first + (at - first).floor_mod(totals.size)
      prove spot.floor_mod(totals.size) == at
    }

    all_on_one_side(totals, totals.size, totals.sum())
  }
}

proof fn all_on_one_side(totals: [Int], scale: Int, level: Int) {
  claim if every total in totals { total * scale < level } {
    totals.sum() * scale <= (level - 1) * totals.size
  }

  claim if every total in totals { total * scale > level } {
    totals.sum() * scale >= (level + 1) * totals.size
  }

  if totals.size > 0 { all_on_one_side(totals[1..], scale, level) }
}

// What `striped` returns for the ground that a pass's stripes are looked for in.
spec fn are_found(spans: [Span], totals: [Int], tray_count: Int, shade: Shade, limit: Int) -> Bool {
  are_apart(spans)
    and (every span in spans {
      -totals.size <= span.first and span.last <= tray_count + totals.size
    })
    and every spot in -totals.size..=tray_count + totals.size {
      covers(spans, spot) == is_past(totals, spot, shade, limit)
    }
}

proof fn span_is_a_stripe(
  totals: [Int],
  spans: [Span],
  at: Int,
  tray_count: Size,
  shade: Shade,
  limit: Size,
) {
  require totals.sum() > 0
    and totals.size > 0
    and are_found(spans, totals, tray_count, shade, limit)
  require 0 <= at < spans.size
  require (spans[at].first + spans[at].last - (tray_count - 1)).abs() <= totals.size
  claim is_stripe(totals, spans[at].first, spans[at].last, shade, limit)

  // So it can't have been cut short by either end of the ground.
  narrower_than_a_repeat(totals, spans[at].first, spans[at].last, shade, limit)
}

proof fn stripe_is_a_span(
  totals: [Int],
  spans: [Span],
  first: Int,
  last: Int,
  tray_count: Size,
  shade: Shade,
  limit: Size,
) {
  require totals.sum() > 0
    and totals.size > 0
    and are_found(spans, totals, tray_count, shade, limit)
  require is_stripe(totals, first, last, shade, limit)
  require (first + last - (tray_count - 1)).abs() <= totals.size
  claim any span in spans { span.first == first and span.last == last }

  narrower_than_a_repeat(totals, first, last, shade, limit)
  prove covers(spans, first)
  if spans.find_where(span => span.first <= first <= span.last) is some(at) {
    span = spans[at]
    prove not covers(spans, span.last + 1)
  }
}

// The spot at the middle of a stripe has its shade, and no spot has both.
proof fn shades_have_own_centres(
  totals: [Int],
  light: Stripe,
  heavy: Stripe,
  tray_count: Size,
  limit: Size,
) {
  require totals.sum() > 0 and totals.size > 0 and light.shade is :light and heavy.shade is :heavy
  require light.is_on(totals, tray_count, limit) and heavy.is_on(totals, tray_count, limit)
  claim light.centre != heavy.centre
}

proof fn stripe_is_seen_whole(
  route: Route,
  pattern: [Int],
  totals: [Int],
  pass: Int,
  first: Int,
  last: Int,
  shade: Shade,
  limit: Size,
) {
  require route.is_repeat(totals, pattern) and is_stripe(totals, first, last, shade, limit)

  spec one_edge = route.seen_from(pass, pattern.size, first)
  spec other_edge = route.seen_from(pass, pattern.size, last)
  claim is_stripe(totals, min(one_edge, other_edge), max(one_edge, other_edge), shade, limit)

  is_turned = route.driving is :back_and_forth and pass.floor_mod(2) == 1
  low = min(one_edge, other_edge)
  high = max(one_edge, other_edge)
  prove every seen in low..=high { is_past(totals, seen, shade, limit) } by {
    spot = if is_turned { last - (seen - low) } else { first + (seen - low) }
    shade_is_seen(route, pattern, totals, pass, spot, shade, limit)
  }

  shade_is_seen(route, pattern, totals, pass, first - 1, shade, limit)
  shade_is_seen(route, pattern, totals, pass, last + 1, shade, limit)
}

proof fn shade_is_seen(
  route: Route,
  pattern: [Int],
  totals: [Int],
  pass: Int,
  spot: Int,
  shade: Shade,
  limit: Size,
) {
  require route.is_repeat(totals, pattern)

  spec seen = route.seen_from(pass, pattern.size, spot)
  claim is_past(totals, seen, shade, limit) == is_past(totals, spot, shade, limit)

  repeat_gives_every_spot(route, pattern, totals, spot)
  looks_the_same_from_every_pass(route, pattern, pass, spot)
}
