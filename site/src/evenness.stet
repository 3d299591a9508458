// Scores how evenly a field is covered, by the coefficient of variation, or CV. That's the standard
// deviation of the overlapped totals, as a share of their mean.

// A percentage to one place, counted in tenths, so 150 is 15.0%.
pub type Tenths = Int

// Whether the exact CV of these totals is at most `limit`. Both sides are squared, so that there's
// no root to round.
pub spec fn is_within(totals: [Int], limit: Tenths) -> Bool {
  spread = totals.size * totals.sum(total => total * total) - totals.sum() * totals.sum()
  1_000_000 * spread <= limit * limit * totals.sum() * totals.sum()
}

// Whether a figure is the CV of these totals: whatever the target, the figure meets it just when
// the exact CV does. Only one figure can.
pub spec fn is_cv_of(figure: Tenths, totals: [Int]) -> Bool {
  figure >= 0 and every target: Int {
    if target >= 0 { (figure <= target) == is_within(totals, target) }
  }
}

// The CV, rounded up to a tenth of a percent. So a figure that's shown as meeting a target really
// does, and one that's shown as missing it really misses.
pub fn variation(totals: [Int]) -> Tenths {
  require totals.sum() > 0
  claim is_cv_of(result, totals)

  sum = i128(totals.sum())
  var squares = i128(0)
  for at, total in totals {
    invariant squares == totals[..at].sum(earlier => earlier * earlier)

    squares += i128(total) * i128(total)
  }

  spread = i128(totals.size) * squares - sum * sum
  root_rounded_up(quotient_rounded_up(1_000_000 * spread, sum * sum))
}

fn quotient_rounded_up(top: i128, bottom: i128) -> Int {
  require bottom > 0
  claim every bound: Int {
    if bound >= 0 { (result <= bound) == (top <= bound * bottom) }
  }

  claim result >= 0

  if top <= 0 { 0 } else { Int((top + bottom - 1) / bottom) }
}

fn root_rounded_up(square: Int) -> Int {
  require square >= 0
  claim result >= 0
  claim every bound: Int {
    if bound >= 0 { (result <= bound) == (square <= bound * bound) }
  }

  root = square.isqrt()
  if root * root == square { root } else { root + 1 }
}
