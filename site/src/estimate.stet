// Estimates for the trays that were left out of a row. In a row here, such a tray is none.
import ./entry { Catch }

// An estimate keeps its mark, so that the page can show it as one.
pub data Tray { weight: Catch, is_estimated: Bool }

// Whether no tray between these two was weighed.
spec fn is_gap(row: [Catch?], left: Int, right: Int) -> Bool {
  every between in 0..row.size {
    if left < between < right { row[between] is none }
  }
}

// The weight on the straight line between two catches, which are `behind` and `ahead` trays away.
// It's rounded up, so that a trace in either never comes out as nothing.
fn interpolate(left: Catch, right: Catch, behind: Int, ahead: Int) -> Catch {
  require behind >= 1 and ahead >= 1
  claim 0 <= result * (behind + ahead) - (left * ahead + right * behind) < behind + ahead
  claim min(left, right) <= result <= max(left, right)
  claim result > 0 or (left == 0 and right == 0)

  (left * ahead + right * behind).ceil_div(behind + ahead)
}

// Estimates a tray from the nearest one that was weighed on each side. At the end of a row there's
// only one such neighbour, and the estimate is the same as that.
fn estimate(row: [Catch?], at: Int) -> Catch {
  require 0 <= at < row.size and row[at] is none
  require row.any(tray => tray is not none)

  before = row[..at].find_last_where(tray => tray is not none)
  after = row[at..].find_where(tray => tray is not none)
  match (before, after) {
    (some(left), some(ahead)) =>
      interpolate(weighed(row, left), weighed(row, at + ahead), at - left, ahead)
    (some(left), none) => weighed(row, left)
    (none, some(ahead)) => weighed(row, at + ahead)
    (none, none) => panic("no tray was weighed")
  }
}

fn weighed(row: [Catch?], at: Int) -> Catch { row[at] else panic("this tray was left out") }

// Gives every tray a weight.
pub fn fill_gaps(row: [Catch?]) -> List<Tray> {
  require row.any(tray => tray is not none)
  claim result.size == row.size

  // Just the missing trays are marked as estimates, and the others keep their catch.
  claim every at, tray in result { tray.is_estimated == (row[at] is none) }
  claim every at, tray in result {
    if row[at] is some(weight) { tray.weight == weight }
  }

  // An estimate is on the straight line between its two neighbours, rounded up.
  claim every left in 0..row.size {
    every right in 0..row.size {
      if row[left] is some(a) and row[right] is some(b) and is_gap(row, left, right) {
        every at in left + 1..right {
          0
            <= result[at].weight * (right - left) - (a * (right - at) + b * (at - left))
            < right - left
        }
      }
    }
  }

  // Beyond the first or the last tray that was weighed, it's the same as that one.
  claim every near in 0..row.size {
    if row[near] is some(weight) {
      every at, tray in result {
        if (at < near and is_gap(row, -1, near)) or (at > near and is_gap(row, near, row.size)) {
          tray.weight == weight
        }
      }
    }
  }

  // A missing tray is never read as zero if the nearest tray on either side caught anything.
  claim every at, tray in result {
    every near in 0..row.size {
      if tray.is_estimated and is_gap(row, min(at, near), max(at, near)) {
        if row[near] is some(weight) and weight > 0 { tray.weight > 0 }
      }
    }
  }

  List.filled_by(row.size, at => match row[at] {
    some(weight) => Tray { weight, is_estimated: false }
    none => Tray { weight: estimate(row, at), is_estimated: true }
  })
}
