// Compares the machine settings.
import ./overlap { Driving, max_trays }
import ./pattern { Pattern }
import ./widths { Scores, narrowest }

// A setting's pattern, scored for both ways of driving.
pub type Outcome { pub readonly pattern: Pattern, back_and_forth: Scores, circling: Scores }

pub fn Outcome.of(pattern: Pattern) -> Outcome {
  require narrowest <= pattern.totals.size <= max_trays

  Outcome {
    pattern,
    back_and_forth: Scores.of(pattern.totals, :back_and_forth),
    circling: Scores.of(pattern.totals, :circling),
  }
}

pub fn Outcome.scores(self, driving: Driving) -> read Scores {
  match driving {
    :back_and_forth => @back_and_forth
    :circling => @circling
  }
}

// Whether no setting has a lower CV than this one. It takes two scores to make a comparison.
pub fn is_most_even(variations: [Int?], setting: Int) -> Bool {
  require 0 <= setting < variations.size

  own = variations[setting] else return false
  known = variations.filter_map(variation => variation)
  known.size >= 2 and known.all(other => own <= other)
}

expect is_most_even([90, none, 80], 2) and not is_most_even([90, none, 80], 0)
expect is_most_even([80, 80], 0) and is_most_even([80, 80], 1)
expect not is_most_even([80, none], 0) and not is_most_even([80, none], 1)
