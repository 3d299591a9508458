// Scores the machine settings, and compares them.
import ./evenness { Tenths, is_cv_of }
import ./overlap { Driving, Route, max_trays }
import ./pattern { Pattern }
import ./sheet { Sheet }
import ./widths { Scores, narrowest }

// A setting's pattern, scored for both ways of driving.
pub type Outcome { pub readonly pattern: Pattern, back_and_forth: Scores, circling: Scores }
  claim @back_and_forth.are_of(@pattern.totals, :back_and_forth)
  claim @circling.are_of(@pattern.totals, :circling)

pub fn Outcome.of(pattern: Pattern) -> Outcome {
  require narrowest <= pattern.totals.size <= max_trays
  claim result.pattern == pattern

  Outcome {
    pattern,
    back_and_forth: Scores.of(pattern.totals, :back_and_forth),
    circling: Scores.of(pattern.totals, :circling),
  }
}

pub fn Outcome.scores(self, driving: Driving) -> read Scores {
  claim result.are_of(@pattern.totals, driving)

  match driving {
    :back_and_forth => @back_and_forth
    :circling => @circling
  }
}

// The figure that the dealer reads, for a field that's driven this way.
pub fn Outcome.variation(self, route: Route) -> Tenths {
  require narrowest <= route.width <= @pattern.totals.size
  claim is_cv_of(result, route.overlap(@pattern.totals))

  @scores(route.driving).at(route.width)
}

// Each setting's outcome, which is none unless it has a counted run.
pub fn outcomes_of(sheet: Sheet) -> List<Outcome?> {
  claim result.size == sheet.settings.size
  claim every setting, known in result { known?.pattern == sheet.pattern(setting) }

  List.filled_by(
    sheet.settings.size,
    setting => sheet.pattern(setting).map(pattern => Outcome.of(pattern)),
  )
}

// Each setting's CV, for a field that's driven this way.
pub fn variations_of(outcomes: [Outcome?], route: Route) -> List<Tenths?> {
  claim result.size == outcomes.size
  claim every setting, known in outcomes {
    result[setting] == known.map(outcome => outcome.variation(route))
  }

  outcomes.map(known => known.map(outcome => outcome.variation(route)))
}

// Whether no setting has a lower CV than this one. It takes two scores to make a comparison.
pub fn is_most_even(variations: [Int?], setting: Int) -> Bool {
  require 0 <= setting < variations.size
  spec has_rival = any other, known in variations { other != setting and known is not none }
  claim result
    == (variations[setting] is some(own) and has_rival and every known in variations {
      if known is some(other) { own <= other }
    })

  own = variations[setting] else return false
  known = variations.filter_map(variation => variation)
  known.size >= 2 and known.all(other => own <= other)
}

expect is_most_even([90, none, 80], 2) and not is_most_even([90, none, 80], 0)
expect is_most_even([80, 80], 0) and is_most_even([80, 80], 1)
expect not is_most_even([80, none], 0) and not is_most_even([80, none], 1)
