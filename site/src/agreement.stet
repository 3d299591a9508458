// Scores each run on its own, to check it against its setting.
import ./estimate { Tray }
import ./evenness { Tenths, is_cv_of, variation }
import ./overlap { Route }
import ./pattern { Pattern }

// The pattern that a setting would have if this were its only run.
pub fn pattern_alone(run: List<Tray>) -> Pattern {
  require run.sum(tray => tray.weight) > 0
  claim result.is_of([run])
  claim result.totals.sum() == run.sum(tray => tray.weight)

  Pattern.of([run], run.size) else panic("a complete run caught something")
}

// The CV that a setting would have if this were its only run.
pub fn variation_alone(run: List<Tray>, route: Route) -> Tenths {
  require run.sum(tray => tray.weight) > 0
  claim is_cv_of(result, route.overlap(pattern_alone(run).totals))

  variation(route.overlap(pattern_alone(run).totals))
}
