// Scores each run on its own, to check it against its setting.
import ./estimate { Tray }
import ./evenness { Tenths, is_cv_of, is_within, variation }
import ./overlap { Route }
import ./pattern { Pattern }

// The pattern that a setting would have if this were its only run.
pub fn pattern_alone(run: List<Tray>) -> Pattern {
  require run.sum(tray => tray.weight) > 0
  claim result.is_of([run])
  claim result.totals.sum() == run.sum(tray => tray.weight)

  Pattern.of([run], run.size) else panic("a complete run caught something")
}

// The CV that a setting would have if this were its only run.
pub fn variation_alone(run: List<Tray>, route: Route) -> Tenths {
  require run.sum(tray => tray.weight) > 0
  claim is_cv_of(result, route.overlap(pattern_alone(run).totals))

  variation(route.overlap(pattern_alone(run).totals))
}

// How many of a setting's counted runs meet the target on their own.
pub data Disagreement { meeting: Int, counted: Int }

// `together` is the CV of the setting whose counted runs these are. It's none if they agree with
// it.
pub fn disagreement_of(
  runs: [List<Tray>],
  together: Tenths,
  route: Route,
  target: Tenths,
) -> Disagreement? {
  require target >= 0
  claim (result is not none) == any run in runs {
    (variation_alone(run, route) <= target) != (together <= target)
  }

  claim if result is some(found) {
    found.counted == runs.size
      and found.meeting == runs.count(run => variation_alone(run, route) <= target)
  }

  // A pass never goes without a warning unless every run passes too.
  claim if together <= target and result is none {
    every run in runs { is_within(route.overlap(pattern_alone(run).totals), target) }
  }

  meeting = runs.count(run => variation_alone(run, route) <= target)
  agreeing = if together <= target { meeting } else { runs.size - meeting }
  if agreeing == runs.size { none } else { Disagreement { meeting, counted: runs.size } }
}
