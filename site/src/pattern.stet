// A machine setting's spread pattern, which is all its counted runs put together.
import ./estimate { Tray }

// The runs are added and not averaged, so that nothing is rounded. Evenness only depends on the
// proportions, and `average` is for showing.
pub type Pattern {
  pub readonly totals: List<Int>,
  pub readonly has_estimate: List<Bool>,
  pub readonly run_count: Int,
}
  claim @totals.sum() > 0 and @run_count >= 1 and @has_estimate.size == @totals.size
  claim every total in @totals { total >= 0 }

// Whether this pattern is made of just these runs.
pub spec fn Pattern.is_of(self, runs: [List<Tray>]) -> Bool {
  @run_count == runs.size
    and (every run in runs { run.size == @totals.size })
    and every at, total in @totals {
      total == runs.sum(run => run[at].weight)
        and @has_estimate[at] == any run in runs { run[at].is_estimated }
    }
}

// It's none if there's no run, or nothing was caught.
pub fn Pattern.of(runs: [List<Tray>], tray_count: Size) -> Pattern? {
  require every run in runs { run.size == tray_count }
  spec caught = runs.sum(run => run.sum(tray => tray.weight))
  claim (result is none) == (caught <= 0)

  // No catch is lost or counted twice.
  claim if result is some(pattern) {
    pattern.totals.size == tray_count and pattern.totals.sum() == caught
  }

  // Each tray has its catch from every run. Its average divides by the number of runs, and is
  // marked just where some run has an estimate.
  claim if result is some(pattern) { pattern.is_of(runs) }

  var totals = List.filled(tray_count, 0)
  for done, run in runs {
    invariant every at, total in totals { total == runs[..done].sum(earlier => earlier[at].weight) }

    add_run(run, edit totals)
  }

  if totals.sum() <= 0 { return none }
  has_estimate = List.filled_by(tray_count, at => runs.any(run => run[at].is_estimated))
  Pattern { totals, has_estimate, run_count: runs.size }
}

fn add_run(run: [Tray], edit totals: List<Int>) {
  require totals.size == run.size
  claim totals.size == run.size
  claim totals.sum() == old totals.sum() + run.sum(tray => tray.weight)
  claim every at, total in totals { total == (old totals)[at] + run[at].weight }

  for at, tray in run { totals[at] += tray.weight }
}

// Turns a total of all the runs into grams for one run.
pub fn Pattern.average(self, total: Int) -> F64 { F64(total) / F64(100 * @run_count) }

pub fn Pattern.peak(self) -> Int {
  claim @totals.has(result) and every total in @totals { total <= result }

  @totals.max() else panic("a pattern has trays")
}

// The percent of the catch that fell to the driver's left. A middle tray counts half to each side.
pub fn Pattern.left_percent(self) -> Int {
  spec middle = if @totals.size % 2 == 1 { @totals[@totals.size / 2] } else { 0 }
  spec twice_left = 2 * @totals[..@totals.size / 2].sum() + middle
  claim (2 * result * @totals.sum() - 100 * twice_left).abs() <= @totals.sum()

  halves = @totals[..@totals.size / 2].sum() + @totals[..(@totals.size + 1) / 2].sum()
  (100 * halves + @totals.sum()) / (2 * @totals.sum())
}

// Whether an end tray caught over a tenth as much as the fullest. Fertilizer must then have landed
// beyond the row, where nothing measured it.
pub fn Pattern.is_cut_off(self) -> Bool {
  spec end = max(@totals[0], @totals[@totals.size - 1])
  claim result == every total in @totals { total < 10 * end }

  10 * max(@totals[0], @totals[@totals.size - 1]) > @peak()
}
