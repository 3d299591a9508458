// One machine's test, with what the dealer wants to know from it. The page calls it a test. The
// code calls it a job, since `test` is Stet's word for the program's own tests.
import json { Json }
import ./evenness { is_cv_of }
import ./layout { Metres }
import ./overlap { Driving, Route }
import ./sheet { Sheet }
import ./standings { outcomes_of, variations_of }

pub type Percent = Decimal(1)
pub type Target = Percent where 1 <= it <= 50, "The target can be from 1 to 50%."
pub type StripeLimit = Int where 1 <= it <= 50, "The limit can be from 1 to 50%."

// The width is in metres, as tramlines are, so it stays put if the trays' spacing is corrected.
pub data Plan {
  driving: Driving = :back_and_forth,
  width: Metres = 18,
  target: Target = 15,
  stripe_limit: StripeLimit = 15,
}

// A tab finds its test by `id`, since other tabs may add, remove or rename tests.
pub data Job { id: Text = "", name: Text, sheet: Sheet, plan: Plan }
pub Job is Json

pub fn Job.title(self) -> Str {
  if @name.is_empty() { "Unnamed test" } else { @name }
}

// The dealer's way of driving, at the nearest width to his that the row can score.
pub fn Job.route(self) -> Route {
  claim result.driving == @plan.driving and result.width == @sheet.layout.width_near(@plan.width)

  Route { driving: @plan.driving, width: @sheet.layout.width_near(@plan.width) }
}

// From the typed cells to the figure. A setting has a CV just when it has a counted run. It's then
// the CV of that setting's counted runs and no others, at the chosen width and way of driving.
pub proof fn shows_the_cv_of_counted_runs(job: Job, setting: Size) {
  require setting < job.sheet.settings.size

  claim if outcomes_of(job.sheet) returns outcomes {
    if variations_of(outcomes, job.route()) returns shown {
      match shown[setting] {
        none => every run in 0..job.sheet.settings[setting].runs.size {
          not job.sheet.is_counted(setting, run)
        }
        some(figure) => outcomes[setting] is some(outcome)
          and outcome.pattern.is_of(job.sheet.counted_runs(setting))
          and is_cv_of(figure, job.route().overlap(outcome.pattern.totals))
      }
    }
  }
}
