// The test that's open, and all that follows from it.
import widgets/toasts
import ./example { example_job }
import ./job { Plan }
import ./job { StripeLimit, Target }
import ./layout { Spacing, TrayCount }
import ./overlap { Driving }
import ./sheet { Cell }
import ./standings { Outcome }

pub var job = example_job()

pub live sheet = @job.sheet
pub live layout = @sheet.layout
pub live plan = @job.plan
pub live route = @job.route()

// The position of the machine setting that's being looked at. The one that was picked may have
// gone.
var picked = 0
pub live selected = min(@picked, @sheet.settings.size - 1)
pub live setting = @sheet.settings[@selected]
pub live readings = @sheet.readings(@selected)

// Each setting's pattern and scores, which are none until it has a complete run.
pub live outcomes = List.filled_by(
  @sheet.settings.size,
  setting => @sheet.pattern(setting).map(pattern => Outcome.of(pattern)),
)

pub live outcome = @outcomes[@selected]
pub live pattern = @outcome?.pattern

// The target in tenths of a percent, as the scores are.
pub live target = @plan.target.units

pub fn set_target(target: Target) { @job.plan.target = target }

pub fn set_stripe_limit(limit: StripeLimit) { @job.plan.stripe_limit = limit }

pub fn set_driving(driving: Driving) { @job.plan.driving = driving }

pub fn set_width(width: Int) { @job.plan.width = @layout.distance(width) }

pub fn set_cell(cell: Cell, typed: Str) { @job.sheet.set_cell(@selected, cell, typed) }

pub fn toggle_wheel(tray: Int) { @job.sheet.toggle_wheel(tray) }

pub fn set_spacing(spacing: Spacing) { @job.sheet.set_spacing(spacing) }

pub fn resize(tray_count: TrayCount) {
  lost = @job.sheet.resize(tray_count)
  if lost > 0 {
    toasts.show("{lost.with_noun("entry", "entries")} went with the end trays.", kind: :warning)
  }
}

pub fn add_run() { @job.sheet.add_run(@selected) }

pub fn remove_run(run: Int) { @job.sheet.remove_run(@selected, run) }

pub fn select(position: Int) { @picked = position }

pub fn add_setting() {
  @job.sheet.add_setting()
  @picked = @sheet.settings.size - 1
}

pub fn rename_setting(name: Str) { @job.sheet.rename_setting(@selected, name) }

pub fn remove_setting() {
  @job.sheet.remove_setting(@selected)
  @picked = @selected
}
