// The test that's open, all that follows from it, and the ways to change it.
import widgets/toasts
import ./agreement { Disagreement, disagreement_of }
import ./job { StripeLimit, Target }
import ./layout { Spacing, TrayCount }
import ./odd { odd_catches }
import ./overlap { Driving, Route }
import ./paste { Misfit, hides_a_catch, paste }
import ./saved { change_job, change_sheet }
import ./sheet { Cell, Sheet }
import ./standings { outcomes_of, variations_of }
import ./words { misfit_text }

pub live sheet = saved.job.sheet
pub live layout = @sheet.layout
pub live plan = saved.job.plan
pub live route = saved.job.route()

// The target in tenths of a percent, as the scores are.
pub live target = @plan.target.units

// The position of the machine setting that's being looked at. The one that was picked may have
// gone.
var picked = 0
pub live selected = min(@picked, @sheet.settings.size - 1)
pub live setting = @sheet.settings[@selected]
pub live readings = @sheet.readings(@selected)

// Each setting's pattern and scores, and its CV as the field is driven. They're none unless it has
// a counted run.
pub live outcomes = outcomes_of(@sheet)
pub live variations = variations_of(@outcomes, @route)

pub live outcome = @outcomes[@selected]
pub live pattern = @outcome?.pattern

// The trays of each setting's runs, which are none for a run that isn't counted.
live counted = List.filled_by(@sheet.settings.size, setting => @sheet.counted(setting))

// Each setting's odd catches, and the cells of those that are showing.
pub live odd_by_setting = @counted.map(runs => odd_catches(runs, @layout.tray_count()))
pub live odd_cells = Set.of(@odd_by_setting[@selected].map(odd => odd.cell))

// Whether a setting's runs disagree with it, at the chosen width.
pub fn disagreement(setting: Int, driving: Driving) -> Disagreement? {
  driven = Route { ..@route, driving }
  together = (try @outcomes[setting]).variation(driven)
  disagreement_of(@counted[setting].filter_map(known => known), together, driven, @target)
}

pub fn rename_job(name: Str) { change_job(job => job.name = name.trim()) }

pub fn set_target(target: Target) { change_job(job => job.plan.target = target) }

pub fn set_stripe_limit(limit: StripeLimit) { change_job(job => job.plan.stripe_limit = limit) }

pub fn set_driving(driving: Driving) { change_job(job => job.plan.driving = driving) }

pub fn set_width(width: Int) { change_job(job => job.plan.width = @layout.distance(width)) }

pub fn set_cell(cell: Cell, typed: Str) {
  change_sheet(sheet => sheet.set_cell(@selected, cell, typed))
}

// Returns false if the runs don't fit.
pub fn paste_runs(cursor: Cell, runs: [List<Text>]) -> Bool {
  {
    is_hidden = runs.any(values => hides_a_catch(values, @layout.wheels, cursor.tray))
    change_sheet(sheet => paste(edit sheet, @selected, cursor, runs))
    if is_hidden {
      toasts.show(
        "A pasted catch is under a wheel, so it isn't counted. Check the wheels, and the trays beside them.",
        kind: :warning,
        duration: 10s,
      )
    }
  } catch misfit {
    report_misfit(misfit)
    return false
  }

  true
}

pub fn report_misfit(misfit: Misfit) {
  toasts.show(misfit_text(misfit), kind: :error, duration: 10s)
}

pub fn toggle_wheel(tray: Int) { change_sheet(sheet => sheet.toggle_wheel(tray)) }

pub fn set_spacing(spacing: Spacing) { change_sheet(sheet => sheet.set_spacing(spacing)) }

pub fn resize(tray_count: TrayCount) {
  is_shifted = tray_count % 2 != @layout.tray_count() % 2
  var lost = 0
  if not change_sheet(sheet => lost = sheet.resize(tray_count)) { return }
  if is_shifted and @sheet.entry_count() > 0 {
    toasts.show(
      "To keep the row centred, every catch has moved by half a spacing, which can change the scores. Add or remove trays in pairs to leave the catches in place.",
      kind: :warning,
      duration: 15s,
    )
  }

  if lost > 0 {
    toasts.show(
      "{lost.with_noun("entry", "entries")} went with the end trays. Undo will restore the row.",
      kind: :warning,
    )
  }
}

pub fn add_run() { change_sheet(sheet => sheet.add_run(@selected)) }

pub fn remove_run(run: Int) { change_sheet(sheet => sheet.remove_run(@selected, run)) }

pub fn toggle_set_aside(run: Int) {
  change_sheet(sheet => sheet.toggle_set_aside(@selected, run))
}

pub fn turn_round(run: Int) {
  var is_turned = false
  change_sheet(sheet => is_turned = sheet.turn_round(@selected, run))
  if is_turned { return }
  toasts.show(
    "Run {run + 1} can't be turned round, because the wheels aren't the same on both sides. There's no telling where the gap belongs, so type the run again from the other end.",
    kind: :error,
    duration: 15s,
  )
}

pub fn select(position: Int) { @picked = position }

pub fn add_setting() {
  change_sheet(sheet => sheet.add_setting())
  @picked = @sheet.settings.size - 1
}

pub fn rename_setting(name: Str) { change_sheet(sheet => sheet.rename_setting(@selected, name)) }

pub fn remove_setting() {
  change_sheet(sheet => sheet.remove_setting(@selected))
  @picked = @selected
}

pub fn undo() { retrace(() => saved.undo_change()) }

pub fn redo() { retrace(() => saved.redo_change()) }

// A step back or forward goes to the setting that it changes, so that it never happens unseen.
fn retrace(take_step: fn()) {
  before = copy @sheet
  take_step()
  if @sheet.changed_setting(before) is some(position) { @picked = position }
}
