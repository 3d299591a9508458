// The ways to change the open test. A run is always one of the setting that's showing.
import widgets/toasts
import ./job { StripeLimit, Target }
import ./layout { Spacing, TrayCount }
import ./overlap { Driving }
import ./paste { Misfit, hides_a_catch, paste }
import ./saved { change_job, change_sheet }
import ./sheet { Cell }
import ./state
import ./words {
  hidden_catch_notice, lost_entries_text, misfit_text, refused_turn_text, shifted_notice,
}

pub fn rename_job(name: Str) { change_job(job => job.name = name.trim()) }

pub fn set_target(target: Target) { change_job(job => job.plan.target = target) }

pub fn set_stripe_limit(limit: StripeLimit) { change_job(job => job.plan.stripe_limit = limit) }

pub fn set_driving(driving: Driving) { change_job(job => job.plan.driving = driving) }

pub fn set_width(width: Int) {
  change_job(job => job.plan.width = state.layout.distance(width))
}

pub fn set_cell(cell: Cell, typed: Str) {
  change_sheet(sheet => sheet.set_cell(state.selected, cell, typed))
}

// Returns false if the runs don't fit.
pub fn paste_runs(cursor: Cell, runs: [List<Text>]) -> Bool {
  {
    is_hidden = runs.any(values => hides_a_catch(values, state.layout.wheels, cursor.tray))
    change_sheet(sheet => paste(edit sheet, state.selected, cursor, runs))
    if is_hidden {
      toasts.show(hidden_catch_notice, kind: :warning, duration: 10s)
    }
  } catch misfit {
    report_misfit(misfit)
    return false
  }

  true
}

pub fn report_misfit(misfit: Misfit) {
  toasts.show(misfit_text(misfit), kind: :error, duration: 10s)
}

pub fn toggle_wheel(tray: Int) { change_sheet(sheet => sheet.toggle_wheel(tray)) }

pub fn set_spacing(spacing: Spacing) { change_sheet(sheet => sheet.set_spacing(spacing)) }

pub fn resize(tray_count: TrayCount) {
  is_shifted = tray_count % 2 != state.layout.tray_count() % 2
  var lost = 0
  if not change_sheet(sheet => lost = sheet.resize(tray_count)) { return }
  if is_shifted and state.sheet.entry_count() > 0 {
    toasts.show(shifted_notice, kind: :warning, duration: 15s)
  }

  if lost > 0 { toasts.show(lost_entries_text(lost), kind: :warning) }
}

pub fn add_run() { change_sheet(sheet => sheet.add_run(state.selected)) }

pub fn remove_run(run: Int) { change_sheet(sheet => sheet.remove_run(state.selected, run)) }

pub fn toggle_set_aside(run: Int) {
  change_sheet(sheet => sheet.toggle_set_aside(state.selected, run))
}

pub fn turn_round(run: Int) {
  var is_turned = false
  change_sheet(sheet => is_turned = sheet.turn_round(state.selected, run))
  if is_turned { return }
  toasts.show(refused_turn_text(run), kind: :error, duration: 15s)
}

pub fn add_setting() {
  change_sheet(sheet => sheet.add_setting())
  state.select(state.sheet.settings.size - 1)
}

pub fn rename_setting(name: Str) {
  change_sheet(sheet => sheet.rename_setting(state.selected, name))
}

pub fn remove_setting() {
  change_sheet(sheet => sheet.remove_setting(state.selected))

  // If that was the last tab, the one before it is now the one that's picked.
  state.select(state.selected)
}

pub fn undo() { retrace(() => saved.undo_change()) }

pub fn redo() { retrace(() => saved.redo_change()) }

// A step back or forward goes to the setting that it changes, so that it never happens unseen.
fn retrace(take_step: fn()) {
  before = copy state.sheet
  take_step()
  if state.sheet.changed_setting(before) is some(position) { state.select(position) }
}
