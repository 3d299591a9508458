// Which test and setting are showing, and all that follows from them. edits.stet changes the test.
import ./agreement { Disagreement, disagreement_of }
import ./job { Job }
import ./odd { odd_catches }
import ./overlap { Driving, Route }
import ./saved
import ./standings { outcomes_of, variations_of }

pub live sheet = saved.job.sheet
pub live layout = @sheet.layout
pub live plan = saved.job.plan
pub live route = saved.job.route()

// The target in tenths of a percent, as the scores are.
pub live target = @plan.target.units

// The position of the machine setting that's being looked at. The one that was picked may have
// gone.
var picked = 0
pub live selected = min(@picked, @sheet.settings.size - 1)
pub live setting = @sheet.settings[@selected]
pub live readings = @sheet.readings(@selected)

// Each setting's pattern and scores, and its CV as the field is driven. They're none unless it has
// a counted run.
pub live outcomes = outcomes_of(@sheet)
pub live variations = variations_of(@outcomes, @route)

pub live outcome = @outcomes[@selected]
pub live pattern = @outcome?.pattern

// What all the passes drop on each spot, in one repeat of the field.
pub live overlapped = @pattern.map(known => @route.overlap(known.totals))

// The trays of each setting's runs, which are none for a run that isn't counted.
live counted = List.filled_by(@sheet.settings.size, setting => @sheet.counted(setting))

// Each setting's odd catches, and the cells of those that are showing.
pub live odd_by_setting = @counted.map(runs => odd_catches(runs, @layout.tray_count()))
pub live odd_cells = Set.of(@odd_by_setting[@selected].map(odd => odd.cell))

// Whether a setting's runs disagree with it, at the chosen width.
pub fn disagreement(setting: Int, driving: Driving) -> Disagreement? {
  driven = Route { ..@route, driving }
  together = (try @outcomes[setting]).variation(driven)
  disagreement_of(@counted[setting].filter_map(known => known), together, driven, @target)
}

pub fn select(position: Int) { @picked = position }

pub fn open_job(id: Text) {
  if id != saved.job.id { leave_job(() => saved.switch_to(id)) }
}

pub fn add_job(job: Job) { leave_job(() => saved.add(job)) }

pub fn remove_job(doomed: Job) { leave_job(() => saved.remove(doomed)) }

// The test that's showing next starts at its first setting.
fn leave_job(open_another: fn()) {
  open_another()
  select(0)
}
