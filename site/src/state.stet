// The test that's open, and all that follows from it.
import ./example { example_job }
import ./job { Plan }
import ./overlap { Driving }
import ./sheet { Cell }

pub var job = example_job()

pub live sheet = @job.sheet
pub live layout = @sheet.layout
pub live plan = @job.plan
pub live route = @job.route()

// The position of the machine setting that's being looked at.
pub live selected = 0
pub live setting = @sheet.settings[@selected]
pub live readings = @sheet.readings(@selected)

// Each setting's pattern, which is none until it has a complete run.
pub live patterns = List.filled_by(@sheet.settings.size, setting => @sheet.pattern(setting))
pub live pattern = @patterns[@selected]

pub fn set_driving(driving: Driving) { @job.plan.driving = driving }

pub fn set_width(width: Int) { @job.plan.width = @layout.distance(width) }

pub fn set_cell(cell: Cell, typed: Str) { @job.sheet.set_cell(@selected, cell, typed) }

pub fn toggle_wheel(tray: Int) { @job.sheet.toggle_wheel(tray) }
