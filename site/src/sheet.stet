// The dealer's sheet: one row of trays, and the runs that were made past it at each machine
// setting.
import json { Json }
import ./estimate { Tray }
import ./layout { Layout, Spacing, TrayCount, is_recentred, moved_to, recentred }
import ./pattern { Pattern }
import ./run { Reading, entries_of, read_run }

part proofs/sheet

pub const max_runs = 12

// Each setting has a letter and a colour of its own.
pub const max_settings = 6

// A run is kept as it was typed, so that a slip stays in its cell to be put right. `set_aside`
// has the positions of the runs that the dealer doesn't want counted.
pub data Setting { name: Text, runs: List<List<Text>>, set_aside: Set<Int> = Set() }
pub Setting is Json

pub type Sheet { pub readonly layout: Layout, pub readonly settings: List<Setting> }
  claim 1 <= @settings.size <= max_settings
  claim every setting in @settings { fits(setting, @layout.wheels.size) }

pub Sheet is Json

// Whether a setting has runs, each has exactly one cell for each tray, and only those are set
// aside.
fn fits(setting: Setting, tray_count: Int) -> Bool {
  1 <= setting.runs.size <= max_runs
    and setting.runs.all(cells => cells.size == tray_count)
    and setting.set_aside.all(run => 0 <= run < setting.runs.size)
}

pub fn Sheet.of(layout: Layout, settings: List<Setting>) -> Sheet? {
  if not 1 <= settings.size <= max_settings { return none }
  if not settings.all(setting => fits(setting, layout.wheels.size)) { return none }
  Sheet { layout, settings }
}

pub fn letter(setting: Int) -> Text { "{Char(u8('A' + setting))}" }

pub fn Sheet.title(self, setting: Int) -> Text {
  name = @settings[setting].name
  if name.is_empty() { "Setting {letter(setting)}" } else { name }
}

// There's a reading for each of this setting's runs, with the sheet's wheels left out.
pub fn Sheet.readings(self, setting: Int) -> List<Reading> {
  claim result.size == @settings[setting].runs.size
  claim every run, cells in @settings[setting].runs {
    result[run] == read_run(entries_of(cells, @layout.wheels))
  }

  @settings[setting].runs.map(cells => read_run(entries_of(cells, @layout.wheels)))
}

// A run is counted when it's complete and isn't set aside.
pub spec fn Sheet.is_counted(self, setting: Int, run: Int) -> Bool {
  @readings(setting)[run] is :complete(_) and not @settings[setting].set_aside.has(run)
}

// The trays of each of a setting's runs, which are none unless it's counted.
pub fn Sheet.counted(self, setting: Int) -> List<List<Tray>?> {
  claim result.size == @settings[setting].runs.size
  claim every run, known in result {
    match known {
      some(trays) => @is_counted(setting, run) and @readings(setting)[run] == :complete(trays)
      none => not @is_counted(setting, run)
    }
  }

  readings = @readings(setting)
  set_aside = @settings[setting].set_aside
  List.filled_by(readings.size, run => if set_aside.has(run) {
    none
  } else {
    readings[run].trays()
  })
}

// The trays of each of a setting's counted runs, in order.
pub spec fn Sheet.counted_runs(self, setting: Int) -> [List<Tray>] {
  @counted(setting).filter_map(known => known)
}

// It's none unless the setting has a counted run.
pub fn Sheet.pattern(self, setting: Int) -> Pattern? {
  claim (result is none)
    == every run in 0..@settings[setting].runs.size { not @is_counted(setting, run) }
  claim if result is some(pattern) {
    pattern.is_of(@counted_runs(setting)) and pattern.totals.size == @layout.wheels.size
  }

  // A wheel's tray is never shown as if it had been weighed.
  claim if result is some(pattern) {
    every tray, is_wheel in @layout.wheels {
      if is_wheel { pattern.has_estimate[tray] }
    }
  }

  // Every score, width, stripe and average comes from the pattern, so none rests on a run in which
  // most trays were estimated.
  claim if result is not none {
    every run in @counted_runs(setting) { 2 * run.count(tray => tray.is_estimated) <= run.size }
  }

  spec runs = @counted_runs(setting)
  prove every run in runs { run.sum(tray => tray.weight) > 0 }
  prove runs.sum(run => run.sum(tray => tray.weight)) >= runs.size
  prove every known in @counted(setting) { known is none or runs.size > 0 }
  Pattern.of(@counted(setting).filter_map(known => known), @layout.tray_count())
}

// A cell of one setting's grid.
pub data Cell { run: Size, tray: Size }

// The number of trays, and of each setting's runs. If these change, a cell may no longer be where
// it was.
pub data Shape { tray_count: Int, run_counts: List<Int> }

pub fn Sheet.shape(self) -> Shape {
  Shape {
    tray_count: @layout.tray_count(),
    run_counts: @settings.map(setting => Int(setting.runs.size)),
  }
}

// Whether this sheet is the earlier one, but for the runs of one setting and which are set aside.
spec fn Sheet.differs_only_in(self, earlier: Sheet, setting: Int) -> Bool {
  @layout == earlier.layout
    and @settings.size == earlier.settings.size
    and every at, own in @settings {
      own.name == earlier.settings[at].name and (at == setting or own == earlier.settings[at])
    }
}

// The same, with no run set aside or brought back.
pub spec fn Sheet.differs_only_in_runs(self, earlier: Sheet, setting: Int) -> Bool {
  @differs_only_in(earlier, setting)
    and @settings[setting].set_aside == earlier.settings[setting].set_aside
}

pub fn Sheet.set_cell(edit self, setting: Int, cell: Cell, typed: Str) {
  spec runs = old @settings[setting].runs
  claim @differs_only_in_runs(old self, setting)
  claim @settings[setting].runs
    == runs.with_item_at(cell.run, runs[cell.run].with_item_at(cell.tray, typed.trim()))

  @settings[setting].runs[cell.run][cell.tray] = typed.trim()
}

// What was typed for the tray is kept, so a slip of the mouse loses nothing.
pub fn Sheet.toggle_wheel(edit self, tray: Int) {
  spec wheels = old @layout.wheels
  claim @layout.wheels == wheels.with_item_at(tray, not wheels[tray])
  claim @settings == old @settings and @layout.spacing == old @layout.spacing

  @layout.wheels[tray] = not @layout.wheels[tray]
}

pub fn Sheet.set_spacing(edit self, spacing: Spacing) {
  claim @layout.spacing == spacing
  claim @settings == old @settings and @layout.wheels == old @layout.wheels

  @layout.spacing = spacing
}

// Adds or removes trays at the ends of the row, and returns how many typed entries went with them.
pub fn Sheet.resize(edit self, tray_count: TrayCount) -> Int {
  spec was = old self
  claim @layout.wheels.size == tray_count and @layout.spacing == was.layout.spacing
  claim @settings.size == was.settings.size
  claim every at, setting in @settings {
    setting.name == was.settings[at].name
      and setting.runs.size == was.settings[at].runs.size
      and setting.set_aside == was.settings[at].set_aside
  }

  // The wheels and every run move together, so a wheel keeps the same catches beside it. A new tray
  // is blank, and has no wheel.
  claim is_recentred(@layout.wheels, was.layout.wheels, false)
  claim every at, setting in @settings {
    every run, cells in setting.runs { is_recentred(cells, was.settings[at].runs[run], "") }
  }

  // The dealer is told of every entry that's lost.
  claim result
    == was.settings.sum(setting => setting.runs.sum(cells => entries_cut(cells, tray_count)))

  before = @entry_count()
  layout = Layout { spacing: @layout.spacing, wheels: recentred(@layout.wheels, tray_count, false) }
  settings = @settings.map(setting => Setting {
    ..setting,
    runs: setting.runs.map(cells => recentred(cells, tray_count, Text(""))),
  })

  proof settings_lose_their_ends(was.settings, settings, tray_count)
  self = Sheet { layout, settings }
  before - @entry_count()
}

// How many of a run's typed entries are beyond the ends of a row of this size.
spec fn entries_cut(cells: [Text], size: Size) -> Int {
  if size >= cells.size { return 0 }
  first = moved_to(0, size, cells.size)
  entries_in(cells[..first]) + entries_in(cells[first + size..])
}

spec fn entries_in(cells: [Text]) -> Int { cells.count(cell => not cell.is_empty()) }

pub fn Sheet.entry_count(self) -> Int {
  claim result == @settings.sum(setting => setting.runs.sum(cells => entries_in(cells)))

  @settings.sum(setting => setting.runs.sum(cells => cells.count(cell => not cell.is_empty())))
}

// A new cell is blank, so that it can't be taken for a tray that caught nothing.
fn Sheet.blank_run(self) -> List<Text> {
  claim result.size == @layout.wheels.size and every cell in result { cell == "" }

  List.filled(@layout.wheels.size, "")
}

fn Sheet.blank_setting(self) -> Setting { Setting { name: "", runs: [@blank_run()] } }

// The same row of trays, with nothing typed.
pub fn Sheet.emptied(self) -> Sheet { Sheet { layout: @layout, settings: [@blank_setting()] } }

pub fn Sheet.add_run(edit self, setting: Int) {
  spec runs = old @settings[setting].runs
  claim @differs_only_in_runs(old self, setting)
  claim @settings[setting].runs == if runs.size < max_runs { runs + [@blank_run()] } else { runs }
  claim not @settings[setting].set_aside.has(runs.size)

  blank = @blank_run()
  if @settings[setting].runs.size < max_runs { @settings[setting].runs.push(blank) }
}

// A setting always has a row to type in, so its only run is emptied instead.
pub fn Sheet.remove_run(edit self, setting: Int, run: Int) {
  spec was = old @settings[setting].runs
  claim @differs_only_in(old self, setting)
  claim @settings[setting].runs == if was.size == 1 { [@blank_run()] } else { was.without(run) }

  // The runs below it move up, and each takes its mark along.
  claim every at in 0..@settings[setting].runs.size {
    @settings[setting].set_aside.has(at)
      == (old @settings[setting].set_aside).has(if at < run { at } else { at + 1 })
  }

  blank = @blank_run()
  edit own = @settings[setting]
  if own.runs.size == 1 { own.runs[run] = blank } else { _ = own.runs.remove(run) }
  var set_aside = Set<Int>()
  for at in 0..own.runs.size {
    if own.set_aside.has(if at < run { at } else { at + 1 }) { set_aside.add(at) }
  }

  own.set_aside = set_aside
}

// Sets a run aside, or brings it back. Nothing else changes, so nothing is lost.
pub fn Sheet.toggle_set_aside(edit self, setting: Int, run: Int) {
  require 0 <= run < @settings[setting].runs.size
  spec was = old @settings[setting]
  claim @differs_only_in(old self, setting) and @settings[setting].runs == was.runs
  claim every at: Int {
    (@settings[setting].set_aside.has(at) == was.set_aside.has(at)) == (at != run)
  }

  edit set_aside = @settings[setting].set_aside
  if set_aside.has(run) { _ = set_aside.swap_remove(run) } else { set_aside.add(run) }
}

// Swaps a run end for end, for one that was typed from right to left. It's refused unless the
// wheels are the same on both sides, since there's no telling where the run's gaps belong.
pub fn Sheet.turn_round(edit self, setting: Int, run: Int) -> Bool {
  require 0 <= run < @settings[setting].runs.size
  spec was = old @settings[setting].runs
  claim result == every tray, is_wheel in @layout.wheels {
    every other, is_other_wheel in @layout.wheels {
      if @layout.offset(other) == -@layout.offset(tray) { is_other_wheel == is_wheel }
    }
  }

  claim result or identical(self, old self)
  claim @differs_only_in_runs(old self, setting) and @settings[setting].runs.size == was.size
  claim every at, cells in @settings[setting].runs { at == run or cells == was[at] }

  // Each entry goes, as it was typed, to the tray that's as far from the centre on the other side.
  claim if result {
    every from, typed in was[run] {
      every to, cell in @settings[setting].runs[run] {
        if @layout.offset(to) == -@layout.offset(from) { cell == typed }
      }
    }
  }

  // Just the same weights are read as before. So what's under a wheel never comes out to be read,
  // as zero or as anything else, and no weighed catch stops counting.
  spec before = entries_of(was[run], old @layout.wheels)
  claim {
    after = entries_of(@settings[setting].runs[run], @layout.wheels)
    after == before or after == before.reversed()
  }

  if @layout.wheels != @layout.wheels.reversed() { return false }
  @settings[setting].runs[run].reverse()
  true
}

// A turn that was a mistake loses nothing, whatever the run holds and wherever the wheels are.
pub proof fn turning_twice_changes_nothing(sheet: Sheet, setting: Size, run: Size) {
  require setting < sheet.settings.size and run < sheet.settings[setting].runs.size
  claim sheet.turned(setting, run).turned(setting, run) == sheet
}

spec fn Sheet.turned(self, setting: Size, run: Size) -> Sheet {
  var sheet = self
  _ = sheet.turn_round(setting, run)
  sheet
}

pub fn Sheet.add_setting(edit self) {
  spec was = old @settings
  claim @layout == old @layout
  claim @settings == if was.size < max_settings { was + [@blank_setting()] } else { was }

  blank = @blank_setting()
  if @settings.size < max_settings { @settings.push(blank) }
}

pub fn Sheet.rename_setting(edit self, setting: Int, name: Str) {
  spec was = old @settings
  claim @layout == old @layout and @settings.size == was.size
  claim every at, own in @settings {
    own.runs == was[at].runs
      and own.set_aside == was[at].set_aside
      and own.name == if at == setting { name.trim() } else { was[at].name }
  }

  @settings[setting].name = name.trim()
}

pub fn Sheet.remove_setting(edit self, setting: Int) {
  spec was = old @settings
  claim @layout == old @layout
  claim @settings == if was.size > 1 { was.without(setting) } else { was }

  if @settings.size > 1 { _ = @settings.remove(setting) }
}

// The first setting that isn't as it was. It's none if the row of trays changed, since that's in
// all.
pub fn Sheet.changed_setting(self, before: Sheet) -> Int? {
  if @layout != before.layout { return none }
  same = @settings.common_prefix(before.settings).size
  if same < @settings.size { same } else { none }
}
