// Compares what the page shows with a slow, plain model, on generated sheets. The model is written
// from the rules in README.md, and shares no sums with the page.
import test_tabs { BrowserTab, css }
import ./helpers { averages, open_saved, own_figures, saved_job }
import ./job { Job, Plan }
import ./layout { Layout }
import ./overlap { Driving }
import ./sheet { Setting, Sheet }

with test_tabs

type Place = Int where 0 <= it < 7
type Mishap = spilled(Place) | upset(spills: [Bool; 7]) | forgotten(Place) | mistyped(Place)

// The catches are in tenths of a gram. A shorter row uses just the first of them.
data ModelRun { catches: [u8; 7], mishap: Mishap?, is_set_aside: Bool }
type ModelRuns = List<ModelRun> where 1 <= it.size <= 6
type RowSize = Int where 3 <= it <= 7

data Trial { tray_count: RowSize, wheel: Place, other_wheel: Place?, settings: [ModelRuns; 2] }

fn Trial.is_wheel(self, tray: Int) -> Bool { tray == @wheel or @other_wheel == tray }

fn typed(run: ModelRun, tray: Int) -> Text {
  match run.mishap {
    some(:spilled(at)) if at == tray => "x"
    some(:upset(spills)) if spills[tray] => "x"
    some(:forgotten(at)) if at == tray => ""
    some(:mistyped(at)) if at == tray => "1o"
    else => "{run.catches[tray] / 10}.{run.catches[tray] % 10}"
  }
}

fn Trial.is_left_out(self, run: ModelRun, tray: Int) -> Bool {
  @is_wheel(tray) or typed(run, tray) == "x"
}

fn Trial.trays(self) -> List<Int> { List.filled_by(@tray_count, tray => Int(tray)) }

fn Trial.weighed(self, run: ModelRun) -> List<Int> {
  @trays().filter(tray => not @is_left_out(run, tray))
}

fn Trial.is_complete(self, run: ModelRun) -> Bool {
  weighed = @weighed(run)
  weighed.all(tray => typed(run, tray) is not ("" | "1o"))
    and weighed.size >= @tray_count - weighed.size
    and weighed.any(tray => run.catches[tray] > 0)
}

fn Trial.is_counted(self, run: ModelRun) -> Bool { @is_complete(run) and not run.is_set_aside }

fn Trial.counted_runs(self, setting: Int) -> List<ModelRun> {
  @settings[setting].filter(run => @is_counted(run))
}

// The trial whose first setting has this as its only run.
fn Trial.alone(self, run: ModelRun) -> Trial {
  Trial { ..self, settings: [[ModelRun { ..run, is_set_aside: false }], @settings[1]] }
}

// The tray that's as far from the centre on the other side. A place beyond the row has none.
fn Trial.opposite(self, tray: Place) -> Place {
  if tray < @tray_count { @tray_count - 1 - tray } else { tray }
}

fn Trial.is_lopsided(self) -> Bool {
  @trays().any(tray => @is_wheel(tray) and not @is_wheel(@opposite(tray)))
}

// The trial in which one run was typed from the other end, unless that turn is refused.
fn Trial.turned(self, setting: Int, at: Int) -> Trial {
  if @is_lopsided() { return self }
  run = @settings[setting][at]
  var catches = run.catches, spills = [false; 7]
  for tray in 0..7 {
    catches[@opposite(tray)] = run.catches[tray]
    spills[@opposite(tray)] = typed(run, tray) == "x"
  }

  mishap: Mishap? = match run.mishap {
    some(:spilled(_) | :upset(_)) => :upset(spills)
    some(:forgotten(tray)) => :forgotten(@opposite(tray))
    some(:mistyped(tray)) => :mistyped(@opposite(tray))
    none => none
  }

  var turned = self
  turned.settings[setting][at] = ModelRun { ..run, catches, mishap }
  turned
}

// A tray's catch or its estimate, in hundredths of a gram.
fn Trial.weight(self, run: ModelRun, tray: Int) -> Int {
  weighed = @weighed(run)
  left = weighed.last_where(other => other <= tray) else weighed[0]
  right = weighed.first_where(other => other >= tray) else left
  (from, to) = (10 * Int(run.catches[left]), 10 * Int(run.catches[right]))
  if left == right { from } else { from + ((to - from) * (tray - left)).ceil_div(right - left) }
}

fn Trial.totals(self, setting: Int) -> List<Int> {
  @trays().map(tray => @counted_runs(setting).sum(run => @weight(run, tray)))
}

// Drives twenty passes, and takes the CV of the ground under the middle two, in tenths of a
// percent.
fn Trial.cv(self, setting: Int, driving: Driving, width: Int) -> Int? {
  if @counted_runs(setting).is_empty() { return none }
  var facing = @totals(setting)
  var ground = List.filled(20 * width + @tray_count, 0)
  for pass in 0..20 {
    for tray, weight in facing { ground[pass * width + tray] += weight }
    if driving is :back_and_forth { facing.reverse() }
  }

  strip = ground[10 * width..12 * width]
  (size, sum) = (strip.size, strip.sum())
  squares = i128(strip.sum(total => (size * total - sum).pow(2)))
  var tenths = 0
  while i128(tenths * sum) * i128(tenths * sum * size) < 1_000_000 * squares { tenths += 1 }
  tenths
}

// How many counted runs meet the target on their own, if any of them disagrees with its setting.
fn Trial.disagreement(self, setting: Int, driving: Driving, width: Int) -> Int? {
  is_met = (try @cv(setting, driving, width)) <= 150
  own = @counted_runs(setting)
    .map(run => @alone(run).cv(0, driving, width) is some(cv) and cv <= 150)
  if own.has(not is_met) { own.count(meets => meets) } else { none }
}

// In hundredths of a gram, so that it's exact. The least and the most go until one or two are left.
fn Trial.median(self, setting: Int, tray: Int) -> Int? {
  var left =
    @counted_runs(setting).filter(run => not @is_left_out(run, tray)).map(run => @weight(run, tray))
  while left.size > 2 {
    _ = left.remove(try left.find(try left.min()))
    _ = left.remove(try left.find(try left.max()))
  }

  if left.is_empty() { none } else { left.sum() / left.size }
}

// Each odd catch's cell, and its line in the list.
fn Trial.odd_catches(self, setting: Int) -> List<(Text, Text)> {
  largest = @trays().filter_map(tray => @median(setting, tray)).max() else return []
  var found = List<(Text, Text)>()
  for at, run in @settings[setting] {
    if not @is_counted(run) { continue }
    for tray in @weighed(run) {
      (weight, median) = (@weight(run, tray), @median(setting, tray) else panic("it was weighed"))
      if 3 * (weight - median).abs() <= largest { continue }
      metres = 2 * tray + 1 - @tray_count
      place = if metres == 0 {
        "centre"
      } else if metres < 0 {
        "{-metres} m left"
      } else {
        "{metres} m right"
      }

      found.push(
        (
          "cell-{at}-{tray}",
          "Run {at + 1} at {place}: {F64(weight) / 100.0} g, against a median of {F64(median) / 100.0} g.",
        )
      )
    }
  }

  found
}

fn Trial.sheet(self) -> Sheet {
  layout = Layout { spacing: 2, wheels: @trays().map(tray => @is_wheel(tray)) }
  settings = @settings.map(runs => Setting {
    name: "",
    runs: runs.map(run => @trays().map(tray => typed(run, tray))),
    set_aside: Set.of(List.filled_by(runs.size, at => Int(at)).filter(at => runs[at].is_set_aside)),
  })

  Sheet.of(layout, settings) else panic("each run has a cell for each tray")
}

fn Trial.open(self, plan: Plan) -> BrowserTab {
  open_saved(Job { name: "", sheet: @sheet(), plan })
}

// The target is 15%.
fn marked(cv: Int?) -> Text {
  tenths = cv else return ""
  "{tenths / 10}.{tenths % 10}% {if tenths <= 150 { "✓" } else { "✗" }}"
}

test "each CV on the page is the model's" (trial: Trial, driving: Driving, pick: Place) {
  set_time_limit(120s)
  width = 2 + pick % (trial.tray_count - 1)
  tab = trial.open(Plan { driving })
  tab.type("Pass width", "{width}")
  expect tab.texts(css(".tab-score"))
    == [0, 1].map(setting => marked(trial.cv(setting, driving, width)))
  for setting in 0..2 {
    row = tab.texts(css(".standings tbody tr:nth-child({setting + 1}) > *"))
    for (column, way) in [(2, Driving.back_and_forth), (4, Driving.circling)] {
      own = trial.cv(setting, way, width)
      is_best = own is some(a) and trial.cv(1 - setting, way, width) is some(b) and a <= b
      caution = if trial.disagreement(setting, way, width) is none { "" } else { " Runs disagree" }
      expect row[column] == "{if is_best { "Most even " } else { "" }}{marked(own)}{caution}"
    }

    tab.click(css("[role=tab]:nth-child({setting + 1})"))
    verdict: List<Text> = match trial.cv(setting, driving, width) {
      some(tenths) => [
        "{tenths / 10}.{tenths % 10}%",
        if tenths <= 150 { "Meets the target" } else { "Misses the target" },
      ]
      none => []
    }

    expect tab.texts(css(".evenness p")) == verdict
    expect own_figures(tab).map(figures => figures[0])
      == trial.settings[setting].map(run => marked(trial.alone(run).cv(0, driving, width)))
    warnings = css(".warnings p", showing: "The runs disagree")
    match trial.disagreement(setting, driving, width) {
      some(meeting) =>
        expect tab.has_text(warnings, ": {meeting} of {trial.counted_runs(setting).size} runs")
      none => expect tab.count(warnings) == 0
    }
  }
}

test "the averages, and their marks, are the model's" (trial: Trial, is_second: Bool) {
  set_time_limit(120s)
  setting = Int(is_second)
  tab = trial.open(Plan {})
  tab.click(css("[role=tab]:nth-child({setting + 1})"))
  runs = trial.counted_runs(setting)
  expect tab.count(css(".flaws li")) == trial.settings[setting].size - runs.size
  shown = tab.texts(averages)
  if runs.is_empty() {
    expect shown == List.filled(trial.tray_count, "")
    return
  }

  estimated = trial.trays().count(tray => runs.any(run => trial.is_left_out(run, tray)))
  expect tab.has_text(css(".basis"), "From {runs.size} run")
  expect estimated == 0 or tab.has_text(css(".basis"), "with {estimated} tray")
  for tray, total in trial.totals(setting) {
    expect shown[tray].starts_with("≈") == runs.any(run => trial.is_left_out(run, tray))
    figure = shown[tray].replace("≈", "")
    grams = F64(total) / 100.0 / F64(runs.size)
    expect (figure == "0") == (total == 0)
    expect ((figure.replace("<", "").to_float() else panic("not a weight")) - grams).abs() < 0.0501
  }
}

test "the odd catches are the model's" (trial: Trial, is_second: Bool) {
  set_time_limit(120s)
  setting = Int(is_second)
  tab = trial.open(Plan {})
  tab.click(css("[role=tab]:nth-child({setting + 1})"))
  odd = trial.odd_catches(setting)
  expect tab.count(css(".run .odd")) == odd.size
  for (cell, _) in odd { expect tab.count(css(".odd #{cell}")) == 1 }
  expect tab.texts(css(".odd-list li")) == odd[..min(5, odd.size)].map(((_, line)) => line)
  expect tab.count(css(".warnings p", showing: "odd catch")) == Int(not odd.is_empty())
  for row in 0..2 {
    expect tab.has_text(css(".standings tbody tr:nth-child({row + 1})"), "odd catch")
      == not trial.odd_catches(row).is_empty()
  }
}

test "a turned run is as if typed from the other end" (
  drawn: Trial,
  is_paired: Bool,
  is_second: Bool,
  pick: Place,
) {
  set_time_limit(120s)

  // Few wheels would be opposite each other by chance.
  trial = if is_paired {
    Trial { ..drawn, other_wheel: drawn.opposite(drawn.wheel) }
  } else {
    drawn
  }

  setting = Int(is_second)
  run = pick % trial.settings[setting].size
  tab = trial.open(Plan { width: 6 })
  tab.click(css("[role=tab]:nth-child({setting + 1})"))

  // The second turn leaves the trial as it was.
  for expected in [trial.turned(setting, run), trial] {
    tab.click("Turn round run {run + 1}")
    expect tab.has_text(css("body"), "can't be turned round") == trial.is_lopsided()
    expect saved_job(tab).sheet == expected.sheet()
    expect tab.texts(css(".tab-score"))
      == [0, 1].map(each_setting => marked(expected.cv(each_setting, :back_and_forth, 3)))
    odd = expected.odd_catches(setting)
    expect tab.count(css(".run .odd")) == odd.size
    expect tab.texts(css(".odd-list li")) == odd[..min(5, odd.size)].map(((_, line)) => line)
    expect tab.count(css(".warnings p", showing: "The runs disagree"))
      == Int(expected.disagreement(setting, :back_and_forth, 3) is not none)
  }
}
