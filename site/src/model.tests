// Compares what the page shows with a slow, plain model, on generated sheets. The model is written
// from the rules in README.md, and shares no sums with the page.
import json
import test_tabs { BrowserTab, css, open_blank_tab }
import ./job { Job, Plan }
import ./layout { Layout }
import ./library { Library }
import ./overlap { Driving }
import ./sheet { Setting, Sheet }

with test_tabs

type Place = Int where 0 <= it < 7
type Mishap = spilled(Place) | upset(spills: [Bool; 7]) | forgotten(Place) | mistyped(Place)

// The catches are in tenths of a gram. A shorter row uses just the first of them.
data ModelRun { catches: [u8; 7], mishap: Mishap? }
type ModelRuns = List<ModelRun> where 1 <= it.size <= 3
type RowSize = Int where 3 <= it <= 7

data Trial { tray_count: RowSize, wheel: Place, other_wheel: Place?, settings: [ModelRuns; 2] }

fn Trial.is_wheel(self, tray: Int) -> Bool { tray == @wheel or @other_wheel == tray }

fn typed(run: ModelRun, tray: Int) -> Text {
  match run.mishap {
    some(:spilled(at)) if at == tray => "x"
    some(:upset(spills)) if spills[tray] => "x"
    some(:forgotten(at)) if at == tray => ""
    some(:mistyped(at)) if at == tray => "1o"
    else => "{run.catches[tray] / 10}.{run.catches[tray] % 10}"
  }
}

fn Trial.is_left_out(self, run: ModelRun, tray: Int) -> Bool {
  @is_wheel(tray) or typed(run, tray) == "x"
}

fn Trial.trays(self) -> List<Int> { List.filled_by(@tray_count, tray => Int(tray)) }

fn Trial.weighed(self, run: ModelRun) -> List<Int> {
  @trays().filter(tray => not @is_left_out(run, tray))
}

fn Trial.counted_runs(self, setting: Int) -> List<ModelRun> {
  @settings[setting].filter(run => {
    weighed = @weighed(run)
    weighed.all(tray => typed(run, tray) is not ("" | "1o"))
      and weighed.size >= @tray_count - weighed.size
      and weighed.any(tray => run.catches[tray] > 0)
  })
}

// A tray's catch or its estimate, in hundredths of a gram.
fn Trial.weight(self, run: ModelRun, tray: Int) -> Int {
  weighed = @weighed(run)
  left = weighed.last_where(other => other <= tray) else weighed[0]
  right = weighed.first_where(other => other >= tray) else left
  (from, to) = (10 * Int(run.catches[left]), 10 * Int(run.catches[right]))
  if left == right { from } else { from + ((to - from) * (tray - left)).ceil_div(right - left) }
}

fn Trial.totals(self, setting: Int) -> List<Int> {
  @trays().map(tray => @counted_runs(setting).sum(run => @weight(run, tray)))
}

// Drives twenty passes, and takes the CV of the ground under the middle two, in tenths of a
// percent.
fn Trial.cv(self, setting: Int, driving: Driving, width: Int) -> Int? {
  if @counted_runs(setting).is_empty() { return none }
  var facing = @totals(setting)
  var ground = List.filled(20 * width + @tray_count, 0)
  for pass in 0..20 {
    for tray, weight in facing { ground[pass * width + tray] += weight }
    if driving is :back_and_forth { facing.reverse() }
  }

  strip = ground[10 * width..12 * width]
  (size, sum) = (strip.size, strip.sum())
  squares = i128(strip.sum(total => (size * total - sum).pow(2)))
  var tenths = 0
  while i128(tenths * sum) * i128(tenths * sum * size) < 1_000_000 * squares { tenths += 1 }
  tenths
}

fn Trial.open(self, plan: Plan) -> BrowserTab {
  layout = Layout { spacing: 2, wheels: @trays().map(tray => @is_wheel(tray)) }
  settings = @settings.map(runs => Setting {
    name: "",
    runs: runs.map(run => @trays().map(tray => typed(run, tray))),
  })

  sheet = Sheet.of(layout, settings) else panic("each run has a cell for each tray")
  tab = open_blank_tab()
  tab.store(:local, "tray-tests", json.encode(Library.of(Job { name: "", sheet, plan })))
  tab.visit("/")
  tab
}

// The target is 15%.
fn marked(cv: Int?) -> Text {
  tenths = cv else return ""
  "{tenths / 10}.{tenths % 10}% {if tenths <= 150 { "✓" } else { "✗" }}"
}

test "each CV on the page is the model's" (trial: Trial, driving: Driving, pick: Place) {
  set_time_limit(120s)
  width = 2 + pick % (trial.tray_count - 1)
  tab = trial.open(Plan { driving })
  tab.type("Pass width", "{width}")
  expect tab.texts(css(".tab-score"))
    == [0, 1].map(setting => marked(trial.cv(setting, driving, width)))
  for setting in 0..2 {
    row = tab.texts(css(".standings tbody tr:nth-child({setting + 1}) > *"))
    for (column, way) in [(2, Driving.back_and_forth), (4, Driving.circling)] {
      own = trial.cv(setting, way, width)
      is_best = own is some(a) and trial.cv(1 - setting, way, width) is some(b) and a <= b
      expect row[column] == "{if is_best { "Most even " } else { "" }}{marked(own)}"
    }

    tab.click(css("[role=tab]:nth-child({setting + 1})"))
    verdict: List<Text> = match trial.cv(setting, driving, width) {
      some(tenths) => [
        "{tenths / 10}.{tenths % 10}%",
        if tenths <= 150 { "Meets the target" } else { "Misses the target" },
      ]
      none => []
    }

    expect tab.texts(css(".evenness p")) == verdict
  }
}

test "the averages, and their marks, are the model's" (trial: Trial, is_second: Bool) {
  set_time_limit(120s)
  setting = Int(is_second)
  tab = trial.open(Plan {})
  tab.click(css("[role=tab]:nth-child({setting + 1})"))
  runs = trial.counted_runs(setting)
  expect tab.count(css(".flaws li")) == trial.settings[setting].size - runs.size
  averages = tab.texts(css(".averages td"))
  if runs.is_empty() {
    expect averages == List.filled(trial.tray_count, "")
    return
  }

  estimated = trial.trays().count(tray => runs.any(run => trial.is_left_out(run, tray)))
  expect tab.has_text(css(".basis"), "From {runs.size} run")
  expect estimated == 0 or tab.has_text(css(".basis"), "with {estimated} tray")
  for tray, total in trial.totals(setting) {
    expect averages[tray].starts_with("≈") == runs.any(run => trial.is_left_out(run, tray))
    figure = averages[tray].replace("≈", "")
    grams = F64(total) / 100.0 / F64(runs.size)
    expect (figure == "0") == (total == 0)
    expect ((figure.replace("<", "").to_float() else panic("not a weight")) - grams).abs() < 0.0501
  }
}
