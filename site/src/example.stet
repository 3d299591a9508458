// A made-up test for the first visit. The spreader arrives throwing to its right, and is put right
// in two steps.
import ./job { Job, Plan }
import ./layout { Layout }
import ./sheet { Setting, Sheet }

pub fn example_job() -> Job {
  Job {
    id: "example",
    name: "Example: twin-disc spreader, CAN",
    sheet: example_sheet(),
    plan: Plan {},
  }
}

fn example_sheet() -> Sheet {
  layout = Layout { spacing: 1, wheels: List.filled_by(31, tray => tray is 14 | 16) }
  settings: List<Setting> = [
    setting("As it arrived", [
      "0 0.1 0.2 0.7 1.1 2.4 3.7 5.6 6.8 8.3 10.7 11.3 12.5 12.5 x 12.3 "
        + "x 12.9 14.8 13.6 13.8 12.8 12.6 10.4 7.9 5.7 3.4 2.2 0.9 0.5 0.1",
      "0 0.1 0.2 0.7 1.2 2.3 3.6 6.1 7.2 9.1 9.8 11 12.1 12 x 12.6 "
        + "x 13.1 12.9 14.1 13.7 14.4 12.3 10.6 8 5.9 3.3 2.2 0.9 0.5 0.1",
      "0 0.1 0.2 0.7 1.3 2.4 3.7 5.5 7.3 8.9 10.5 10.8 11.3 11.8 x 12.7 "
        + "x 13.9 13.9 14.4 14.6 13.8 12.7 10.6 8.6 5.6 3.3 2.3 0.9 0.5 0.1",
    ]),
    setting("Linkage levelled", [
      "0 0.2 0.4 1.1 1.8 3.1 4.3 6.8 9.3 11.5 13.3 13.3 14.3 13 x 13.4 "
        + "x 14.1 13.5 12.4 12.5 11.4 9.7 7.5 4.5 3.3 1.8 1.1 0.4 0.2 0",
      "0 0.2 0.4 1.1 1.9 3.2 4.5 7.3 9.2 11.9 12.5 13 14 14.2 x 13.3 "
        + "x 13.6 12.7 13 12.7 11 9.7 7 4.8 3.3 1.8 1.1 0.4 0.2 0",
      "0 0.2 0.4 1.1 1.7 3 4.3 6.9 9.3 12 13 12.8 12.3 14.2 x 13.1 "
        + "x 12.6 13.8 12.5 14.8 11.8 9.7 7.1 4.3 3.2 1.7 1.1 0.4 0.2 0",
    ]),
    setting("Vanes out one notch", [
      "0.2 0.7 1.2 2.5 3.6 4.6 5.9 7.1 8.2 9.4 11.2 11.5 12.6 11.7 x 11.8 "
        + "x 11.3 11.6 10.7 10.1 10.1 9.3 7.8 6.6 5 3.5 2.5 1.4 0.8 0.3",
      "0.2 0.7 1.3 2.4 3.7 4.8 6.2 7.7 8.3 8.9 11 10.8 12.2 11.9 x 12.4 "
        + "x 12.1 10.7 11.6 10.6 9.6 8.6 7.8 6.5 5.2 3.4 2.4 1.3 0.8 0.3",
      "0.2 0.8 1.3 2.5 3.4 4.6 5.9 7.9 9 9.6 10.8 11.2 11.7 11.6 x 11.7 "
        + "x 11.2 11.4 12 11.1 9.9 8.7 7.6 6.4 4.8 3.6 2.5 1.4 0.8 0.3",
    ]),
  ]

  Sheet.of(layout, settings) else panic("a run of the example has the wrong number of trays")
}

fn setting(name: Str, runs: [Text]) -> Setting {
  Setting {
    name,
    runs: runs.map(run => run.words().map(cell => if cell == "x" { "" } else { Text(cell) })),
  }
}
