// How the page words its figures.
import ./entry { Catch }
import ./run { Flaw }

// One place is as fine as most scales, but a trace gets more, so that it never shows as zero.
pub fn grams(weight: F64) -> Text {
  if weight == 0.0 { return "0" }
  if weight < 0.005 { return "<0.01" }
  weight.to_fixed(if weight < 0.1 { 2 } else { 1 })
}

pub fn catch_text(weight: Catch) -> Text { grams(F64(weight) / 100.0) }

pub fn flaw_text(flaw: Flaw) -> Text {
  match flaw {
    :unreadable(count) => "{count.with_noun("entry isn't", "entries aren't")} a weight from 0 to 9999.99 g, with at most two decimals."
    :blank(count) => "{count.with_noun("tray is", "trays are")} still blank. Type 0 for an empty tray, or x for a spilled one."
    :nothing_caught => "no tray caught anything."
  }
}

expect [0.0, 0.001, 0.01, 0.26, 12.0].map(grams) == ["0", "<0.01", "0.01", "0.3", "12.0"]
