// How the page words its figures and its notices.
import ./agreement { Disagreement }
import ./estimate { Tray }
import ./evenness { Tenths }
import ./layout { Layout }
import ./odd { OddCatch }
import ./overlap { Route }
import ./paste { Misfit }
import ./pattern { Pattern }
import ./run { Flaw }
import ./sheet { max_runs }
import ./spans { Span }
import ./stripes { Stripe }

// It has no needless zeros, as in "18" or "0.125".
fn thousandths_text(thousandths: Int) -> Text {
  var text = "{thousandths / 1000}.{(thousandths % 1000).zero_pad(3)}"
  while text.ends_with("0") { text.truncate(text.size - 1) }
  text.strip_suffix(".") else text
}

// A number of half spacings in metres.
pub fn halves_text(halves: Int, layout: Layout) -> Text {
  thousandths_text(halves.abs() * layout.spacing.units * 5)
}

pub fn width_text(width: Int, layout: Layout) -> Text { halves_text(2 * width, layout) }

// Where a tray or a spot is, such as "4 m left".
pub fn tray_place(tray: Int, layout: Layout) -> Text { place_text(layout.offset(tray), layout) }

fn place_text(offset: Int, layout: Layout) -> Text {
  if offset == 0 { return "centre" }
  side = if offset < 0 { "left" } else { "right" }
  "{halves_text(offset, layout)} m {side}"
}

// One place is as fine as most scales, but a trace gets more, so that it never shows as zero.
pub fn grams(weight: F64) -> Text {
  if weight < 0.1 { fine_grams(weight) } else { weight.to_fixed(1) }
}

pub fn fine_grams(weight: F64) -> Text {
  if weight == 0.0 { "0" } else if weight < 0.01 { "<0.01" } else { weight.to_fixed(2) }
}

// Every figure that rests on an estimate gets its ≈ here.
fn marked(figure: Str, is_estimated: Bool) -> Text {
  if is_estimated { "≈{figure}" } else { figure }
}

// There's no estimate until the run is complete.
pub fn estimate_text(tray: Tray?) -> Text {
  marked(tray.map(known => grams(F64(known.weight) / 100.0)) else "?", is_estimated: true)
}

pub fn average_text(pattern: Pattern, tray: Int) -> Text {
  marked(grams(pattern.average(pattern.totals[tray])), pattern.has_estimate[tray])
}

pub fn fine_average_text(pattern: Pattern, tray: Int) -> Text {
  marked(fine_grams(pattern.average(pattern.totals[tray])), pattern.has_estimate[tray])
}

// All that one run's trays hold.
pub fn total_text(run: Pattern) -> Text {
  marked("{grams(run.average(run.totals.sum()))} g", run.has_estimate.has(true))
}

pub fn balance_text(left_percent: Int) -> Text { "{left_percent} : {100 - left_percent}" }

pub fn disagreement_text(found: Disagreement) -> Text {
  meet = if found.meeting == 1 { "meets the target on its" } else { "meet the target on their" }
  "{found.meeting} of {found.counted} runs {meet} own."
}

pub const odd_mark = "◆"

pub fn odd_count_text(count: Int) -> Text { count.with_noun("odd catch", "odd catches") }

// The weights are exact, since a hundredth of a gram can make a catch odd.
pub fn odd_catch_text(odd: OddCatch, layout: Layout) -> Text {
  place = tray_place(odd.cell.tray, layout)
  (weight, median) = (thousandths_text(10 * odd.weight), thousandths_text(5 * odd.twice_median))
  "Run {odd.cell.run + 1} at {place}: {weight} g, against a median of {median} g."
}

const zero_or_x = "Type 0 for an empty tray, or x for a spilled one."

pub fn flaw_text(flaw: Flaw) -> Text {
  match flaw {
    :unreadable(count) => "{count.with_noun("entry isn't", "entries aren't")} a weight from 0 to 9999.99 g, with at most two decimals. {zero_or_x}"
    :blank(count) => "{count.with_noun("tray is", "trays are")} still blank. {zero_or_x}"
    :too_few_weighed(weighed, trays) =>
      "{weighed} of {trays} trays weighed. It takes at least half."
    :nothing_caught => "no tray caught anything."
  }
}

expect [0.0, 0.001, 0.01, 0.26, 12.0].map(grams) == ["0", "<0.01", "0.01", "0.3", "12.0"]

pub fn percent(tenths: Tenths) -> Text { "{tenths / 10}.{tenths % 10}%" }

pub fn signed_percent(whole: Int) -> Text {
  if whole > 0 { "+{whole}%" } else if whole < 0 { "−{-whole}%" } else { "0%" }
}

// Widths in metres, such as "2–11, 14 and 17–21 m".
pub fn spans_text(spans: [Span], layout: Layout) -> Text {
  var parts = spans.map(span => {
    first = width_text(span.first, layout)
    if span.size() == 1 { first } else { "{first}–{width_text(span.last, layout)}" }
  })

  last = parts.pop() else return "None"
  if parts.is_empty() { "{last} m" } else { "{parts.join(", ")} and {last} m" }
}

pub fn stripe_place(stripe: Stripe, route: Route, layout: Layout) -> Text {
  if stripe.centre == 0 { return "behind the tractor" }
  if stripe.centre.abs() != route.width { return "centred {place_text(stripe.centre, layout)}" }
  if route.driving is :circling { return "where the passes join" }
  if stripe.centre < 0 { "where left meets left" } else { "where right meets right" }
}

pub fn misfit_text(misfit: Misfit) -> Text {
  match misfit {
    :too_wide(values, room) => "Nothing was pasted. A row has {values} values, and there's room for {room} from this tray on."
    :too_many_runs => "Nothing was pasted. A setting can have up to {max_runs} runs."
    :side_by_side =>
      "Nothing was pasted. These look like runs side by side. Paste one column at a time."
  }
}

pub const hidden_catch_notice = "A pasted catch is under a wheel, so it isn't counted. "
  + "Check the wheels, and the trays beside them."

pub const shifted_notice =
  "To keep the row centred, every catch has moved by half a spacing, which can change the "
    + "scores. Add or remove trays in pairs to leave the catches in place."

pub fn lost_entries_text(lost: Int) -> Text {
  "{lost.with_noun("entry", "entries")} went with the end trays. Undo will restore the row."
}

pub fn refused_turn_text(run: Int) -> Text {
  "Run {run + 1} can't be turned round, because the wheels aren't the same on both sides. "
    + "There's no telling where the gap belongs, so type the run again from the other end."
}
