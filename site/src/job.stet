// One machine's test, with what the dealer wants to know from it.
import json { Json }
import ./layout { Metres }
import ./overlap { Driving, Route }
import ./sheet { Sheet }

pub type Percent = Decimal(1)
pub type Target = Percent where 1 <= it <= 50, "The target can be from 1 to 50%."
pub type StripeLimit = Int where 1 <= it <= 50, "The limit can be from 1 to 50%."

// The width is in metres, as tramlines are, so it stays put if the trays' spacing is corrected.
pub data Plan {
  driving: Driving = :back_and_forth,
  width: Metres = 18,
  target: Target = 15,
  stripe_limit: StripeLimit = 15,
}

pub data Job { name: Text, sheet: Sheet, plan: Plan }
pub Job is Json

pub fn Job.title(self) -> Str {
  if @name.is_empty() { "Unnamed test" } else { @name }
}

pub fn Job.route(self) -> Route {
  Route { driving: @plan.driving, width: @sheet.layout.width_near(@plan.width) }
}
