// The five figures of how searches ended, for both the past hour and the table of plans.
import ./rules/tally { Outcomes }
import ./words

pub table Measure | label: Str {
  found_space     | "Found a space"
  gave_up         | "Gave up looking"
  priced_out      | "Priced out"
  walk            | "Average walk"
  takings         | "Meters took"
}

// Takings are to the nearest dollar.
pub fn Measure.figure(self, outcomes: Outcomes) -> Text {
  match self {
    :found_space => outcomes.found_space.with_commas()
    :gave_up => outcomes.gave_up.with_commas()
    :priced_out => outcomes.priced_out.with_commas()
    :walk => outcomes.average_walk().map(words.distance) else "–"
    :takings => words.dollars((outcomes.takings + 50) / 100 * 100)
  }
}
