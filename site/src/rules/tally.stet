// Counts of what's happening in a town, and of what has happened.
import ./town { Car, Town }

// How many cars are doing each thing right now. `visiting` is those on their way in or out.
pub data Census { circling: Int = 0, visiting: Int = 0, through: Int = 0, parked: Int = 0 }

pub fn Census.of(town: Town) -> Census {
  claim result.circling == town.cars.count(car => car.stage is :driving(:circling))
  claim result.through == town.cars.count(car => car.stage is :driving(:through))
  claim result.driving() == town.cars.count(Car.is_driving)
  claim result.parked == town.cars.count(Car.is_parked)

  var census = Census {}
  for car in town.cars {
    match car.stage {
      :driving(:circling) => census.circling += 1
      :driving(:through) => census.through += 1
      :driving(:arriving | :leaving | :giving_up | :priced_out) => census.visiting += 1
      :parked(_) => census.parked += 1
      :gone => {}
    }
  }

  census
}

pub fn Census.driving(self) -> Int { @circling + @visiting + @through }

pub fn Census.circling_percent(self) -> Int { percent(@circling, @driving()) }

// Rounds to the nearest whole number. None out of none is 0.
pub fn percent(part: Int, whole: Int) -> Int { (part * 100 + whole / 2) / max(whole, 1) }

// Running totals of how searches have ended. `walked` is in decimeters, and `takings` in cents.
pub data Outcomes {
  found_space: Int = 0,
  gave_up: Int = 0,
  priced_out: Int = 0,
  walked: Int = 0,
  takings: Int = 0,
}

pub fn Outcomes.since(self, earlier: Outcomes) -> Outcomes {
  Outcomes {
    found_space: @found_space - earlier.found_space,
    gave_up: @gave_up - earlier.gave_up,
    priced_out: @priced_out - earlier.priced_out,
    walked: @walked - earlier.walked,
    takings: @takings - earlier.takings,
  }
}

pub fn Outcomes.average_walk(self) -> Int? {
  if @found_space > 0 { @walked / @found_space } else { none }
}
