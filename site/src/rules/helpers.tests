// What the tests of the rules share: some blocks, a driver and some plans.
import ./clock
import ./driver { Driver, Errand }
import ./meters { Meters }
import ./plan { Charge, Plan }
import ./streets { Block, Junction, Lane, Space }
import ./study { Study }
import ./town { CarId, Town }

// Blocks are numbered row by row, from the northwest corner.
pub const city_hall: Block = 8
pub const theater: Block = 12
pub const library: Block = 22
pub const market: Block = 25
pub const southwest_corner: Block = 28
pub const southeast_corner: Block = 34

// The page opens at 11:30.
pub fn at_opening() -> Study { Study(1, start: 23 * clock.ticks_per_hour / 2) }

// An hour and a half at the middle of block 17's north curb, with $3 to spend and a walk of 100 m.
pub const shopping = Errand {
  door: streets.space_at(17, :east, 3),
  minutes: 90,
  budget: 300,
  tolerance: 1000,
  patience: 30,
}

// This driver comes from the west, along the street that the shop's door is on.
pub fn visitor(errand: Errand?, number: Int = 0) -> Driver {
  Driver {
    number,
    entrance: Lane { from: Junction { column: -1, row: 2 }, heading: :east },
    exit: Lane { from: Junction { column: 5, row: 0 }, heading: :north },
    errand,
  }
}

// Lets in a shopper whose door is by this space, and drives them up to it, ready to park.
pub fn come_up_to(edit town: Town, space: Space) -> CarId {
  driver = Driver {
    ..visitor(Errand { ..shopping, door: space }),
    entrance: streets.lane_of(space),
  }

  id = town.admit(driver)
  while town.drive(id, streets.space_length, Meters()) != space {}
  id
}

// The same charge is on every block, and there are no gardens.
pub fn everywhere(charge: Charge) -> Plan {
  Plan { ..plan.left_alone, charges: List.filled(streets.block_count, charge) }
}

pub fn garden_plan() -> Plan {
  Plan { ..plan.left_alone, gardens: List.filled(streets.space_count, true) }
}
