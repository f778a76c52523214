import ./driver { Driver, Errand }
import ./streets { Junction, Lane }

// An hour and a half at the middle of block 17's north curb, with $3 to spend and a walk of 100 m.
pub const shopping = Errand {
  door: streets.space_at(17, :east, 3),
  minutes: 90,
  budget: 300,
  tolerance: 1000,
  patience: 30,
}

// This driver comes from the west, along the street that the shop's door is on.
pub fn visitor(errand: Errand?, number: Int = 0) -> Driver {
  Driver {
    number,
    entrance: Lane { from: Junction { column: -1, row: 2 }, heading: :east },
    exit: Lane { from: Junction { column: 5, row: 0 }, heading: :north },
    errand,
  }
}
