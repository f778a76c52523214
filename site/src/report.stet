// The figures that the page shows. They're taken a few times a second, so that they can be read.
import ./rules/clock { Tick }
import ./rules/history { History }
import ./rules/meters { Meter, Occupancy }
import ./rules/plan { Plan }
import ./rules/streets
import ./rules/tally { Census, Outcomes }
import ./story { Story }
import ./world { World }

pub data Report {
  now: Tick,
  census: Census,
  meters: List<Meter>,
  occupancies: List<Occupancy>,
  under_lowest: Int,
  plan: Plan,
  yours: Figures,
  untouched: Figures,
  story: Story?,
}

pub fn Report.of(world: World) -> Report {
  study = world.study
  Report {
    now: study.now,
    census: Census.of(study.yours.town),
    meters: study.yours.meters.blocks,
    occupancies: List.filled_by(streets.block_count, block => study.yours.town.occupancy(block)),
    under_lowest: study.yours.meters.count_under_lowest(),
    plan: Plan.of(study.yours),
    yours: Figures.of(study.yours.history),
    untouched: Figures.of(study.untouched.history),
    story: world.followed.map(followed => Story.of(followed.car)),
  }
}

// These are the figures by which the two downtowns are compared.
pub data Figures { circling: List<F64>, past_hour: Outcomes }

fn Figures.of(history: History) -> Figures {
  Figures { circling: history.circling(), past_hour: history.past_hour() }
}
