// The figures that the page shows. They're taken a few times a second, so that they can be read.
import ./rules/clock { Tick }
import ./rules/meters { Meter, Percent }
import ./rules/study { Study }
import ./rules/tally { Census }

pub data Report { now: Tick, census: Census, meters: List<Meter>, target: Percent }

pub fn Report.of(study: Study) -> Report {
  Report {
    now: study.now,
    census: Census.of(study.yours.town),
    meters: study.yours.meters.blocks,
    target: study.yours.meters.target,
  }
}
