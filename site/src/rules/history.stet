// Readings of one downtown over the last few hours.
import ./clock
import ./tally { Census, Outcomes }

pub const ticks_per_reading = 2 * clock.ticks_per_minute
pub const readings_per_hour = clock.ticks_per_hour / ticks_per_reading
pub const hours_kept = 6

// The share that's circling is averaged over this many readings, since a single one is noisy.
const readings_averaged = 10

pub data Reading { census: Census, outcomes: Outcomes }

pub type History { readings: List<Reading> = [] }

pub fn History.new() -> History { History {} }

pub fn History.add(edit self, reading: Reading) {
  if @readings.size > hours_kept * readings_per_hour { _ = @readings.remove(0) }
  @readings.push(reading)
}

// Returns the percentage of moving cars that were circling at each reading, oldest first.
pub fn History.circling(self) -> List<F64> {
  List.filled_by(@readings.size, last => {
    recent = @readings[max(last + 1 - readings_averaged, 0)..last + 1]
    circling = recent.sum(reading => reading.census.circling)
    100.0 * F64(circling) / F64(max(recent.sum(reading => reading.census.driving()), 1))
  })
}

pub fn History.past_hour(self) -> Outcomes {
  latest = @readings.last() else return Outcomes {}
  latest.outcomes.since(@readings[max(@readings.size - 1 - readings_per_hour, 0)].outcomes)
}
