import ../rules/helpers { shopping, visitor }
import ../rules/meters
import ../rules/town { Purpose, Town }

// Drives one car 60 meters, at 1.5 meters a tick.
fn trails_of(purpose: Purpose) -> Trails {
  var town = Town(), trails = Trails()
  id = town.admit(visitor(shopping))
  town.set_purpose(id, purpose)
  for now in 0..=40 {
    _ = town.drive(id, 15, meters.Meters())
    trails.record(town.cars, now)
  }

  trails
}

test "only circling cars and through traffic leave a thread, and it has no gaps" (
  purpose: Purpose,
) {
  stitches = trails_of(purpose).stitches
  expect stitches.size == (if purpose is :circling | :through { 13 } else { 0 })
  expect stitches.all(stitch => stitch.is_orange == (purpose is :circling))
  for k in 1..stitches.size { expect stitches[k].from == stitches[k - 1].to }
}

test "a thread is dropped once it has faded" {
  var trails = trails_of(:circling)
  trails.record([], 690)
  expect trails.stitches.size == 13
  trails.record([], 780)
  expect trails.stitches.is_empty()
}
