// Where a car has been, and what its driver saw there. It's all that a driver knows about parking.
import ./meters { Price }
import ./streets { Along, Heading, Lane, Space, pitch }

// What a driver can tell from the road. A garden has no price, whatever its block charges.
pub type Look = empty(Price) | taken(Price) | garden

// A space as it was when the driver passed it. `leg` says which lane of the route that was.
pub data Sighting { space: Space, leg: Size, look: Look }

pub fn Sighting.is_empty(self) -> Bool { @look is :empty(_) }

pub table Look.price(self) -> Price? {
  :empty(price) => price
  :taken(price) => price
  :garden       => none
}

// `route` has every lane so far, and the car is `along` the last of them. It began `start` along
// the first. `signal` is the way that the driver means to go at the next junction.
pub type Trip {
  pub readonly route: List<Lane>,
  pub readonly start: Along,
  pub readonly along: Along,
  pub readonly sightings: List<Sighting> = [],
  pub signal: Heading? = none,
} where route.size >= 1
  // A car never jumps from one street to another.
  claim every leg in 1..@route.size { @route[leg].from == @route[leg - 1].to() }
  claim @route.size > 1 or @start <= @along

  // Drivers know only the spaces that they've passed.
  claim every seen in @sightings { has_passed(@route, @start, @along, seen) }

spec fn has_passed(route: [Lane], start: Int, along: Int, seen: Sighting) -> Bool {
  place = streets.along_of(seen.space) - streets.glance
  seen.leg < route.size
    and route[seen.leg] == streets.lane_of(seen.space)
    and (seen.leg > 0 or start < place)
    and (seen.leg < route.size - 1 or place <= along)
}

pub fn Trip.new(lane: Lane, along: Along) -> Trip {
  claim result.sightings.is_empty()

  Trip { route: [lane], start: along, along }
}

pub fn Trip.leg(self) -> Size { @route.size - 1 }

pub fn Trip.lane(self) -> Lane { @route[@leg()] }

// Drives on, and into the next lane if the driver has signaled. Otherwise it stops at the junction.
// Returns the space that the car came up to, if any.
pub fn Trip.roll(edit self, distance: Size) -> Space? {
  claim @sightings == old @sightings
  claim if result is some(space) { @is_past(space) }

  var rest = distance
  if @signal is some(heading) and @along + distance > pitch {
    rest -= pitch - @along
    @route.push(@lane().turn(heading))
    (@along, @signal) = (0, none)
  }

  from = @along
  @along = min(from + rest, pitch)
  @lane().space_between(from, @along)
}

// Whether the car has come up to this space in the lane that it's in now.
pub fn Trip.is_past(self, space: Space) -> Bool {
  place = streets.along_of(space) - streets.glance
  streets.lane_of(space) == @lane() and place <= @along and (@leg() > 0 or @start < place)
}

pub fn Trip.note(edit self, space: Space, look: Look) {
  proved require @is_past(space)

  @sightings.push(Sighting { space, leg: @leg(), look })
}
