// What stands on each block, and when people come to it.
import ./streets { Block }

// At its busiest, a block of this kind draws `visits` drivers an hour. That's at the hour `peak`,
// and the crowd has mostly gone `spread` hours either side of it. `stay` is a typical visit, in
// minutes.
pub table Use | place: Str        | visits: F64 | peak: F64 | spread: F64 | stay: Int {
  homes       | "a friend's home" | 2.4         | 18.0      | 7.0         | 240
  offices     | "a meeting"       | 10.0        | 9.0       | 2.5         | 210
  hall        | "City Hall"       | 74.0        | 9.5       | 2.8         | 120
  shops       | "the shops"       | 8.0         | 14.5      | 4.5         | 110
  market      | "the market"      | 118.0       | 12.8      | 3.2         | 120
  library     | "the library"     | 42.0        | 16.0      | 2.2         | 140
  park        | "the park"        | 7.0         | 15.0      | 3.5         | 110
  diners      | "a meal"          | 15.0        | 19.0      | 4.2         | 130
  theater     | "the theater"     | 78.0        | 19.5      | 2.2         | 170
}

const zoning: [[Use; streets.columns]; streets.rows] = [
  [:homes, :offices, :offices, :homes, :shops, :homes, :homes],
  [:offices, :hall, :offices, :park, :diners, :theater, :homes],
  [:homes, :shops, :shops, :shops, :shops, :diners, :diners],
  [:homes, :library, :homes, :shops, :market, :shops, :homes],
  [:homes, :park, :homes, :homes, :diners, :homes, :homes],
]

pub fn use_of(block: Block) -> Use { zoning[block / streets.columns][block % streets.columns] }

// The four landmarks, and every other block.
pub table Destination | label: Str {
  hall                | "City Hall"
  market              | "Market"
  library             | "Library"
  theater             | "Theater"
  elsewhere           | "Elsewhere"
}

pub fn destination_at(block: Block) -> Destination {
  match use_of(block) {
    :hall => :hall
    :market => :market
    :library => :library
    :theater => :theater
    else => :elsewhere
  }
}

pub fn Use.visits_at(self, hour: F64) -> F64 { @visits * bell(hour, @peak, @spread) }

// Through traffic has a rush hour in the morning and another in the evening.
pub fn through_cars_at(hour: F64) -> F64 {
  25.0 + 55.0 * bell(hour, 13.5, 7.0) + 50.0 * (bell(hour, 8.0, 1.5) + bell(hour, 17.5, 1.5))
}

// This is 1.0 at the peak, and falls away on both sides, across midnight too.
fn bell(hour: F64, peak: F64, spread: F64) -> F64 {
  apart = min((hour - peak).abs(), 24.0 - (hour - peak).abs()) / spread
  (-apart * apart).exp()
}
