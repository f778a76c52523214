// One driver's trip, in words.
import ./rules/choices { Verdict }
import ./rules/districts
import ./rules/driver { Errand }
import ./rules/streets
import ./rules/town { Car }
import ./words

const names: List<Text> = [
  "Ada", "Bashir", "Carmen", "Dmitri", "Esi", "Farah", "Gus", "Hana", "Ines", "Jamal", "Keiko",
  "Luis", "Maeve", "Noor", "Omar", "Priya", "Quinn", "Rosa", "Sanjay", "Tomas", "Uma", "Vera",
  "Wen", "Yusuf", "Zoe",
]

pub data Story { name: Text, errand: Text, status: Text, thought: Text? }

pub fn Story.of(car: Car) -> Story {
  name = names[car.driver.number % names.size]
  errand = car.driver.errand else {
    status = if car.stage is :gone { "Gone." } else { "Passing through." }
    return Story { name, errand: "Has no errand downtown.", status, thought: none }
  }

  Story {
    name,
    errand: describe(errand),
    status: status(car, errand),
    thought: thought(car, errand),
  }
}

fn describe(errand: Errand) -> Text {
  place = districts.use_of(streets.block_of(errand.door)).place
  (budget, walk) = (words.dollars(errand.budget), words.distance(errand.tolerance))
  "Came for {place}, for {words.duration(errand.minutes)}. Can pay {budget}, and will walk {walk}."
}

fn status(car: Car, errand: Errand) -> Text {
  match car.stage {
    :driving(:through | :arriving) => "On the way."
    :driving(:circling) => {
      driven = car.trip.leg().with_noun("block", "blocks")
      doing = if choices.is_going_back(errand, car.trip) {
        "Going back for a space"
      } else {
        "Circling"
      }

      "{doing}, after {driven}. Will give up at {errand.patience}."
    }
    :driving(:giving_up) => "Gave up, and is going home."
    :driving(:priced_out) => "Priced out, and going home."
    :driving(:leaving) => "Done, and going home."
    :parked(stay) => {
      walk = words.distance(errand.walk_from(stay.space))
      cost = if car.paid == 0 { "nothing" } else { words.dollars(car.paid) }
      "Parked {walk} from the door until {words.time_of_day(stay.until)}, and paid {cost}."
    }
    :gone => "Gone."
  }
}

// A searching driver has the latest empty space of the last two blocks in mind, if there was one.
fn thought(car: Car, errand: Errand) -> Text? {
  if not car.is_searching() or car.trip.sightings.is_empty() { return none }
  seen = car.trip.sightings.last_where(seen => seen.is_empty() and seen.leg + 1 >= car.trip.leg())
  Text(
    remark(if seen is some(empty) { choices.judge(errand, car.trip, empty) } else { :unavailable })
  )
}

table remark(verdict: Verdict) -> Str {
  :unavailable       => "Nothing here. Once more around the block."
  :too_far           => "There's room here, but it's too far to walk."
  :too_dear          => "There's room here, but I can't afford it."
  :hoping_for_closer => "That one would do, but I bet there's a closer one."
  :good_enough       => "I should have taken that one."
}
