// In each of these readings, one more driver has found a space and two more have been priced out.
fn history_of(count: Int) -> History {
  var history = History()
  for k in 0..count {
    history.add(Reading {
      census: Census {
        circling: if k < 195 { 10 } else { 30 },
        through: 10,
        visiting: 20,
        parked: 99,
      },
      outcomes: Outcomes { found_space: k, priced_out: 2 * k, walked: 400 * k, takings: 50 * k },
    })
  }

  history
}

test "the past hour is the last thirty readings, or as many as there are" {
  expect history_of(200).past_hour()
    == Outcomes { found_space: 30, priced_out: 60, walked: 12_000, takings: 1500 }
  expect history_of(200).past_hour().average_walk() == 400
  expect history_of(4).past_hour().found_space == 3
  expect history_of(0).past_hour() == Outcomes {}
  expect history_of(0).past_hour().average_walk() is none
}

test "six hours are kept, and the share that's circling is averaged over twenty minutes" {
  shares = history_of(200).circling()
  expect (shares.size, shares.first(), shares.last()) == (181, 25.0, 40.0)
}
