import ./rules/helpers { everywhere, garden_plan, market }
import ./rules/plan { Plan, left_alone }
import ./rules/streets

fn figures(plan: Plan) -> Text {
  tried = Trial.of(plan)
  rows.map(row => row.figure(tried)).join(" | ")
}

test "each row has its figure, to the nearest percent, meter and dollar" {
  set_time_limit(10m)
  expect figures(left_alone)
    == "23% | 2,831 | 92 | 0 | 13 | 51 m | $0 | 0 | 96% | 96% | 97% | 95% | 94% | 100% | 90% | 99%"
  expect figures(everywhere(:automatic))
    == "12% | 2,542 | 23 | 359 | 12 | 51 m | $4,589 | 0 | 77% | 89% | 99% | 80% | 79% | 97% | 74% | 93%"
}

test "a lower target leaves less circling, and prices more out" {
  set_time_limit(10m)
  expect figures(Plan { ..everywhere(:automatic), target: 70 })
    .starts_with("10% | 2,416 | 12 | 496 |")
}

test "a lowest price of 50¢ leaves less circling, and the meters take more" {
  set_time_limit(10m)
  expect figures(Plan { ..everywhere(:automatic), lowest_price: 50 })
    == "8% | 2,559 | 10 | 355 | 12 | 55 m | $6,523 | 0 | 77% | 90% | 99% | 79% | 80% | 97% | 78% | 93%"
}

test "gardens on the Market's north curb cost a few drivers their space" {
  set_time_limit(10m)
  var planted = left_alone
  for slot in 0..7 {
    planted.gardens[streets.space_at(market, :east, slot)] = true
  }

  tried = Trial.of(planted)
  expect [Row.gardens, :measure(:found_space), :measure(:gave_up)].map(row => row.figure(tried))
    == ["7", "2,822", "102"]
}

test "a town that's all gardens has no average walk" {
  set_time_limit(10m)
  expect figures(garden_plan())
    .ends_with("% | 0 | 2,562 | 0 | 374 | – | $0 | 980 | 0% | 0% | 0% | 0% | 0% | 0% | 0% | 0%")
}

test "a name that has been given to another plan doesn't keep the old one's figures" {
  set_time_limit(10m)
  flat = Trial.of(everywhere(:painted(200)))
  compared = [Named { name: "Flat", plan: left_alone }, Named { name: "Other", plan: flat.plan }]
  expect columns(compared, [flat])
    == [Column { name: "Flat", trial: none }, Column { name: "Other", trial: flat }]
}

test "only a finished table is written, and no name in it can run as a formula" {
  set_time_limit(10m)
  finished = Column { name: "=1+1", trial: Trial.of(everywhere(:painted(800))) }
  expect to_csv([finished, Column { name: "Later", trial: none }]) is none
  expect (to_csv([finished]) else "").replace("\"", "").starts_with("\u{feff}Plan,'=1+1\r\n")
}

test "the download has each of the table's two headings in a row of its own" {
  set_time_limit(10m)
  text = to_csv([Column { name: "Left alone", trial: Trial.of(left_alone) }]) else ""
  cells = csv.rows(text, ',')
  expect cells.size == 19 and cells.all(row => row.size == 2)
  expect cells[8..].map(row => row.join("|")) == [
    "Gardens|0",
    "Found a space, by what they can pay for an hour|",
    "Under $2|96%",
    "$2 to under $5|96%",
    "$5 or more|97%",
    "Found a space, by where they were going|",
    "City Hall|95%",
    "Market|94%",
    "Library|100%",
    "Theater|90%",
    "Elsewhere|99%",
  ]
}
