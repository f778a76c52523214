// What the table of plans says: its rows, its columns and the figure in each cell.
import csv
import ./measures { Measure }
import ./rules/districts { Destination }
import ./rules/shelf { Named }
import ./rules/tally
import ./rules/trial { Means, Share, Trial }

// This stands over the rows' labels.
pub const corner = "Plan"

pub type Row =
  | circling
  | measure(Measure)
  | looking
  | gardens
  | by_means(Means)
  | by_destination(Destination)

pub const rows: List<Row> = [
  Row.circling,
  :measure(:found_space),
  :measure(:gave_up),
  :measure(:priced_out),
  :looking,
  :measure(:walk),
  :measure(:takings),
  :gardens,
]
  + Means.all.map(means => Row.by_means(means))
  + Destination.all.map(destination => Row.by_destination(destination))

pub table Row.label(self) -> Str {
  :circling                    => "Circling"
  :measure(measure)            => measure.label
  :looking                     => "Still looking"
  :gardens                     => "Gardens"
  :by_means(means)             => means.label
  :by_destination(destination) => destination.label
}

pub table Row.heading_above(self) -> Str? {
  :by_means(:low)        => "Found a space, by what they can pay for an hour"
  :by_destination(:hall) => "Found a space, by where they were going"
  else                   => none
}

pub fn Row.figure(self, trial: Trial) -> Text {
  match self {
    :circling => "{tally.percent(trial.circling, trial.driving)}%"
    :measure(measure) => measure.figure(trial.outcomes)
    :looking => trial.looking.with_commas()
    :gardens => trial.plan.garden_count().with_commas()
    :by_means(means) => percent_found(trial.by_means[Int(means)])
    :by_destination(destination) => percent_found(trial.by_destination[Int(destination)])
  }
}

fn percent_found(share: Share) -> Text { "{tally.percent(share.found, share.errands)}%" }

// A column has no trial until its plan has been tried.
pub data Column { name: Text, trial: Trial? }

// A trial is found by its plan and never by a name, which may since have been given to another.
pub fn columns(compared: [Named], trials: [Trial]) -> List<Column> {
  claim result.size == compared.size and every at, named in compared {
    result[at].name == named.name and match result[at].trial {
      some(trial) => trial.plan == named.plan and trials.has(trial)
      none => not trials.any(trial => trial.plan == named.plan)
    }
  }

  compared.map(named => Column {
    name: named.name,
    trial: trials.first_where(trial => trial.plan == named.plan),
  })
}

// Returns the table as a CSV file, or none if it isn't finished. Without the byte-order mark, Excel
// would garble a name such as "café".
pub fn to_csv(shown: [Column]) -> Text? {
  claim (result is none) == shown.any(column => column.trial is none)

  trials = shown.filter_map(column => column.trial)
  if trials.size < shown.size { return none }

  var sheet = csv.Writer.for_people(',')
  sheet.write_row([Text(corner)] + shown.map(column => column.name))
  for row in rows {
    if row.heading_above() is some(heading) {
      sheet.write_row([Text(heading)] + List.filled(shown.size, Text("")))
    }

    sheet.write_row([Text(row.label())] + trials.map(trial => row.figure(trial)))
  }

  "\u{feff}{sheet.take_text()}"
}
