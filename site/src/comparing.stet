// Works out the table of plans while it's open. A day takes seconds, so each plan is tried in a
// worker, which has a copy of that plan and can reach nothing else.
import browser
import worker
import ./plans
import ./results
import ./rules/plan { Plan }
import ./rules/trial { Trial }

pub var is_open = false
pub var has_failed = false

// A plan's figures never change, so they're kept for as long as it has a column.
var trials = List<Trial>()

pub live columns = results.columns(plans.compared, @trials)
pub live untried_count = @columns.count(column => column.trial is none)

pub fn show(is_shown: Bool) { @is_open = is_shown }

pub fn download() {
  if results.to_csv(@columns) is some(text) { Files.download(File([text], "plans.csv")) }
}

task try_plans {
  run while @is_open
  restart on plans.compared

  wanted = Set.of(plans.compared.map(named => named.plan)).keys()
  @trials.retain(known => wanted.has(known.plan))
  @has_failed = false
  untried = wanted.filter(plan => not @trials.any(known => known.plan == plan))
  _ = await all_of(untried, plan => await try_plan(plan))
}

fn try_plan(plan: Plan) {
  match await worker.run(() => Trial.of(plan)) {
    some(tried) => @trials.push(tried)
    none => @has_failed = true
  }
}
