// Adds up what a run's requests take from it.
import ../share/budget { Budget, Share }
import ./state { State }

// `apart_from` is the number of a request that's to be shown beside the rest, and not among them.
pub fn of_run(db: State, run_id: Str, apart_from: Int? = none) -> Budget {
  allowance = db.runs.get(run_id)?.design.allowance else panic("the caller has found this run")
  var budget = Budget { allowance }
  for row in db.requests.all_with_key(it => it.run, run_id) {
    (number, request) = (row.key(), row.value())
    if number == apart_from { continue }
    if request.stage().uses_allowance { budget.approved.push(Share { number, cost: request.cost }) }
    if request.stage().is_waiting() { budget.waiting += request.cost }
  }

  budget
}
