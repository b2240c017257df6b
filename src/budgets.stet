// What a run's requests take from it, for the gauge.
import ../share/budget { Budget, Share }
import ./state { State }

// `apart_from` is the number of a request that's to be shown beside the rest, and not among them.
pub fn of_run(db: State, run_id: Str, apart_from: Int? = none) -> Budget {
  // The gauge's figures are the run's own.
  spec apart = if apart_from is some(number) { db.requests.row(number) } else { none }
  claim db.runs.row(run_id) is some(saved)
    and result.allowance == saved.design.allowance
    and result.used + (apart?.pressure_used() else 0) == saved.used

  // Each block is one of its approved or built changes, and each of those has just one.
  claim every share in result.approved {
    is_block(db, run_id, share) and share.number != apart_from
  }

  claim every share: Share {
    if is_block(db, run_id, share) and share.number != apart_from { result.approved.has(share) }
  }

  claim every i in 1..result.approved.size {
    result.approved[i - 1].number < result.approved[i].number
  }

  run = db.runs.get(run_id) else panic("the caller has found this run")
  var budget = Budget { allowance: run.design.allowance, used: run.used }
  if apart_from is some(number) {
    budget.used -= db.requests.get(number)?.pressure_used() else 0
  }

  for row in db.requests.all_with_key(it => it.run, run_id) {
    invariant every share: Share {
      if is_block(db, run_id, share) and share.number != apart_from {
        budget.approved.has(share) or _rest.rows_left().has(share.number)
      }
    }

    invariant every share in budget.approved {
      every later: Int {
        if _rest.rows_left().has(later) { share.number < later }
      }
    }

    (number, request) = (row.key(), row.value())
    if number == apart_from { continue }
    if request.stage().uses_allowance { budget.approved.push(Share { number, cost: request.cost }) }
    if request.stage().is_waiting() { budget.waiting += request.cost }
  }

  budget
}

spec fn is_block(db: State, run_id: Str, share: Share) -> Bool {
  db.requests.row(share.number) is some(request)
    and request.run_id == run_id
    and request.cost == share.cost
    and (request.stage() is :approved or request.outcome is :built)
}
