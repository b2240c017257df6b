// What a run's requests take from it, for the gauge.
import ../share/budget { Budget, Share }
import ../share/duct { Pascals }
import ./request { Request }
import ./state { State }

// This reads all of the run's requests.
pub fn of_run(db: State, run_id: Str) -> Budget {
  claim is_budget_of(db, run_id, result)

  run = db.runs.get(run_id) else panic("the caller has found this run")
  var budget = Budget {
    allowance: run.design.allowance,
    used: run.used,
    held: run.held,
    overrun: max(-run.left(), 0),
  }

  for row in db.requests.all_with_key(it => it.run, run_id) {
    invariant every share in budget.approved { is_block(db, run_id, share) }
    invariant every share: Share {
      if is_block(db, run_id, share) {
        budget.approved.has(share) or _rest.rows_left().has(share.number)
      }
    }

    invariant is_in_order(budget.approved)
    invariant every share in budget.approved {
      every later: Int {
        if _rest.rows_left().has(later) { share.number < later }
      }
    }

    (number, request) = (row.key(), row.value())
    if request.has_approval() { budget.approved.push(Share { number, cost: request.cost }) }
    budget.waiting += pressure_wanted(request)
  }

  budget
}

// A run's budget without one of its requests, which is to be shown beside the rest.
pub fn apart_from(whole: Budget, number: Int, saved: Request) -> Budget {
  Budget {
    allowance: whole.allowance,
    used: whole.used - saved.pressure_used(),
    held: whole.held - saved.pressure_held(),
    overrun: whole.overrun,
    approved: whole.approved.filter(share => share.number != number),
    waiting: whole.waiting - pressure_wanted(saved),
  }
}

fn pressure_wanted(saved: Request) -> Pascals {
  if saved.stage().wants_pressure() { saved.cost } else { 0 }
}

// The figures are the run's own. Each block is one of its approved or built changes, and each of
// those has just one.
pub spec fn is_budget_of(db: State, run_id: Str, shown: Budget) -> Bool {
  db.runs.row(run_id) is some(saved)
    and shown.allowance == saved.design.allowance
    and shown.used == saved.used
    and shown.held == saved.held
    and shown.overrun == max(saved.used + saved.held - saved.design.allowance, 0)
    and is_in_order(shown.approved)
    and every share: Share { shown.approved.has(share) == is_block(db, run_id, share) }
}

pub spec fn is_in_order(blocks: [Share]) -> Bool {
  every j in 0..blocks.size {
    every i in 0..j { blocks[i].number < blocks[j].number }
  }
}

pub spec fn is_block(db: State, run_id: Str, share: Share) -> Bool {
  db.requests.row(share.number) is some(request)
    and request.run_id == run_id
    and request.cost == share.cost
    and request.has_approval()
}
