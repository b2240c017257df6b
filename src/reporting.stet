// Recording a duct that didn't go in as approved.
import calls { Seen }
import server/backend { Tx, User }
import ../share/duct { Change }
import ../share/estimate
import ../share/proposal { Proposal }
import ../share/roles
import ./access
import ./history { Event }
import ./request { Outcome, Request, Version }
import ./requesting { check_is_a_change, new_request }
import ./run { Drawing }
import ./state { State }

export mutation report(
  user: User,
  edit db: State,
  edit tx: Tx,
  seen: Seen<Version>,
  change: Change,
) {
  // The duct is there whether or not the fan can spare the pressure, so that's no part of this.
  claim succeeds
    == ((old db).requests.row(seen.value.number) is some(was)
      and was.revision == seen.value.revision
      and was.stage() == seen.value.stage
      and access.refusal(user.id, roles.with_rank(user.role), was, :report) is none
      and change.departs_from(was.drawn.section)
      and (change.differs_from(was.proposal.change, was.drawn.section) or not was.has_approval()))
  claim if succeeds {
    db.requests.row(seen.value.number)?.outcome is some(:reported(open)) and open.change == change
  }

  saved = access.request_to(:report, db, user, seen)
  check_is_a_change(saved.drawn, change)
  if saved.has_approval() and not change.differs_from(saved.proposal.change, saved.drawn.section) {
    fail calls.invalid("That's the duct as it was approved. Give the sizes that were really built.")
  }

  event = Event.reported(change, estimate.cost(saved.drawn, change), saved.stage().is_reported)
  db.save_request(edit tx, seen.value.number, saved.reported(user.id, change), event)
}

// Makes a request with an open report and nothing approved, and returns its number.
export mutation send_as_built(
  user: User,
  edit db: State,
  edit tx: Tx,
  run_id: Text,
  seen: Seen<Drawing>,
  proposal: Proposal,
) -> Int {
  // This isn't turned away for lack of pressure either.
  claim succeeds
    == ((old db).runs.row(run_id)?.design is some(design)
      and seen.value == Drawing { tag: design.tag, fan: design.fan, duct: design.duct }
      and proposal.change.departs_from(design.duct.section))
  claim if succeeds {
    db.requests.row(result) is some(row)
      and row.run_id == run_id
      and row.pressure_used() == 0
      and row.outcome is :reported(open)
      and open.change == proposal.change
  }

  (number, sent) = new_request(db, user, run_id, seen, proposal)
  reported = sent.reported(user.id, proposal.change)
  db.save_request(edit tx, number, reported, :sent_as_built(proposal, sent.cost))
  number
}

// If nothing was approved, the duct is back as drawn.
export mutation put_right(user: User, edit db: State, edit tx: Tx, seen: Seen<Version>) {
  claim if succeeds {
    db.requests.row(seen.value.number)?.outcome is some(:built | :withdrawn)
  }

  saved = access.request_to(:put_right, db, user, seen)
  outcome: Outcome = if saved.has_approval() { :built } else { :withdrawn }
  closed = Request { ..saved, outcome }
  db.save_request(edit tx, seen.value.number, closed, :put_right(saved.has_approval()))
}
