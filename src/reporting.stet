// Recording a duct that didn't go in as approved.
import calls { Seen }
import server/backend { Tx, User }
import ../share/duct { Change }
import ../share/estimate
import ../share/roles
import ./access
import ./history { Event }
import ./request { Version }
import ./requesting { check_is_a_change }
import ./state { State }

export mutation report(
  user: User,
  edit db: State,
  edit tx: Tx,
  seen: Seen<Version>,
  change: Change,
) {
  // The duct is there whether or not the fan can spare the pressure, so that's no part of this.
  claim succeeds
    == ((old db).requests.row(seen.value.number) is some(was)
      and was.revision == seen.value.revision
      and was.stage() == seen.value.stage
      and access.refusal(user.id, roles.with_rank(user.role), was, :report) is none
      and change.departs_from(was.drawn.section)
      and (change.differs_from(was.proposal.change, was.drawn.section) or not was.has_approval()))
  claim if succeeds {
    db.requests.row(seen.value.number)?.outcome is some(:reported(open)) and open.change == change
  }

  saved = access.request_to(:report, db, user, seen)
  check_is_a_change(saved.drawn, change)
  if saved.has_approval() and not change.differs_from(saved.proposal.change, saved.drawn.section) {
    fail calls.invalid("That's the duct as it was approved. Give the sizes that were really built.")
  }

  event = Event.reported(change, estimate.cost(saved.drawn, change), saved.stage().is_reported)
  db.save_request(edit tx, seen.value.number, saved.reported(user.id, change), event)
}
