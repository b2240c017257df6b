// What the designer and the coordinator do with a request or its report.
import calls { Seen }
import server/backend { Tx, User }
import ../share/duct { Pascals }
import ../share/roles
import ./access
import ./history { Event }
import ./request { Refusal, Remark, Report, Request, Rework, Signature, Version }
import ./run { Run }
import ./state { State }

// Mutations take effect one at a time. So if two final approvals arrive together, the second is
// measured against what the first has left.
export mutation approve(user: User, edit db: State, edit tx: Tx, seen: Seen<Version>) {
  // Nobody signs for dimensions that they haven't seen, or for a change that doesn't fit. Nothing
  // else stops the approver whose turn it is.
  claim succeeds
    == ((old db).requests.row(seen.value.number) is some(was)
      and was.revision == seen.value.revision
      and was.stage() == seen.value.stage
      and access.refusal(user.id, roles.with_rank(user.role), was, :sign) is none
      and (old db).runs.row(was.run_id) is some(run)
      and fits(was, run))
  claim if succeeds {
    db.requests.row(seen.value.number) is some(row)
      and if row.outcome is :reported(open) {
        open.designer?.signer_id == user.id
      } else {
        row.designer?.signer_id == user.id or row.coordinator?.signer_id == user.id
      }
  }

  saved = access.request_to(:sign, db, user, seen)
  check_fits(saved, db.run_of(saved))
  role = roles.with_rank(user.role)
  event: Event = if saved.stage().is_reported { :signed_report(role) } else { :signed(role) }
  signed = saved.signed(Signature { signer_id: user.id, at: tx.now })
  db.save_request(edit tx, seen.value.number, signed, event)
}

// The run would be within its allowance, counting everything held once. A report that needs no
// extra always fits. This checks `shortfall` by saying it again, so keep the two apart.
pub spec fn fits(saved: Request, run: Run) -> Bool {
  if saved.outcome is :reported(open) {
    open.cost <= saved.pressure_used() or run.used + run.held <= run.design.allowance
  } else {
    run.used + run.held + saved.cost <= run.design.allowance
  }
}

// How much more allowance the next signature needs, or 0 if it fits. The banner, Approve and the
// raise all go by this.
pub fn shortfall(saved: Request, run: Run) -> Pascals {
  // The allowance would be safe if everything were refused, so this says just when a change fits.
  claim result >= 0 and (result == 0) == fits(saved, run)

  if not saved.stage().is_reported { return max(saved.cost - run.left(), 0) }

  // A report's extra is already held, so it isn't counted again.
  if saved.pressure_held() == 0 { 0 } else { max(-run.left(), 0) }
}

fn check_fits(saved: Request, run: Run) {
  if run.held < saved.pressure_held() { panic("a run holds what each of its reports needs") }
  if shortfall(saved, run) > 0 { fail calls.invalid(why_it_doesnt_fit(saved, run)) }
}

fn why_it_doesnt_fit(saved: Request, run: Run) -> Text {
  (tag, left) = (run.design.tag, run.left())
  if saved.stage().is_reported {
    return "With this report, {tag} is {-left} Pa over its allowance."
  }

  lack = if left < 0 { "is already {-left} Pa over" } else { "has only {left} Pa left" }
  "This change needs {saved.cost} Pa, but {tag} {lack}."
}

export mutation refuse(
  user: User,
  edit db: State,
  edit tx: Tx,
  seen: Seen<Version>,
  reason: Remark,
) {
  // The rules on saved rows would be just as happy if this signed it.
  claim if succeeds {
    db.requests.row(seen.value.number)?.outcome is some(:refused(_))
  }

  saved = access.request_to(:refuse, db, user, seen)
  refused = Request { ..saved, outcome: :refused(Refusal { refuser_id: user.id, reason }) }
  db.save_request(edit tx, seen.value.number, refused, :refused(reason))
}

// The duct is still there, so the report stays open and its pressure stays held.
export mutation order_rework(
  user: User,
  edit db: State,
  edit tx: Tx,
  seen: Seen<Version>,
  reason: Remark,
) {
  claim if succeeds {
    db.requests.row(seen.value.number)?.outcome is some(:reported(open))
      and open.rework?.reason == reason
  }

  saved = access.request_to(:order_rework, db, user, seen)
  report = saved.report() else panic("rework is only ordered on a report")
  ordered = Report { ..report, rework: Rework { orderer_id: user.id, reason } }
  stopped = Request { ..saved, outcome: :reported(ordered) }
  db.save_request(edit tx, seen.value.number, stopped, :ordered_rework(reason))
}
