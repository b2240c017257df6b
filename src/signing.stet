// What the designer and the coordinator do with a request.
import calls { Seen }
import server/backend { Tx, User }
import ../share/roles
import ./access
import ./request { Refusal, Remark, Request, Signature, Version }
import ./state { State }

// Mutations take effect one at a time. So if two final approvals arrive together, the second is
// measured against what the first has left.
export mutation approve(user: User, edit db: State, edit tx: Tx, seen: Seen<Version>) {
  // Nobody signs for dimensions that they haven't seen, or for a change that doesn't fit. Nothing
  // else stops the approver whose turn it is.
  claim succeeds
    == ((old db).requests.row(seen.value.number) is some(was)
      and was.revision == seen.value.revision
      and was.stage() == seen.value.stage
      and access.refusal(user.id, roles.with_rank(user.role), was, :decide) is none
      and (old db).runs.row(was.run_id) is some(run)
      and run.used + run.held + was.cost <= run.design.allowance)
  claim if succeeds {
    db.requests.row(seen.value.number) is some(row)
      and (row.designer?.signer_id == user.id or row.coordinator?.signer_id == user.id)
  }

  saved = access.request_to(:decide, db, user, seen)
  db.run_of(saved).check_has_room(saved.cost)
  signed = saved.signed(Signature { signer_id: user.id, at: tx.now })
  db.save_request(edit tx, seen.value.number, signed, :signed(roles.with_rank(user.role)))
}

export mutation refuse(
  user: User,
  edit db: State,
  edit tx: Tx,
  seen: Seen<Version>,
  reason: Remark,
) {
  // The rules on saved rows would be just as happy if this signed it.
  claim if succeeds {
    db.requests.row(seen.value.number)?.outcome is some(:refused(_))
  }

  saved = access.request_to(:decide, db, user, seen)
  refused = Request { ..saved, outcome: :refused(Refusal { refuser_id: user.id, reason }) }
  db.save_request(edit tx, seen.value.number, refused, :refused(reason))
}
