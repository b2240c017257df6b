// What the person who wants a change does with their request.
import calls { Seen }
import server/backend { Tx, User }
import ../share/duct { Change, Duct }
import ../share/proposal { Proposal }
import ./access
import ./request { Request, Version }
import ./run { Drawing }
import ./state { State }

// Returns the request's number. `seen` is the run as it was when the fitter picked it.
export mutation send(
  user: User,
  edit db: State,
  edit tx: Tx,
  run_id: Text,
  seen: Seen<Drawing>,
  proposal: Proposal,
) -> Int {
  // What goes to the designer is what the fitter asked for, on the run that he picked.
  claim if succeeds {
    db.requests.row(result) is some(row) and row.run_id == run_id and row.proposal == proposal
  }

  claim if succeeds {
    db.runs.row(run_id)?.design is some(design)
      and design.tag == seen.value.tag
      and design.fan == seen.value.fan
  }

  (number, sent) = new_request(db, user, run_id, seen, proposal)
  db.save_request(edit tx, number, sent, :sent(proposal, sent.cost))
  number
}

// Returns the request that's to be saved, and its number.
pub fn new_request(
  db: State,
  user: User,
  run_id: Str,
  seen: Seen<Drawing>,
  proposal: Proposal,
) -> (Int, Request) {
  drawing = access.find_run(db, user, run_id).design.drawing()
  seen.check_unchanged(
    drawing,
    message: "That didn't go through, because this has changed since you opened it. The designer has just redrawn this run. It's now {drawing.tag}, from {drawing.fan}. Check that it's yours, and check your sizes.",
  )

  drawn = drawing.duct
  check_is_a_change(drawn, proposal.change)
  number = db.requests.size() + 1
  if db.requests.has(number) { panic("requests are numbered in order") }
  (number, Request(run_id, user.id, drawn, proposal))
}

// This sends the request back to the designer. If it was approved, its pressure goes back to the
// run.
export mutation alter(
  user: User,
  edit db: State,
  edit tx: Tx,
  seen: Seen<Version>,
  proposal: Proposal,
) {
  claim if succeeds { db.requests.row(seen.value.number)?.proposal == proposal }

  saved = access.request_to(:alter, db, user, seen)
  if not proposal.differs_from(saved.proposal, saved.drawn.section) {
    fail calls.invalid("You haven't altered anything yet.")
  }

  check_is_a_change(saved.drawn, proposal.change)
  altered = saved.altered(proposal)
  was_signed = saved.designer is not none
  db.save_request(edit tx, seen.value.number, altered, :altered(proposal, altered.cost, was_signed))
}

export mutation withdraw(user: User, edit db: State, edit tx: Tx, seen: Seen<Version>) {
  claim if succeeds {
    db.requests.row(seen.value.number)?.outcome is some(:withdrawn)
  }

  withdrawn = Request { ..access.request_to(:withdraw, db, user, seen), outcome: :withdrawn }
  db.save_request(edit tx, seen.value.number, withdrawn, :withdrawn)
}

// Takes a withdrawal off its requester's first screen. He may already have, on another device.
export mutation dismiss(user: User, edit db: State, number: Int) {
  claim succeeds == ((old db).requests.row(number)?.requester_id == user.id)
  claim if succeeds { db.undismissed.row((user.id, number)) is none }
  claim db.undismissed.differs_only_at((old db).undismissed, (user.id, number))

  access.permit_dismissal(db, user, number)
  db.undismissed.remove((user.id, number))
}

// Once a change is in the ductwork, only a signed report can change its pressure.
export mutation mark_built(user: User, edit db: State, edit tx: Tx, seen: Seen<Version>) {
  claim if succeeds { db.requests.row(seen.value.number)?.outcome is some(:built) }

  built = Request { ..access.request_to(:mark_built, db, user, seen), outcome: :built }
  db.save_request(edit tx, seen.value.number, built, :built)
}

pub fn check_is_a_change(drawn: Duct, change: Change) {
  if not change.departs_from(drawn.section) {
    fail calls.invalid("That's the duct as it's drawn. Change a size or add a bend.")
  }
}
