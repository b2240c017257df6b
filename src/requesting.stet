// What the person who wants a change does with their request.
import calls
import server/backend { Tx, User }
import ../share/duct { Duct }
import ../share/estimate
import ../share/proposal { Proposal }
import ./access
import ./request { Request }
import ./state { State }

// Returns the request's number. `seen` is the duct that the page's estimate began from.
export mutation send(
  user: User,
  edit db: State,
  edit tx: Tx,
  run_id: Text,
  seen: calls.Seen<Duct>,
  proposal: Proposal,
) -> Int {
  drawn = access.find_run(db, user, run_id).design.duct
  seen.check_unchanged(drawn, message: "The designer has just redrawn this run. Check your sizes.")
  check_is_a_change(drawn, proposal)
  number = db.requests.size() + 1
  db.requests.insert(number, Request(run_id, user.id, drawn, proposal))
  db.record(edit tx, number, :sent(proposal, estimate.cost(drawn, proposal.change)))
  number
}

fn check_is_a_change(drawn: Duct, proposal: Proposal) {
  if not proposal.change.departs_from(drawn.section) {
    fail calls.invalid("That's the duct as it's drawn. Change a size or add a bend.")
  }
}
