// A request's history as the page shows it, and the remarks that anyone on the site can add.
import server/backend { Tx, User }
import ../share/duct { Change, Pascals }
import ../share/proposal { Proposal }
import ./access
import ./account
import ./history { Event }
import ./request { Remark, Request }
import ./state { State }

pub data Item { key id: Text, name: Text, at: Moment, did: Text, detail: Text, has_photo: Bool }

export query list(user: User, db: State, number: Int) -> List<Item> {
  saved = access.find_request(db, user, number)
  db.history.all().under(number).map(row => {
    entry = row.value()
    (did, detail) = describe(entry.event, saved)
    Item {
      id: row.key().1,
      name: account.name_of(db, entry.actor_id),
      at: entry.at,
      did,
      detail,
      has_photo: entry.event is :photographed(_),
    }
  })
}

// A remark isn't part of what's signed, so it leaves the signatures alone.
export mutation remark(user: User, edit db: State, edit tx: Tx, number: Int, text: Remark) {
  _ = access.find_request(db, user, number)
  db.record(edit tx, number, :remarked(text))
}

fn describe(event: Event, saved: Request) -> (Text, Text) {
  match event {
    :sent(proposal, cost) => ("asked", terms(saved, proposal, cost))
    :altered(proposal, cost, false) => ("altered it", terms(saved, proposal, cost))
    :altered(proposal, cost, true) =>
      ("altered it, which cleared the signatures", terms(saved, proposal, cost))
    :signed(role) => ("approved it as {role.noun}", "")
    :refused(reason) => ("refused it", reason)
    :withdrawn => ("withdrew it", "")
    :built => ("marked it as built", "")
    :remarked(text) => ("wrote", text)
    :photographed(_) => ("added a photo", "")
    :reported(change, cost, false) => ("reported it built differently", sizes(saved, change, cost))
    :reported(change, cost, true) =>
      ("reported it again, which cleared any signature or rework order", sizes(saved, change, cost))
    :signed_report(role) => ("approved the report as {role.noun}", "")
    :ordered_rework(reason) => ("ordered rework", reason)
    :put_right(true) => ("said it's been put right, so it's built as approved", "")
    :put_right(false) => ("said it's been put back as drawn, which withdrew it", "")
    :sent_as_built(proposal, cost) => ("reported it already built", terms(saved, proposal, cost))
  }
}

fn terms(saved: Request, proposal: Proposal, cost: Pascals) -> Text {
  "{proposal.reason()}: {sizes(saved, proposal.change, cost)}"
}

fn sizes(saved: Request, change: Change, cost: Pascals) -> Text {
  "{change.summary(saved.drawn.section)} ({cost} Pa)"
}
