// What the page shows of requests.
import server/backend { User }
import server/members { Member }
import ../share/budget { Budget }
import ../share/duct { Duct, Pascals }
import ../share/proposal { Proposal }
import ../share/stage { Stage }
import ./access { Action }
import ./account { name_of }
import ./budgets
import ./request { Request, Signature, Version }
import ./state { database, State }

pub data Signed { name: Text, at: Moment }
pub data Refused { name: Text, reason: Text }

pub data Summary {
  key number: Int,
  version: Version,
  stage: Stage,
  run_id: Text,
  tag: Text,
  serves: Text,
  requester: Text,
  drawn: Duct,
  proposal: Proposal,
  cost: Pascals,
  others: Budget,  // the run's budget, apart from this request
  designer: Signed?,
  coordinator: Signed?,
  refused: Refused?,
  holders: List<Text>,  // the names of the people who can sign it now
  my_actions: List<Action>,
  updated_at: Moment,
}

// Naming who has a request takes the accounts, which a query that takes `db` can't read. So an open
// page runs this every two seconds, and not after each save.
export query one(call: backend.Request, user: User, number: Int) -> Summary {
  everyone = database.members().list().items
  database.read(call, db => summarize(db, everyone, user, number))
}

fn summarize(db: State, everyone: [Member], user: User, number: Int) -> Summary {
  saved = access.find_request(db, user, number)
  design = db.run_of(saved).design
  holders = everyone.filter(member => access.can_sign(member, saved))
  Summary {
    number,
    version: saved.version(number),
    stage: saved.stage(),
    run_id: saved.run_id,
    tag: design.tag,
    serves: design.serves,
    requester: name_of(db, saved.requester_id),
    drawn: saved.drawn,
    proposal: saved.proposal,
    cost: saved.cost,
    others: budgets.of_run(db, saved.run_id, apart_from: number),
    designer: saved.designer.map(signature => signed(db, signature)),
    coordinator: saved.coordinator.map(signature => signed(db, signature)),
    refused: refused(db, saved),
    holders: holders.map(member => name_of(db, member.id)),
    my_actions: access.request_actions(user, saved),
    updated_at: db.updated_at(number),
  }
}

fn signed(db: State, signature: Signature) -> Signed {
  Signed { name: name_of(db, signature.signer_id), at: signature.at }
}

fn refused(db: State, saved: Request) -> Refused? {
  :refused(refusal) = saved.outcome else return none
  Refused { name: name_of(db, refusal.refuser_id), reason: refusal.reason }
}
