// What the page shows of requests.
import server/backend { User }
import ../share/duct { Duct, Pascals }
import ../share/proposal { Proposal }
import ../share/stage { Stage }
import ./access
import ./account
import ./request { Request }
import ./state { State }

pub data Summary {
  key number: Int,
  revision: Int,
  stage: Stage,
  run_id: Text,
  tag: Text,
  serves: Text,
  requester: Text,
  drawn: Duct,
  proposal: Proposal,
  cost: Pascals,
  updated_at: Moment,
}

export query one(user: User, db: State, number: Int) -> Summary {
  summarize(db, number, access.find_request(db, user, number))
}

fn summarize(db: State, number: Int, saved: Request) -> Summary {
  design = db.run_of(saved).design
  latest = db.history.all().under(number).reversed().limit(1).values()
  Summary {
    number,
    revision: saved.revision,
    stage: saved.stage(),
    run_id: saved.run_id,
    tag: design.tag,
    serves: design.serves,
    requester: account.name_of(db, saved.requester_id),
    drawn: saved.drawn,
    proposal: saved.proposal,
    cost: saved.cost,
    updated_at: latest.first()?.at else panic("sending a request starts its history"),
  }
}
