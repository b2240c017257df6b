// What the page shows of requests.
import server/backend { Now, User }
import server/members { Member }
import ../share/budget { Budget }
import ../share/duct { Duct, Pascals }
import ../share/proposal { Proposal }
import ../share/stage { Stage }
import ./access { Action }
import ./account { name_of }
import ./budgets
import ./request { Request, Signature, Version }
import ./state { database, State }

pub data Signed { name: Text, at: Moment }
pub data Refused { name: Text, reason: Text }

pub data Summary {
  key number: Int,
  version: Version,
  stage: Stage,
  run_id: Text,
  tag: Text,
  serves: Text,
  requester: Text,
  drawn: Duct,
  proposal: Proposal,
  cost: Pascals,
  others: Budget,  // the run's budget, apart from this request
  designer: Signed?,
  coordinator: Signed?,
  refused: Refused?,
  holders: List<Text>,  // the names of the people who can sign it now
  my_actions: List<Action>,
  updated_at: Moment,
}

// `as_of` is when the server read it, by which a screen can tell that it has lost its signal.
pub data Dated { as_of: Moment, request: Summary }

// The requests that matter to one person. Those to sign have the oldest first, and their own have
// the newest first.
pub data Board {
  as_of: Moment,
  has_runs: Bool,
  is_approver: Bool,
  to_sign: List<Summary> = [],
  mine: List<Summary> = [],
  others: List<Summary> = [],
}

// Naming who has a request takes the accounts, which a query that takes `db` can't read. So an open
// page runs these every two seconds, and not after each save.
export query one(call: backend.Request, user: User, number: Int) -> Summary {
  everyone = database.members().list().items
  database.read(call, db => summarize(db, everyone, user, number))
}

export query dated(call: backend.Request, user: User, now: Now, number: Int) -> Dated {
  Dated { as_of: now, request: one(call, user, number) }
}

export query board(call: backend.Request, user: User, now: Now) -> Board {
  everyone = database.members().list().items
  database.read(call, db => board_for(db, everyone, user, now))
}

// A phone needs this to tell how old an `as_of` is.
export query server_time(_: User, now: Now) -> Moment { now }

fn board_for(db: State, everyone: [Member], user: User, as_of: Moment) -> Board {
  var found = Board { as_of, has_runs: db.runs.size() > 0, is_approver: access.is_approver(user) }
  for row in db.requests.all_with_key(it => it.unfinished_by, user.id).reversed() {
    found.mine.push(summarize(db, everyone, user, row.key()))
  }

  for row in db.requests.all_by(it => it.waiting) {
    if row.value().requester_id == user.id { continue }
    summary = summarize(db, everyone, user, row.key())
    if summary.my_actions.has(:decide) {
      found.to_sign.push(summary)
    } else {
      found.others.push(summary)
    }
  }

  found
}

fn summarize(db: State, everyone: [Member], user: User, number: Int) -> Summary {
  // The page is sent the saved dimensions, and is told that they're approved just when they have
  // every signature that they need and nobody has stopped the change.
  claim if succeeds {
    db.requests.row(number) is some(row)
      and result.proposal == row.proposal
      and result.drawn == row.drawn
      and result.version == Version { number, revision: row.revision, stage: result.stage }
      and (result.stage is :approved)
        == (row.outcome is :open
          and row.designer is not none
          and (row.coordinator is not none
            or not row.proposal.change.takes_new_space(row.drawn.section)))
  }

  // With this request, the gauge comes to its run's total. So it shows a waiting one as fitting
  // just when an approval would find room.
  claim if succeeds {
    db.requests.row(number) is some(row)
      and db.runs.row(row.run_id) is some(run)
      and result.cost == row.cost
      and result.others.allowance == run.design.allowance
      and result.others.used + row.pressure_used() == run.used
  }

  saved = access.find_request(db, user, number)
  design = db.run_of(saved).design
  holders = everyone.filter(member => access.can_sign(member, saved))
  Summary {
    number,
    version: saved.version(number),
    stage: saved.stage(),
    run_id: saved.run_id,
    tag: design.tag,
    serves: design.serves,
    requester: name_of(db, saved.requester_id),
    drawn: saved.drawn,
    proposal: saved.proposal,
    cost: saved.cost,
    others: budgets.of_run(db, saved.run_id, apart_from: number),
    designer: saved.designer.map(signature => signed(db, signature)),
    coordinator: saved.coordinator.map(signature => signed(db, signature)),
    refused: refused(db, saved),
    holders: holders.map(member => name_of(db, member.id)),
    my_actions: access.request_actions(user, saved),
    updated_at: db.updated_at(number),
  }
}

fn signed(db: State, signature: Signature) -> Signed {
  Signed { name: name_of(db, signature.signer_id), at: signature.at }
}

fn refused(db: State, saved: Request) -> Refused? {
  :refused(refusal) = saved.outcome else return none
  Refused { name: name_of(db, refusal.refuser_id), reason: refusal.reason }
}
