// What the page shows of requests.
import server/backend { Now, User }
import server/members { Member }
import ../share/budget { Budget, Share }
import ../share/duct { Change, Duct, Pascals }
import ../share/proposal { Proposal }
import ../share/stage { Stage }
import ./access { Action }
import ./account { name_of }
import ./budgets
import ./raising { Offer }
import ./request { Request, Signature, Version, Withdrawal }
import ./signing
import ./state { database, State }

pub data Signed { name: Text, at: Moment }
pub data Refused { name: Text, reason: Text }
pub data ReworkOrder { name: Text, reason: Text }

// An open report. `held` is the extra that it needs.
pub data Reported {
  reporter: Text,
  change: Change,
  cost: Pascals,
  held: Pascals,
  designer: Signed?,
  rework: ReworkOrder?,
}

pub data Summary {
  key number: Int,
  version: Version,
  stage: Stage,
  run_id: Text,
  tag: Text,
  serves: Text,
  fan: Text,
  requester: Text,
  drawn: Duct,
  proposal: Proposal,
  cost: Pascals,
  has_approval: Bool,
  report: Reported?,
  shortfall: Pascals,  // the pressure that's lacking for a signature, if it's waiting for one
  others: Budget,      // the run's budget, apart from this request
  designer: Signed?,
  coordinator: Signed?,
  refused: Refused?,
  holders: List<Text>,  // the names of the people who can sign it now
  my_actions: List<Action>,
  my_raise: Offer?,
  updated_at: Moment,
}

// `as_of` is when the server read it, by which a screen can tell that it has lost its signal.
pub data Dated { as_of: Moment, request: Summary }

// A request that someone else has withdrawn, which its requester has yet to dismiss.
pub data Withdrawn {
  key number: Int,
  tag: Text,
  drawn: Duct,
  proposal: Proposal,
  withdrawer: Text,
  at: Moment,
}

// The requests that matter to one person. Those to sign have the oldest first, and their own have
// the newest first.
pub data Board {
  as_of: Moment,
  has_runs: Bool,
  is_approver: Bool,
  withdrawn: List<Withdrawn>,
  to_sign: List<Summary> = [],
  mine: List<Summary> = [],
  others: List<Summary> = [],
}

// Naming who has a request takes the accounts, which a query that takes `db` can't read. So an open
// page runs these every two seconds, and not after each save.
export query one(call: backend.Request, user: User, number: Int) -> Summary {
  everyone = database.members().list().items
  database.read(call, db => {
    var by_run = Map<Text, Budget>()
    summarize(db, everyone, user, number, edit by_run)
  })
}

export query dated(call: backend.Request, user: User, now: Now, number: Int) -> Dated {
  Dated { as_of: now, request: one(call, user, number) }
}

export query board(call: backend.Request, user: User, now: Now) -> Board {
  everyone = database.members().list().items
  database.read(call, db => board_for(db, everyone, user, now))
}

// A phone needs this to tell how old an `as_of` is.
export query server_time(_: User, now: Now) -> Moment { now }

fn board_for(db: State, everyone: [Member], user: User, as_of: Moment) -> Board {
  // Each withdrawal that he hasn't dismissed is on it.
  claim if succeeds {
    every number: Int {
      if db.undismissed.row((user.id, number)) is not none {
        any shown in result.withdrawn { shown.number == number }
      }
    }
  }

  withdrawn = db.undismissed.all()
    .under(user.id)
    .reversed()
    .map(row => show_withdrawn(db, row.key().1, row.value()))
  var found = Board {
    as_of,
    has_runs: db.runs.size() > 0,
    is_approver: access.is_approver(user),
    withdrawn,
  }

  var by_run = Map<Text, Budget>()
  for row in db.requests.all_with_key(it => it.unfinished_by, user.id).reversed() {
    found.mine.push(summarize(db, everyone, user, row.key(), edit by_run))
  }

  for row in db.requests.all_by(it => it.waiting) {
    if row.value().requester_id == user.id { continue }
    summary = summarize(db, everyone, user, row.key(), edit by_run)
    if summary.my_actions.has(:sign) {
      found.to_sign.push(summary)
    } else {
      found.others.push(summary)
    }
  }

  found
}

fn show_withdrawn(db: State, number: Int, withdrawal: Withdrawal) -> Withdrawn {
  saved = db.requests.get(number) else panic("a request is never deleted")
  Withdrawn {
    number,
    tag: db.run_of(saved).design.tag,
    drawn: saved.drawn,
    proposal: saved.proposal,
    withdrawer: name_of(db, withdrawal.withdrawer_id),
    at: withdrawal.at,
  }
}

// `by_run` has the budgets that have been worked out so far, so that a board reads each run once.
fn summarize(
  db: State,
  everyone: [Member],
  user: User,
  number: Int,
  edit by_run: Map<Text, Budget>,
) -> Summary {
  proved require are_true(db, by_run)
  claim are_true(db, by_run)

  // The page is sent the saved dimensions, and is told that they're approved just when they have
  // every signature that they need and nobody has stopped the change.
  claim if succeeds {
    db.requests.row(number) is some(row)
      and result.proposal == row.proposal
      and result.drawn == row.drawn
      and result.version == Version { number, revision: row.revision, stage: result.stage }
      and (result.stage is :approved)
        == (row.outcome is :open
          and row.designer is not none
          and (row.coordinator is not none
            or not row.proposal.change.takes_new_space(row.drawn.section)))
  }

  // The same goes for what's reported.
  claim if succeeds {
    db.requests.row(number) is some(row)
      and result.report?.change == row.report()?.change
      and result.report?.cost == row.report()?.cost
      and (result.report?.held else 0) == row.pressure_held()
      and result.has_approval == row.has_approval()
  }

  // Every request can be shown, and under its own number and its own run's tag.
  claim succeeds == (db.requests.row(number) is not none)
  claim if succeeds {
    result.number == number
      and result.run_id == db.requests.row(number)?.run_id
      and result.tag == db.runs.row(result.run_id)?.design.tag
  }

  // With this request, the gauge comes to its run's totals. So it shows a waiting one as fitting
  // just when an approval would find room.
  claim if succeeds {
    db.requests.row(number) is some(row)
      and db.runs.row(row.run_id) is some(run)
      and result.cost == row.cost
      and result.others.allowance == run.design.allowance
      and result.others.used + row.pressure_used() == run.used
      and result.others.held + row.pressure_held() == run.held
      and result.others.overrun == max(run.used + run.held - run.design.allowance, 0)
  }

  claim if succeeds and result.stage.is_waiting() {
    db.requests.row(number) is some(row)
      and db.runs.row(row.run_id) is some(run)
      and (result.shortfall == 0) == signing.fits(row, run)
  }

  claim if succeeds {
    db.requests.row(number) is some(row)
      and db.runs.row(row.run_id) is some(run)
      and raising.is_offer_for(user, row, run, result.my_raise)
  }

  // It has one block for each of the run's other approved or built changes.
  claim if succeeds {
    budgets.is_in_order(result.others.approved) and every share: Share {
      result.others.approved.has(share)
        == (budgets.is_block(db, result.run_id, share) and share.number != number)
    }
  }

  saved = access.find_request(db, user, number)
  its_run = db.run_of(saved)
  design = its_run.design
  if not by_run.has(saved.run_id) { by_run[saved.run_id] = budgets.of_run(db, saved.run_id) }
  whole = by_run.get(saved.run_id) else never
  holders = everyone.filter(member => access.can_sign(member, saved))
  Summary {
    number,
    version: saved.version(number),
    stage: saved.stage(),
    run_id: saved.run_id,
    tag: design.tag,
    serves: design.serves,
    fan: design.fan,
    requester: name_of(db, saved.requester_id),
    drawn: saved.drawn,
    proposal: saved.proposal,
    cost: saved.cost,
    has_approval: saved.has_approval(),
    report: reported(db, saved),
    shortfall: if saved.stage().is_waiting() { signing.shortfall(saved, its_run) } else { 0 },
    others: budgets.apart_from(whole, number, saved),
    designer: saved.designer.map(signature => signed(db, signature)),
    coordinator: saved.coordinator.map(signature => signed(db, signature)),
    refused: refused(db, saved),
    holders: holders.map(member => name_of(db, member.id)),
    my_actions: access.request_actions(user, saved),
    my_raise: raising.offer(user, saved, its_run),
    updated_at: db.updated_at(number),
  }
}

spec fn are_true(db: State, by_run: Map<Text, Budget>) -> Bool {
  every run_id, whole in by_run { budgets.is_budget_of(db, run_id, whole) }
}

fn signed(db: State, signature: Signature) -> Signed {
  Signed { name: name_of(db, signature.signer_id), at: signature.at }
}

fn refused(db: State, saved: Request) -> Refused? {
  :refused(refusal) = saved.outcome else return none
  Refused { name: name_of(db, refusal.refuser_id), reason: refusal.reason }
}

fn reported(db: State, saved: Request) -> Reported? {
  :reported(report) = saved.outcome else return none
  Reported {
    reporter: name_of(db, report.reporter_id),
    change: report.change,
    cost: report.cost,
    held: saved.pressure_held(),
    designer: report.designer.map(signature => signed(db, signature)),
    rework: report.rework.map(order => ReworkOrder {
      name: name_of(db, order.orderer_id),
      reason: order.reason,
    }),
  }
}
