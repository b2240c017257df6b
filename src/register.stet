// The record of every request, for the office and for the as-built drawings.
import fields
import server/backend { User }
import ../share/duct { Pascals }
import ../share/stage { Stage }
import ./account
import ./request { Request }
import ./state { State }

// `used` is what it takes from its run now, which is nothing unless it's approved or built. While
// it has an open report, `change` and `cost` are the report's, and `approved` is what it departs
// from.
pub data Line {
  number: Int,
  tag: Text,
  change: Text,
  approved: Text?,
  reason: Text,
  requester: Text,
  stage: Stage,
  cost: Pascals,
  used: Pascals,
  held: Pascals,
}

pub Line is fields.Fields

export query all(_: User, db: State) -> List<Line> {
  db.requests.all().map(row => line(db, row.key(), row.value()))
}

export query on_run(_: User, db: State, run_id: Text) -> List<Line> {
  db.requests.all_with_key(it => it.run, run_id).map(row => line(db, row.key(), row.value()))
}

fn line(db: State, number: Int, saved: Request) -> Line {
  (latest, stage, drawn) = (saved.latest(), saved.stage(), saved.drawn.section)
  departs_from_approval = stage.is_reported and saved.has_approval()
  Line {
    number,
    tag: db.run_of(saved).design.tag,
    change: latest.change.summary(drawn),
    approved: if departs_from_approval { saved.proposal.change.summary(drawn) } else { none },
    reason: saved.proposal.reason(),
    requester: account.name_of(db, saved.requester_id),
    stage,
    cost: latest.cost,
    used: saved.pressure_used(),
    held: saved.pressure_held(),
  }
}
