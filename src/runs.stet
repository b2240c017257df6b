// The site's runs, which the designer keeps.
import calls { Edit, Seen }
import server/backend { Tx, User }
import ../share/budget { Budget }
import ./access
import ./account
import ./budgets
import ./run { Design, Drawing, Run, RunEntry, RunEvent }
import ./samples { sample_runs }
import ./state { State }

pub data ListedRun { key id: Text, design: Design, budget: Budget }
pub data ShownEntry { name: Text, at: Moment, event: RunEvent }

pub data ShownRun {
  design: Design,
  drawing: Drawing,
  budget: Budget,
  has_requests: Bool,
  record: List<ShownEntry>,
}

// Taking the store has this run again after each save, and not every two seconds.
export query my_actions(user: User, _db: State) -> List<access.RunAction> {
  access.run_actions(user)
}

export query list(_: User, db: State) -> List<ListedRun> {
  claim succeeds and every listed in result { budgets.is_budget_of(db, listed.id, listed.budget) }
  claim succeeds and result.size == db.runs.size()

  runs = db.runs.all().map(row => {
    ListedRun { id: row.key(), design: row.value().design, budget: budgets.of_run(db, row.key()) }
  })

  runs.sorted_by(listed => listed.design.tag)
}

export query one(user: User, db: State, id: Text) -> ShownRun {
  claim if succeeds { budgets.is_budget_of(db, id, result.budget) }

  saved = access.find_run(db, user, id)
  ShownRun {
    design: saved.design,
    drawing: saved.design.drawing(),
    budget: budgets.of_run(db, id),
    has_requests: db.has_requests(id),
    record: saved.record.map((RunEntry { actor_id, at, event }) => {
      ShownEntry { name: account.name_of(db, actor_id), at, event }
    }),
  }
}

export mutation add(user: User, edit db: State, edit tx: Tx, design: Design) -> Text {
  access.permit(user, :add)
  id = tx.new_id()
  check_tag_is_free(db, id, design.tag)
  db.runs.insert(id, Run(design, user.id, tx.now))
  id
}

export mutation load_samples(user: User, edit db: State, edit tx: Tx) {
  access.permit(user, :load_samples)
  if db.runs.size() > 0 { fail calls.invalid("This site already has runs.") }
  for design in sample_runs { db.runs.insert(tx.new_id(), Run(design, user.id, tx.now)) }
}

export mutation revise(
  user: User,
  edit db: State,
  edit tx: Tx,
  id: Text,
  typed: Edit<Design>,
) -> Design {
  access.permit(user, :revise)
  saved = access.find_run(db, user, id)
  design = typed.over(saved.design)
  if design.drawing() != saved.design.drawing() and db.has_requests(id) {
    fail calls.invalid("This run has requests, so its tag, fan, size and airflow are fixed.")
  }

  // A run may keep a tag that it already shares.
  if design.tag != saved.design.tag { check_tag_is_free(db, id, design.tag) }
  saved.check_allowance(design.allowance)
  db.runs.put(id, saved.revised(design, user.id, tx.now))
  design
}

export mutation remove(user: User, edit db: State, id: Text, seen: Seen<Design>) {
  access.permit(user, :remove)
  saved = access.find_run(db, user, id)
  seen.check_unchanged(saved.design)
  if db.has_requests(id) or saved.used != 0 or saved.held != 0 {
    fail calls.invalid("This run has requests, so it stays on record.")
  }

  db.runs.remove(id)
}

// A fitter picks a run by its tag, so no two may look alike.
fn check_tag_is_free(db: State, id: Str, tag: Str) {
  for row in db.runs.all_with_key(it => it.tag, run.tag_key(tag)) {
    other = row.value().design
    if row.key() != id {
      fail calls.invalid("{other.tag} is already the tag for {other.serves}.", field: "tag")
    }
  }
}
