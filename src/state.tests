// These tests break each rule in `State.rules` on purpose. The mutations never do, so nothing else
// would notice if a rule were weakened or removed.
import ./crew { office }

fn sample_state() -> State {
  var sample = State {}
  sample.runs.insert("run", Run { design: office })
  sample
}

// Returns the name of the rule that this edit of the sample breaks, or "" if it's allowed.
fn broken_by(user_id: Str, role: Role, make_edit: fn(edit State)) -> Text {
  before = sample_state()
  var after = copy before, tx = saved_state.fake_tx(user_id, Moment.epoch(), role.rank)
  make_edit(edit after)
  saved_state.run_rules(before, after, edit tx)
  if tx.broken_rule is some(rule) { "{rule.text()}" } else { "" }
}

test "only an admin can set someone else's name" {
  expect broken_by("ann", :fitter, db => db.names.put("ann", "Ann")) == ""
  expect broken_by("bo", :admin, db => db.names.put("ann", "Ann")) == ""
  expect broken_by("bo", :designer, db => db.names.put("ann", "Ann")).contains("else's name")
}

test "only a designer changes a run, though an admin may add or remove one" {
  raised = Run { design: run.Design { ..office, allowance: 90 } }
  expect broken_by("dana", :designer, db => db.runs.put("run", raised)) == ""
  expect broken_by("ada", :admin, db => db.runs.put("another", raised)) == ""
  expect broken_by("ada", :admin, db => db.runs.put("run", raised)).contains("only a designer")
  expect broken_by("finn", :fitter, db => db.runs.put("another", raised))
    .contains("only a designer")
}
