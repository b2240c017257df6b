// What state.tests breaks the rules with: rows to start from, and edits to try on them.
import server/saved_state
import ../share/roles { Role }
import ./fixtures { bends, by, main_duct, office_run }
import ./history { Entry, Event }
import ./request { Outcome, Refusal, Report, Request, Rework, Withdrawal }
import ./run { Allowance, Design, Run, RunEntry }
import ./state { State }

// ## Rows

// Finn's two bends use 9 Pa, and need both signatures.
pub fn waiting() -> Request { Request("run", "finn", main_duct, bends(2)) }

pub fn fully_signed() -> Request { waiting().signed(by("dana")).signed(by("cole")) }

// Finn built three bends, which use 13.5 Pa, in place of his two.
pub fn reported() -> Request { fully_signed().reported("finn", bends(3).change) }

pub fn already_built() -> Request { waiting().reported("finn", bends(2).change) }

pub fn ended(request: Request, outcome: Outcome) -> Request { Request { ..request, outcome } }

pub fn with_rework(saved: Request, orderer_id: Str) -> Request {
  report = saved.report() else panic("it has a report")
  ended(saved, :reported(Report { ..report, rework: Rework { orderer_id, reason: "No." } }))
}

pub fn added_by(actor_id: Str, design: Design, at: Moment = Moment.epoch()) -> Run {
  Run { design, record: [RunEntry { actor_id, at, event: :added(design.allowance) }] }
}

// The run after its allowance has been changed.
pub fn given(
  saved: Run,
  allowance: Allowance,
  designer_id: Str = "dana",
  at: Moment = Moment.epoch(),
) -> Run {
  saved.revised(Design { ..office_run, allowance }, designer_id, at)
}

pub fn run_with(only: Request) -> Run {
  Run { design: office_run, used: only.pressure_used(), held: only.pressure_held() }
}

pub fn entry_by(actor_id: Str, event: Event) -> Entry {
  Entry { actor_id, at: Moment.epoch(), event }
}

pub fn withdrawal_by(withdrawer_id: Str, at: Moment = Moment.epoch()) -> Withdrawal {
  Withdrawal { withdrawer_id, at }
}

// One run, whose id is "run", with this as request 1.
pub fn sample_state(request: Request) -> State {
  var sample = State {}
  sample.runs.insert("run", run_with(request))
  sample.requests.insert(1, request)
  sample.history.insert((1, "0"), entry_by("finn", :sent(request.proposal, request.cost)))
  sample
}

pub fn withdrawn_by_ada() -> State {
  var sample = sample_state(ended(waiting(), :withdrawn))
  sample.undismissed.insert(("finn", 1), withdrawal_by("ada"))
  sample
}

// ## Edits
// Each `broken_` function returns the name of the rule that its edit breaks, or "" if it's allowed.

pub fn broken_in(before: State, user_id: Str, role: Role, make_edit: fn(edit State)) -> Text {
  var after = copy before, tx = saved_state.fake_tx(user_id, Moment.epoch(), role.rank)
  make_edit(edit after)
  saved_state.run_rules(before, after, edit tx)
  if tx.broken_rule is some(rule) { "{rule.text()}" } else { "" }
}

// Makes any edit to the sample that has `from` as its request.
pub fn broken_by(
  user_id: Str,
  role: Role,
  from: Request = waiting(),
  make_edit: fn(edit State),
) -> Text {
  broken_in(sample_state(from), user_id, role, make_edit)
}

pub fn broken_by_first_run(user_id: Str, role: Role, first: Run) -> Text {
  broken_in(State {}, user_id, role, db => db.runs.put("run", first))
}

pub fn broken_by_revising(from: Run, to: Run) -> Text {
  var before = State {}
  before.runs.insert("run", from)
  broken_in(before, "dana", :designer, db => db.runs.put("run", to))
}

// Replaces the request, and does its bookkeeping properly.
pub fn broken_by_step(user_id: Str, role: Role, from: Request, to: Request) -> Text {
  broken_by_telling(user_id, role, from, to, event_for(from, to))
}

// The same, but `event` is what goes in the history.
pub fn broken_by_telling(
  user_id: Str,
  role: Role,
  from: Request,
  to: Request,
  event: Event,
) -> Text {
  broken_by(user_id, role, from, db => {
    db.requests.put(1, to)
    db.runs.put("run", run_with(to))
    db.history.insert((1, "1"), entry_by(user_id, event))
    if to.outcome is :withdrawn and user_id != "finn" {
      db.undismissed.put(("finn", 1), withdrawal_by(user_id))
    }
  })
}

fn event_for(from: Request, to: Request) -> Event {
  if from.outcome is :reported(open) and to.revision == from.revision {
    if to.report()?.rework is some(order) { return :ordered_rework(order.reason) }
    return :signed_report(if open.designer is none { :designer } else { :coordinator })
  }

  match to.outcome {
    :refused(refusal) => :refused(refusal.reason)
    :withdrawn => :withdrawn
    :built => :built
    :reported(report) => :reported(report.change, report.cost, from.stage().is_reported)
    :open if to.proposal != from.proposal =>
      :altered(to.proposal, to.cost, from.designer is not none)
    :open => :signed(if to.coordinator is none { :designer } else { :coordinator })
  }
}

pub fn broken_by_refusal(user_id: Str, role: Role, from: Request) -> Text {
  refused = ended(from, :refused(Refusal { refuser_id: user_id, reason: "No." }))
  broken_by_step(user_id, role, from, refused)
}

// An admin withdraws the request, and `kept` is saved for `kept_for` to dismiss.
pub fn broken_by_withdrawing(user_id: Str, kept_for: Str, kept: Withdrawal?) -> Text {
  broken_by(user_id, :admin, db => {
    db.requests.put(1, ended(waiting(), :withdrawn))
    db.history.insert((1, "1"), entry_by(user_id, :withdrawn))
    if kept is some(withdrawal) { db.undismissed.put((kept_for, 1), withdrawal) }
  })
}
