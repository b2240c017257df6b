// The tests behind `State.rules`. Each compares the State before a change with the State after it.
import server/saved_state { Tx }
import ../share/duct { Duct }
import ../share/estimate
import ../share/proposal { Proposal }
import ../share/roles { Role }
import ./history { Entry }
import ./request { Outcome, Refusal, Report, Request, Rework, Signature, Withdrawal }
import ./run { RunEntry, RunEvent, tag_key }
import ./samples { sample_runs }
import ./state { State }

// ## Runs

pub fn only_designers_keep_runs(before: State, after: State, tx: Tx) -> Bool {
  after.runs.all_changes(before.runs, (_, old_run, new_run) => {
    if old_run?.design == new_run?.design or tx.role == Role.designer.rank { return true }
    design = new_run?.design else return false
    tx.role == Role.admin.rank and before.runs.size() == 0 and sample_runs.has(design)
  })
}

pub fn new_tags_are_free(before: State, after: State) -> Bool {
  after.runs.all_new_values(
    before.runs,
    saved => saved.design.tag,
    tag => { after.runs.count_by(it => it.tag, tag_key(tag)) == 1 },
  )
}

pub fn drawings_stay(before: State, after: State) -> Bool {
  after.runs.all_changes(before.runs, (id, old_run, new_run) => {
    was = old_run?.design else return true
    if not after.has_requests(id) { return true }
    now = new_run?.design else return false
    now.tag == was.tag and now.fan == was.fan and now.duct == was.duct
  })
}

pub fn runs_are_on_record(before: State, after: State, tx: Tx) -> Bool {
  after.runs.all_changes(before.runs, (_, old_run, new_run) => {
    now = new_run else return true
    was = old_run else return now.record == [by_caller(:added(now.design.allowance), tx)]
    (from, to) = (was.design, now.design)
    var due = copy was.record
    if from.serves != to.serves {
      due.push(by_caller(:changed_serves(from.serves, to.serves), tx))
    }

    if from.allowance != to.allowance {
      due.push(by_caller(:changed_allowance(from.allowance, to.allowance), tx))
    }

    now.record == due
  })
}

fn by_caller(take event: RunEvent, tx: Tx) -> RunEntry {
  RunEntry { actor_id: tx.user_id, at: tx.now, event }
}

pub fn totals_add_up(before: State, after: State) -> Bool {
  after.requests.totals_match(
    before.requests,
    key: request => request.run_id,
    amount: request => request.pressure_used().units,
    totals: after.runs,
    totals_before: before.runs,
    total: run => run.used.units,
  )
}

pub fn totals_are_within_allowances(before: State, after: State) -> Bool {
  after.runs.all_new_values(before.runs, run => run.used <= run.design.allowance, fits => fits)
}

pub fn held_pressure_adds_up(before: State, after: State) -> Bool {
  after.requests.totals_match(
    before.requests,
    key: request => request.run_id,
    amount: request => request.pressure_held().units,
    totals: after.runs,
    totals_before: before.runs,
    total: run => run.held.units,
  )
}

pub fn held_pressure_stays(before: State, after: State) -> Bool {
  after.runs.all_changes(before.runs, (_, old_run, new_run) => {
    (some(was), some(now)) = (old_run, new_run) else return true
    takes_some = now.used > was.used or now.design.allowance < was.design.allowance
    now.held == 0 or not takes_some or now.used + now.held <= now.design.allowance
  })
}

// ## Requests

// A report was estimated when it was made, and keeps that figure when it's signed.
pub fn costs_are_estimates(before: State, after: State, tx: Tx) -> Bool {
  after.requests.all_changes(before.requests, (_, old_request, new_request) => {
    now = new_request else return true
    if old_request is some(was) and (is_costed_alike(was, now) or accepts_report(was, now, tx)) {
      return true
    }

    after.runs.get(now.run_id)?.design.duct == now.drawn
      and now.cost == estimate.cost(now.drawn, now.proposal.change)
  })
}

fn is_costed_alike(was: Request, now: Request) -> Bool {
  (now.run_id, now.drawn, now.proposal.change, now.cost)
    == (was.run_id, was.drawn, was.proposal.change, was.cost)
}

pub fn only_requesters_propose(before: State, after: State, tx: Tx) -> Bool {
  after.requests.all_changes(before.requests, (_, old_request, new_request) => {
    now = new_request else return false
    was = old_request else return now.requester_id == tx.user_id
    now.requester_id == was.requester_id
      and now.run_id == was.run_id
      and (now.proposal == was.proposal
        or now.requester_id == tx.user_id
        or accepts_report(was, now, tx))
  })
}

pub fn signatures_are_genuine(before: State, after: State, tx: Tx) -> Bool {
  after.requests.all_changes(before.requests, (_, was, now) => {
    if (was, now) is (some(from), some(to)) and accepts_report(from, to, tx) { return true }
    may_sign(was?.designer, now?.designer, :designer, tx)
      and may_sign(was?.coordinator, now?.coordinator, :coordinator, tx)
  })
}

fn may_sign(was: Signature?, now: Signature?, role: Role, tx: Tx) -> Bool {
  now is none
    or now == was
    or (was is none and now?.signer_id == tx.user_id and tx.role == role.rank)
}

pub fn signers_are_independent(before: State, after: State) -> Bool {
  after.requests.all_new_values(before.requests, has_independent_signers, holds => holds)
}

fn has_independent_signers(saved: Request) -> Bool {
  if saved.outcome is :reported(report) and report.designer?.signer_id is some(signer_id) {
    if signer_id == saved.requester_id or signer_id == report.reporter_id { return false }
  }

  first = saved.designer?.signer_id else return saved.coordinator is none
  second = saved.coordinator?.signer_id
  first != saved.requester_id and second != saved.requester_id and second != first
}

pub fn altering_clears_signatures(before: State, after: State, tx: Tx) -> Bool {
  after.requests.all_changes(before.requests, (_, old_request, new_request) => {
    (some(was), some(now)) = (old_request, new_request) else return true
    if accepts_report(was, now, tx) { return true }
    if is_altered(was, now) {
      now.designer is none and now.coordinator is none
    } else {
      (was.designer is none or now.designer == was.designer)
        and (was.coordinator is none or now.coordinator == was.coordinator)
    }
  })
}

// A decision names the revision that was on the screen, so no revision may ever mean two things.
pub fn altering_raises_revision(before: State, after: State, tx: Tx) -> Bool {
  after.requests.all_changes(before.requests, (_, old_request, new_request) => {
    (some(was), some(now)) = (old_request, new_request) else return true
    if (is_altered(was, now) and not accepts_report(was, now, tx)) or has_new_report(was, now) {
      now.revision > was.revision
    } else {
      now.revision == was.revision
    }
  })
}

fn is_altered(was: Request, now: Request) -> Bool {
  now.proposal != was.proposal or now.drawn != was.drawn or now.cost != was.cost
}

pub fn outcomes_are_in_order(before: State, after: State, tx: Tx) -> Bool {
  after.requests.all_changes(before.requests, (_, old_request, new_request) => {
    now = new_request else return true
    was = old_request else return now.outcome is :open | :reported(_)
    if was.outcome is :reported(_) or now.outcome is :reported(_) { return true }  // See Reports.
    now == was or (was.outcome is :open | :refused(_) and may_reach_outcome(was, now, tx))
  })
}

fn may_reach_outcome(was: Request, now: Request, tx: Tx) -> Bool {
  may_close = is_requester_or_admin(was, tx)
  match now.outcome {
    :open => was.outcome is :open or now.proposal != was.proposal
    :withdrawn => may_close
    :built => may_close and was.stage() is :approved and now == Request { ..was, outcome: :built }
    :refused(refusal) => refusal.refuser_id == tx.user_id and is_callers_turn(was, tx)
    :reported(_) => false
  }
}

fn is_requester_or_admin(saved: Request, tx: Tx) -> Bool {
  saved.requester_id == tx.user_id or tx.role == Role.admin.rank
}

fn is_callers_turn(saved: Request, tx: Tx) -> Bool {
  if saved.outcome is not :open or saved.requester_id == tx.user_id { return false }
  first = saved.designer else return tx.role == Role.designer.rank
  needs_second = saved.coordinator is none and saved.takes_new_space()
  needs_second and tx.role == Role.coordinator.rank and first.signer_id != tx.user_id
}

// ## Reports

pub fn reports_start_fresh(before: State, after: State, tx: Tx) -> Bool {
  after.requests.all_changes(before.requests, (_, old_request, new_request) => {
    now = new_request else return true
    :reported(report) = now.outcome else return true
    was = old_request else return is_fresh_report(report, now.drawn, tx) and now.designer is none
    if not has_new_report(was, now) { return true }
    is_fresh_report(report, now.drawn, tx)
      and is_requester_or_admin(was, tx)
      and (was.stage() is :approved or was.outcome is :built | :reported(_))
      and (report.change.differs_from(was.proposal.change, was.drawn.section)
        or not was.has_approval())
      and now == Request { ..was, revision: now.revision, outcome: now.outcome }
  })
}

// One that's made again may be just like the last, apart from its revision.
fn has_new_report(was: Request, now: Request) -> Bool {
  now.outcome is :reported(_) and (was.outcome is not :reported(_) or now.revision != was.revision)
}

fn is_fresh_report(report: Report, drawn: Duct, tx: Tx) -> Bool {
  change = report.change
  change.departs_from(drawn.section)
    and report == Report { reporter_id: tx.user_id, change, cost: estimate.cost(drawn, change) }
}

pub fn reports_stay_open(before: State, after: State, tx: Tx) -> Bool {
  after.requests.all_changes(before.requests, (_, old_request, new_request) => {
    (some(was), some(now)) = (old_request, new_request) else return true
    was.outcome is not :reported(_)
      or now == was
      or has_new_report(was, now)
      or signs_report_first(was, now, tx)
      or accepts_report(was, now, tx)
      or orders_rework(was, now, tx)
      or puts_right(was, now, tx)
  })
}

// The open report, if it's the caller's turn to decide it.
fn report_to_decide(saved: Request, tx: Tx) -> Report? {
  :reported(report) = saved.outcome else return none
  is_involved = saved.requester_id == tx.user_id
    or report.reporter_id == tx.user_id
    or report.designer?.signer_id == tx.user_id
  role: Role = if report.designer is none { :designer } else { :coordinator }
  if report.rework is none and tx.role == role.rank and not is_involved { report } else { none }
}

fn needs_two_more(report: Report, drawn: Duct) -> Bool {
  report.designer is none and report.change.takes_new_space(drawn.section)
}

fn signs_report_first(was: Request, now: Request, tx: Tx) -> Bool {
  report = report_to_decide(was, tx) else return false
  signed = Report { ..report, designer: Signature { signer_id: tx.user_id, at: tx.now } }
  needs_two_more(report, was.drawn) and now == Request { ..was, outcome: :reported(signed) }
}

// The caller gives a report its last signature, and the request takes over the report's dimensions,
// pressure and signatures. This is the one exception that the rules about altering make.
fn accepts_report(was: Request, now: Request, tx: Tx) -> Bool {
  report = report_to_decide(was, tx) else return false
  built = Request {
    ..was,
    proposal: Proposal { ..was.proposal, change: report.change },
    cost: report.cost,
    designer: report.designer,
    coordinator: none,
    outcome: :built,
  }

  last = Signature { signer_id: tx.user_id, at: tx.now }
  if report.designer is not none { return now == Request { ..built, coordinator: last } }
  not needs_two_more(report, was.drawn) and now == Request { ..built, designer: last }
}

fn orders_rework(was: Request, now: Request, tx: Tx) -> Bool {
  report = report_to_decide(was, tx) else return false
  reason = now.report()?.rework?.reason else return false
  ordered = Report { ..report, rework: Rework { orderer_id: tx.user_id, reason } }
  now == Request { ..was, outcome: :reported(ordered) }
}

fn puts_right(was: Request, now: Request, tx: Tx) -> Bool {
  is_signed =
    was.designer is not none and (was.coordinator is not none or not was.takes_new_space())
  outcome: Outcome = if is_signed { :built } else { :withdrawn }
  was.outcome is :reported(_)
    and is_requester_or_admin(was, tx)
    and now == Request { ..was, outcome }
}

// ## History

pub fn changes_are_recorded(before: State, after: State) -> Bool {
  after.requests.all_changes(before.requests, (number, _, _) => {
    after.history.count_under(number) == before.history.count_under(number) + 1
  })
}

pub fn entries_are_true(before: State, after: State, tx: Tx) -> Bool {
  after.history.all_changes(before.history, (key, _, new_entry) => {
    entry = new_entry else return true
    now = after.requests.get(key.0) else return false
    entry.actor_id == tx.user_id
      and entry.at == tx.now
      and tells(entry, before.requests.get(key.0), now, tx)
  })
}

// Whether the entry says all that happened to the request, and nothing that didn't.
fn tells(entry: Entry, old_request: Request?, now: Request, tx: Tx) -> Bool {
  is_fresh = now.designer is none and now.coordinator is none and now.outcome is :open
  was = old_request else {
    if now.report()?.change == now.proposal.change {
      return entry.event == :sent_as_built(now.proposal, now.cost)
    }

    return is_fresh and entry.event == :sent(now.proposal, now.cost)
  }

  signature = Signature { signer_id: entry.actor_id, at: entry.at }
  is_changed = now != was
  match entry.event {
    :sent(_, _) | :sent_as_built(_, _) => false
    :altered(proposal, cost, was_signed) => is_fresh
      and proposal != was.proposal
      and proposal == now.proposal
      and cost == now.cost
      and was_signed == (was.designer is not none)
    :signed(:designer) => is_changed and now == Request { ..was, designer: signature }
    :signed(:coordinator) => is_changed and now == Request { ..was, coordinator: signature }
    :signed(_) => false
    :refused(reason) => {
      refusal = Refusal { refuser_id: entry.actor_id, reason }
      is_changed and now == Request { ..was, outcome: :refused(refusal) }
    }
    :withdrawn | :built if was.outcome is :reported(_) => false
    :withdrawn => is_changed and now == Request { ..was, outcome: :withdrawn }
    :built => is_changed and now == Request { ..was, outcome: :built }
    :remarked(_) | :photographed(_) => not is_changed
    :reported(change, cost, was_reported) => has_new_report(was, now)
      and now.report()?.change == change
      and now.report()?.cost == cost
      and was_reported == (was.outcome is :reported(_))
    :signed_report(role) =>
      role.rank == tx.role and (signs_report_first(was, now, tx) or accepts_report(was, now, tx))
    :ordered_rework(reason) =>
      orders_rework(was, now, tx) and now.report()?.rework?.reason == reason
    :put_right(was_approved) => puts_right(was, now, tx) and was_approved == (now.outcome is :built)
  }
}

// ## Withdrawals

pub fn withdrawals_are_kept(before: State, after: State, tx: Tx) -> Bool {
  none_is_missed = after.requests.all_changes(before.requests, (number, was, now) => {
    requester_id = requester_to_tell(was, now, tx) else return true
    after.undismissed.get((requester_id, number))
      == Withdrawal { withdrawer_id: tx.user_id, at: tx.now }
  })

  none_is_made_up = after.undismissed.all_changes(before.undismissed, (key, _, kept) => {
    kept is none
      or requester_to_tell(before.requests.get(key.1), after.requests.get(key.1), tx) == key.0
  })

  none_is_missed and none_is_made_up
}

// The request's requester, if someone else is withdrawing it in this change.
fn requester_to_tell(old_request: Request?, new_request: Request?, tx: Tx) -> Text? {
  (was, now) = (try old_request, try new_request)
  is_withdrawing = was.outcome is not :withdrawn and now.outcome is :withdrawn
  if is_withdrawing and now.requester_id != tx.user_id { now.requester_id } else { none }
}

pub fn only_requesters_dismiss(before: State, after: State, tx: Tx) -> Bool {
  changes_nothing_else = after.requests.all_changes(before.requests, (_, _, _) => false)
    and after.history.all_changes(before.history, (_, _, _) => false)
  after.undismissed.all_changes(before.undismissed, (key, _, kept) => {
    kept is not none or (key.0 == tx.user_id and changes_nothing_else)
  })
}
