// What the server saves, and the rules that it follows. Rows are held in memory, and each change is
// synced to a log on disk before the reply is sent.
import server/attachments
import server/members
import server/saved_state
import server/store
import ../share/roles { Role }
import ./history { Entry, Event }
import ./request { Request, Withdrawal }
import ./request_mail
import ./rules
import ./run { Run }

// A form shows the message that follows each `where`.
pub type UserName = Text
  where not it.is_blank() and it.char_count() <= 100, "Enter a name of up to 100 characters."

// This isn't unique, since an earlier release let two runs have tags with one key.
pub data RunIndexes { tag: store.Index<Text> }

pub RunIndexes is store.Indexes<Text, Run> {
  fn add_keys(edit self, _id: Text, saved: Run) { @tag.add(run.tag_key(saved.design.tag)) }
}

pub data RequestIndexes {
  run: store.Index<Text>,
  unfinished_by: store.Index<Text>,  // by requester
  waiting: store.Index<Int>,         // by number
}

pub RequestIndexes is store.Indexes<Int, Request> {
  fn add_keys(edit self, number: Int, request: Request) {
    @run.add(request.run_id)
    if not request.stage().is_final() { @unfinished_by.add(request.requester_id) }
    if request.stage().is_waiting() { @waiting.add(number) }
  }
}

// Everyone who is signed in may see all of these rows.
pub type State {
  // By user id. Show these to others, and not email addresses.
  pub names: store.Table<Text, UserName> = store.Table(),
  pub runs: store.Table<Text, Run, store.InMemory, RunIndexes> = store.Table(),  // by id

  // By number, counting from 1.
  pub requests: store.Table<Int, Request, store.InMemory, RequestIndexes> = store.Table(),

  // By the request's number, and then in the order that things happened.
  pub history: store.Table<(Int, Text), Entry> = store.Table(),

  // Withdrawals by someone else that the requester hasn't dismissed, by his id and the number.
  pub undismissed: store.Table<(Text, Int), Withdrawal> = store.Table(),
}

pub State is store.Tables

pub fn State.has_requests(self, run_id: Str) -> Bool {
  @requests.count_by(it => it.run, run_id) > 0
}

pub fn State.run_of(self, request: Request) -> Run {
  if @runs.get(request.run_id) is some(found) and found.design.duct == request.drawn {
    return found
  }

  panic("a run that has requests stays as it was drawn")
}

pub fn State.updated_at(self, number: Int) -> Moment {
  latest = @history.all().under(number).reversed().limit(1).values()
  latest.first()?.at else panic("sending a request starts its history")
}

pub fn State.record(edit self, edit tx: saved_state.Tx, number: Int, take event: Event) {
  @history.insert((number, tx.new_id()), Entry { actor_id: tx.user_id, at: tx.now, event })
}

// Every change to a request goes through here, which keeps its run's totals and its history in
// step, and tells whoever needs to know.
pub fn State.save_request(
  edit self,
  edit tx: saved_state.Tx,
  number: Int,
  take request: Request,
  take event: Event,
) {
  (was, its_run) = (@requests.get(number), @run_of(request))
  used = its_run.used - (was?.pressure_used() else 0) + request.pressure_used()
  held = its_run.held - (was?.pressure_held() else 0) + request.pressure_held()
  @runs.put(request.run_id, Run { ..its_run, used, held })
  if request.outcome is :withdrawn and request.requester_id != tx.user_id {
    withdrawal = Withdrawal { withdrawer_id: tx.user_id, at: tx.now }
    @undismissed.put((request.requester_id, number), withdrawal)
  }

  request_mail.queue(edit tx, number, request, event)
  @requests.put(number, request)
  @record(edit tx, number, event)
}

pub const database = saved_state.Database<State>.new()

// Users sign in with an email address that they've shown is theirs. Their session is in a cookie.
pub const store_options: saved_state.Options = saved_state.Options {
  members: members.Options {
    token_transport: :cookie,
    names: :confirmed_emails,
    // So that an admin who leaves can be removed by another.
    top_role: Role.admin.rank,
  },
  files: attachments.Options { max_bytes_per_owner: 2_000_000_000 },
}

pub State is saved_state.Stored {
  keeps_members = true
  keeps_jobs = true
  keeps_files = true
  staff_role = Role.admin.rank  // The lowest rank for an export that takes `Staff`.

  // This runs after every change, whichever mutation, job or sign-up made it. If a rule is broken,
  // nothing is saved. To add a rule, copy one of these, and test it in state.tests.
  fn rules(before: State, after: State, edit tx: saved_state.Tx) {
    // A new table won't compile until it's listed here. Give it a rule, or write `name: _`.
    State { names, runs: _, requests: _, history, undismissed: _ } = after

    only_own_name = names.all_changes(before.names, (member_id, _, _) => member_id == tx.user_id)
    tx.guard_rule(
      "only an admin can set someone else's name",
      only_own_name or tx.role >= Role.admin.rank,
    )

    kept_runs = tx.keeps_rule(
      "only a designer adds, changes or removes a run, apart from an admin's samples",
      rules.only_designers_keep_runs(before, after, tx),
    )
    proved require kept_runs

    kept_drawings = tx.keeps_rule(
      "a run that has requests stays as it was drawn, with its tag and its fan",
      rules.drawings_stay(before, after),
    )
    proved require kept_drawings

    kept_on_record = tx.keeps_rule(
      "a run's record has each allowance and each change of what it serves, and is never rewritten",
      rules.runs_are_on_record(before, after, tx),
    )
    proved require kept_on_record

    tx.guard_rule("no run is given a tag that another has", rules.new_tags_are_free(before, after))

    kept_held = tx.keeps_rule(
      "neither an approval nor a lower allowance takes pressure that's held",
      rules.held_pressure_stays(before, after),
    )
    proved require kept_held

    // The next five make one exception, for a report's last signature (`rules.accepts_report`).
    kept_estimates = tx.keeps_rule(
      "a request's pressure is the estimate for its dimensions",
      rules.costs_are_estimates(before, after, tx),
    )
    proved require kept_estimates

    kept_requesters = tx.keeps_rule(
      "only its requester says what a request asks for, and it's never deleted",
      rules.only_requesters_propose(before, after, tx),
    )
    proved require kept_requesters

    kept_signers = tx.keeps_rule(
      "people sign in turn, in their own name and role",
      rules.signatures_are_genuine(before, after, tx),
    )
    proved require kept_signers

    kept_cleared = tx.keeps_rule(
      "altering a request clears its signatures, and nothing else does",
      rules.altering_clears_signatures(before, after, tx),
    )
    proved require kept_cleared

    kept_raised = tx.keeps_rule(
      "altering or reporting on a request raises its revision, and nothing else moves that",
      rules.altering_raises_revision(before, after, tx),
    )
    proved require kept_raised

    kept_outcomes = tx.keeps_rule(
      "only the right person ends a request, and a built or withdrawn one is final but for reports",
      rules.outcomes_are_in_order(before, after, tx),
    )
    proved require kept_outcomes

    kept_fresh = tx.keeps_rule(
      "a report is its requester's or an admin's, starts unsigned, and leaves the approval alone",
      rules.reports_start_fresh(before, after, tx),
    )
    proved require kept_fresh

    kept_open = tx.keeps_rule(
      "an open report is only replaced, decided in turn or put right",
      rules.reports_stay_open(before, after, tx),
    )
    proved require kept_open

    kept_history = tx.keeps_rule(
      "everything goes in the history, which is never rewritten",
      rules.changes_are_recorded(before, after)
        and history.all_old_rows(before.history, _ => false),
    )
    proved require kept_history

    kept_entries = tx.keeps_rule(
      "an entry in the history says who did what, and when",
      rules.entries_are_true(before, after, tx),
    )
    proved require kept_entries

    kept_told = tx.keeps_rule(
      "a withdrawal by someone else is kept for its requester, with who made it and when",
      rules.withdrawals_are_kept(before, after, tx),
    )
    proved require kept_told

    kept_undismissed = tx.keeps_rule(
      "only its requester dismisses a withdrawal, and that changes no request or history",
      rules.only_requesters_dismiss(before, after, tx),
    )
    proved require kept_undismissed
  }

  // These are tested on every row when a new release starts, and no change can then make one false.
  // Don't turn one into a `where` on its type. A proof takes a `where` for granted, so a mutation
  // that broke it would pass the prover, and panic when it was used.
  fn invariants(before: State, after: State, edit checks: saved_state.Checks) {
    kept_totals = checks.keeps_rule(
      "a run's total is the sum of its approved changes",
      rules.totals_add_up(before, after),
    )
    proved require kept_totals

    kept_extras = checks.keeps_rule(
      "a run's held pressure is the extra that its open reports need",
      rules.held_pressure_adds_up(before, after),
    )
    proved require kept_extras

    kept_allowances = checks.keeps_rule(
      "a run's total is within its allowance",
      rules.totals_are_within_allowances(before, after),
    )
    proved require kept_allowances

    kept_independent = checks.keeps_rule(
      "nobody signs their own request or signs twice, and the designer signs first",
      rules.signers_are_independent(before, after),
    )
    proved require kept_independent
  }
}
