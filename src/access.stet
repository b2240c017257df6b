// Who may do what. Queries and mutations ask these functions, and don't test the user themselves.
// Everyone who is signed in may read every run and request.
import calls { Seen }
import server/backend { User }
import server/members { Member }
import ../share/roles { Role }
import ../share/stage { Stage }
import ./request { Request, Signature, Version }
import ./run { Run }
import ./state { State }

// ## Runs

pub type RunAction = add | revise | remove | load_samples

// Returns why someone in this role may not do `action`, or none if they may.
table run_refusal(action: RunAction, role: Role) -> Str? {
  :add or :remove | :designer => none
  :add or :remove | _         => "Only a ventilation designer can add or remove a run."
  :revise         | :designer => none
  :revise         | _         => "Only a ventilation designer can change a run."
  :load_samples   | :admin    => none
  :load_samples   | _         => "Only an admin can load the sample runs."
}

pub fn may(user: User, action: RunAction) -> Bool {
  run_refusal(action, roles.with_rank(user.role)) is none
}

pub fn run_actions(user: User) -> List<RunAction> {
  RunAction.all.filter(action => may(user, action))
}

pub fn permit(user: User, action: RunAction) {
  if run_refusal(action, roles.with_rank(user.role)) is some(reason) {
    fail calls.forbidden(reason)
  }
}

pub fn find_run(db: State, _: User, id: Str) -> Run {
  db.runs.get(id) else fail calls.not_found("There's no such run. It may have been removed.")
}

// ## Requests

pub type Action = sign | refuse | order_rework | alter | withdraw | mark_built | report | put_right

// Returns why this person may not do `action` to the request, or none if they may. The page is told
// the answers, so it offers only what the server would allow.
pub fn refusal(user_id: Str, role: Role, saved: Request, action: Action) -> Str? {
  // This says just who may decide, so the right approver is never turned away either.
  spec may_decide_request = saved.outcome is :open
    and is_turn_of(user_id, role, saved, saved.designer)
    and (saved.designer is none or (saved.takes_new_space() and saved.coordinator is none))
  spec may_decide_report = saved.outcome is :reported(open)
    and is_turn_of(user_id, role, saved, open.designer)
    and open.reporter_id != user_id
    and open.rework is none
  claim if action is :sign {
    (result is none) == (may_decide_request or may_decide_report)
  }

  claim if action is :refuse { (result is none) == may_decide_request }
  claim if action is :order_rework { (result is none) == may_decide_report }

  // The same goes for the requester, and for an admin.
  spec is_unfinished = saved.outcome is :open | :refused(_)
  spec may_close = saved.requester_id == user_id or role is :admin
  claim if action is :alter {
    (result is none) == (is_unfinished and saved.requester_id == user_id)
  }

  claim if action is :withdraw { (result is none) == (is_unfinished and may_close) }
  claim if action is :mark_built {
    (result is none) == (saved.stage() is :approved and may_close)
  }

  spec may_be_built = saved.stage() is :approved or saved.outcome is :built | :reported(_)
  claim if action is :report { (result is none) == (may_be_built and may_close) }
  claim if action is :put_right {
    (result is none) == (saved.outcome is :reported(_) and may_close)
  }

  stage = saved.stage()
  untimely = if stage.is_reported {
    report_refusal(action, stage)
  } else {
    stage_refusal(action, stage)
  }

  if untimely is some(reason) { return reason }
  is_own = saved.requester_id == user_id
  if action is not :sign | :refuse | :order_rework { return owner_refusal(action, role, is_own) }
  if saved.report()?.reporter_id == user_id { return "You can't decide a report that you made." }

  // Earlier signatures don't count for a report.
  first = if saved.outcome is :reported(report) { report.designer } else { saved.designer }
  decision_refusal(first is none, role, is_own, has_signed: first?.signer_id == user_id)
}

// `first` is the designer's signature on whatever is being decided.
spec fn is_turn_of(user_id: Str, role: Role, saved: Request, first: Signature?) -> Bool {
  saved.requester_id != user_id
    and first?.signer_id != user_id
    and role == if first is none { Role.designer } else { Role.coordinator }
}

// In each table, the first row that matches wins.
table stage_refusal(action: Action, stage: Stage) -> Str? {
  :report                     | :approved or :built => none
  _                           | :built              => "That change has been built, so it stays as it is."
  _                           | :withdrawn          => "That request has been withdrawn."
  :sign or :refuse            | :approved           => "That change is already approved."
  :sign or :refuse            | :refused            => "That request has already been refused."
  :report                     | _                   => "Only an approved or built change takes a report."
  :order_rework or :put_right | _                   => "That request has no open report."
  :mark_built                 | :approved           => none
  :mark_built                 | _                   => "That change isn't approved, so it mustn't be built."
  _                           | _                   => none
}

// This takes the place of `stage_refusal` while a report is open.
table report_refusal(action: Action, stage: Stage) -> Str? {
  :sign or :order_rework | :rework => "Rework has been ordered on that report."
  :sign or :order_rework | _       => none
  :report or :put_right  | _       => none
  :refuse                | _       => "A report can't be refused, but rework can be ordered."
  _                      | _       => "That request has an open report, to be signed or put right."
}

// An admin can close the requests of someone who has left the site.
table owner_refusal(action: Action, role: Role, is_own: Bool) -> Str? {
  _      | _      | true => none
  :alter | _      | _    => "Only the person who asked for a change can alter it."
  _      | :admin | _    => none
  _      | _      | _    => "That isn't your request."
}

table decision_refusal(is_first: Bool, role: Role, is_own: Bool, has_signed: Bool) -> Str? {
  _     | _            | true | _    => "You can't sign off your own request."
  _     | _            | _    | true => "You signed first, so someone else signs next."
  true  | :designer    | _    | _    => none
  true  | _            | _    | _    => "This goes to a ventilation designer first."
  false | :coordinator | _    | _    => none
  false | _            | _    | _    => "This is waiting for a site coordinator."
}

pub fn request_actions(user: User, saved: Request) -> List<Action> {
  Action.all.filter(action => refusal(user.id, roles.with_rank(user.role), saved, action) is none)
}

pub fn is_approver(user: User) -> Bool { roles.with_rank(user.role) is :designer | :coordinator }

pub fn can_sign(member: Member, saved: Request) -> Bool {
  can_sign_in = not member.disabled and not member.invited
  can_sign_in and refusal(member.id, roles.with_rank(member.role), saved, :sign) is none
}

// Returns the request if `user` may do `action` to it, and it's still as they saw it.
pub fn request_to(action: Action, db: State, user: User, seen: Seen<Version>) -> Request {
  claim succeeds
    == (db.requests.row(seen.value.number) is some(found)
      and found.revision == seen.value.revision
      and found.stage() == seen.value.stage
      and refusal(user.id, roles.with_rank(user.role), found, action) is none)
  claim if succeeds { db.requests.row(seen.value.number) == result }

  number = seen.value.number
  saved = find_request(db, user, number)
  if refusal(user.id, roles.with_rank(user.role), saved, action) is some(reason) {
    fail calls.forbidden(reason)
  }

  seen.check_unchanged(saved.version(number))
  saved
}

// Not even an admin may say that someone else has read of a withdrawal.
pub fn permit_dismissal(db: State, user: User, number: Int) {
  if find_request(db, user, number).requester_id != user.id {
    fail calls.forbidden("That isn't your request.")
  }
}

pub fn find_request(db: State, _: User, number: Int) -> Request {
  db.requests.get(number) else fail calls.not_found("There's no such request.")
}
