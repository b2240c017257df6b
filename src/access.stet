// Who may do what. Queries and mutations ask these functions, and don't test the user themselves.
// Everyone who is signed in may read every run and request.
import calls
import server/backend { User }
import ../share/roles { Role }
import ./request { Request }
import ./run { Run }
import ./state { State }

pub type RunAction = add | revise | remove | load_samples

// Returns why someone in this role may not do `action`, or none if they may.
table run_refusal(action: RunAction, role: Role) -> Str? {
  :add or :remove | :designer or :admin => none
  :add or :remove | _                   => "Only a designer or an admin can add or remove a run."
  :revise         | :designer           => none
  :revise         | _                   => "Only a ventilation designer can change a run."
  :load_samples   | :admin              => none
  :load_samples   | _                   => "Only an admin can load the sample runs."
}

pub fn run_actions(user: User) -> List<RunAction> {
  RunAction.all.filter(action => run_refusal(action, roles.with_rank(user.role)) is none)
}

pub fn permit(user: User, action: RunAction) {
  if run_refusal(action, roles.with_rank(user.role)) is some(reason) {
    fail calls.forbidden(reason)
  }
}

pub fn find_run(db: State, _: User, id: Str) -> Run {
  db.runs.get(id) else fail calls.not_found("There's no such run. It may have been removed.")
}

pub fn find_request(db: State, _: User, number: Int) -> Request {
  db.requests.get(number) else fail calls.not_found("There's no such request.")
}
