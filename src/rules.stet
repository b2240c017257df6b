// The tests behind `State.rules`. Each compares the State before a change with the State after it.
import server/saved_state { Tx }
import ../share/roles { Role }
import ./state { State }

// ## Runs

pub fn only_designers_keep_runs(before: State, after: State, tx: Tx) -> Bool {
  after.runs.all_changes(before.runs, (_, old_run, new_run) => {
    is_added_or_removed = old_run is none or new_run is none
    old_run?.design == new_run?.design
      or tx.role == Role.designer.rank
      or (tx.role == Role.admin.rank and is_added_or_removed)
  })
}
