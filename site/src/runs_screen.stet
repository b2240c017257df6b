// Every run, and how much pressure it has left.
import ../../src/runs
import ./layout { Shell }

view RunsScreen() at "/" in Shell {
  live all_runs = await Server.runs.list()

  <title>"Runs"</title>
  <h1>"Runs"</h1>
  if @all_runs.is_empty() { <p class="empty">"There are no runs yet."</p> }
  <ul class="list">
    for run in @all_runs { <li>"{run.design.tag}: {run.left} Pa left"</li> }
  </ul>
}
