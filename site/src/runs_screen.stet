// Every run, and how much pressure it has left.
import icons { Icon }
import ../../src/runs
import ./layout { Shell }
import ./run_tile { RunTile }

view RunsScreen() at "/runs" in Shell {
  live all_runs = await Server.runs.list()
  live actions = await Server.runs.my_actions()

  <title>"Runs"</title>
  <header>
    <hgroup>
      <h1>"Runs"</h1>
      <p>"Each dark block is the spare fan pressure that one approved change has taken."</p>
    </hgroup>
    if @actions.has(:add) {
      <a class="button" href="/runs/new"><Icon name={icons.plus}/>"Add a run"</a>
    }
  </header>
  if @all_runs.is_empty() { <NoRuns/> }
  <div class="tiles">
    for run in @all_runs { <RunTile run={run} href="/runs/{run.id}"/> }
  </div>
}

pub view NoRuns() {
  live actions = Server.runs.my_actions()

  <div class="empty">
    <p>"There are no runs yet."</p>
    if @actions?.has(:load_samples) == true {
      <button class="primary" on.click={await Server.runs.load_samples()}>
        "Load the sample runs"
      </button>
    } else {
      <p>"A ventilation designer adds them from the drawings."</p>
    }
  </div>
}
