// Picking a run, asking for a change to it, and later altering it or reporting what was built.
import router
import ../../share/duct { Change }
import ../../share/proposal { Proposal }
import ../../src/reporting
import ../../src/requesting
import ../../src/requests
import ../../src/runs
import ./change_form { ChangeForm }
import ./gauge { Reading }
import ./latest
import ./layout { Shell }
import ./run_tile { RunTile }
import ./runs_screen { NoRuns }

view PickRun() at "/ask" in Shell {
  live all_runs = await Server.runs.list()

  <title>"Which run?"</title>
  <h1>"Which run are you on?"</h1>
  if @all_runs.is_empty() { <NoRuns/> }
  <div class="tiles">
    for run in @all_runs { <RunTile run={run} href="/ask/{run.id}"/> }
  </div>
}

view Ask(run_id: Text) at "/ask/{run_id}" in Shell {
  live run = await Server.runs.one(run_id)
  live drawn = @run.design.duct

  <title>"Change {@run.design.tag}"</title>
  <hgroup><h1>"Change {@run.design.tag}"</h1><p>{@run.design.serves}</p></hgroup>
  <ChangeForm
    basis={@run.drawing}
    drawn={@drawn}
    budget={@run.budget}
    start={Proposal { change: Change { section: @drawn.section } }}
    purpose={:asking}
    on.send={
      number = await Server.requesting.send(run_id, value.seen, value.proposal)
      router.replace("/requests/{number}")
    }
    on.report={
      number = await Server.reporting.send_as_built(run_id, value.seen, value.proposal)
      router.replace("/requests/{number}")
    }
    on.cancel={router.push("/ask")}
  />
}

view Alter(number: Int) at "/requests/{number}/alter" in Shell {
  live request = await Server.requests.one(number)

  <title>"Alter request {number}"</title>
  <hgroup><h1>"Alter request {number}"</h1><p>"{@request.tag} · {@request.serves}"</p></hgroup>
  if @request.my_actions.has(:alter) {
    <ChangeForm
      basis={@request.version}
      drawn={@request.drawn}
      budget={@request.others}
      start={@request.proposal}
      purpose={:altering(is_approved: @request.stage is :approved)}
      on.send={
        await Server.requesting.alter(value.seen, value.proposal)
        router.return_to("/requests/{number}")
      }
      on.cancel={router.return_to("/requests/{number}")}
    >
      if @request.designer is not none {
        <p class="notice tone-wait">
          "Sending this clears the signatures already given. Don't build until it's signed again."
        </p>
      }
    </ChangeForm>
  } else {
    <p>
      "Only the person who asked can alter a request, and only until it's built, reported on or withdrawn."
    </p>
    <a href="/requests/{number}">"Back to the request"</a>
  }
}

view ReportBuilt(number: Int) at "/requests/{number}/report" in Shell {
  live request = await Server.requests.one(number)

  <title>"Report on request {number}"</title>
  <hgroup>
    <h1>"What was really built?"</h1>
    <p>"Request {number} · {@request.tag} · {@request.serves}"</p>
  </hgroup>
  if @request.my_actions.has(:report) {
    <ChangeForm
      basis={@request.version}
      drawn={@request.drawn}
      budget={@request.others}
      start={Proposal { ..@request.proposal, change: latest.of(@request).change }}
      purpose={:reporting(approved: Reading.of(@request).approved)}
      on.report={
        await Server.reporting.report(value.seen, value.proposal.change)
        router.return_to("/requests/{number}")
      }
      on.cancel={router.return_to("/requests/{number}")}
    >
      if @request.stage.is_reported {
        <p class="notice tone-wait">
          "Sending this replaces the open report, and clears any signature or rework order on it."
        </p>
      }
    </ChangeForm>
  } else {
    <p>
      "Only the person who asked or an admin can report on a request, once it's approved or built."
    </p>
    <a href="/requests/{number}">"Back to the request"</a>
  }
}
