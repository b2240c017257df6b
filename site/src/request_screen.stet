// One request, as everyone on the site sees it.
import ../../share/duct { Change, Duct }
import ../../share/estimate
import ../../src/requests { Reported, Summary }
import ../../src/timeline
import ./approver_buttons { ApproverButtons }
import ./change_details { Breakdown, Dimensions }
import ./drawings { Drawings }
import ./gauge { Gauge, Reading, ReportGauge }
import ./latest
import ./layout { Shell }
import ./request_history { History }
import ./requester_buttons { RequesterButtons }
import ./signal
import ./signatures { Signatures }
import ./verdict { Verdict, signed_by }

view RequestScreen(number: Int) at "/requests/{number}" in Shell {
  live dated = await Server.requests.dated(number)
  live history = await Server.timeline.list(number)
  live request = @dated.request
  live line = signal.watch(@dated.as_of)

  <title>"Request {number}"</title>
  <hgroup>
    <h1>"Request {number} on " <a href="/runs/{@request.run_id}">{@request.tag}</a></h1>
    <p>"{@request.serves} · asked by {@request.requester}"</p>
  </hgroup>
  <Verdict request={@request} contact={@line.contact} role="status"/>
  <div class="two-columns">
    <section class="card stack">
      <h2>{@request.proposal.reason()}</h2>
      if @request.report is some(report) {
        <Comparison request={@request} report={report}/>
      } else {
        <Shape drawn={@request.drawn} change={@request.proposal.change}/>
      }
    </section>
    <div class="stack sign-off">
      <Pressure request={@request}/>
      <section class="card stack">
        <h2>"Signatures"</h2>
        <Signatures request={@request}/>
        <ApproverButtons key={number} shown={@request}/>
        <RequesterButtons key={number} shown={@request}/>
      </section>
    </div>
    <History number={number} items={@history}/>
  </div>
}

view Shape(drawn: Duct, change: Change) {
  <Drawings drawn={drawn.section} change={change}/>
  <Dimensions drawn={drawn} change={change}/>
}

view Comparison(request: Summary, report: Reported) {
  <div class="stack" id="reported">
    <hgroup><h3>"As built: {report.cost} Pa"</h3><p>"Reported by {report.reporter}."</p></hgroup>
    <Shape drawn={request.drawn} change={report.change}/>
  </div>
  <div class="stack" id="approved">
    if request.has_approval {
      <hgroup><h3>"As approved: {request.cost} Pa"</h3><p>{signed_by(request)}</p></hgroup>
      <Shape drawn={request.drawn} change={request.proposal.change}/>
    } else {
      <h3>"Nothing was approved"</h3>
    }
  </div>
}

view Pressure(request: Summary) {
  live change = latest.of(request).change
  live cost = latest.of(request).cost

  <section class="card stack">
    if request.stage.is_reported {
      <ReportGauge reading={Reading.of(request)} cost={@cost}/>
    } else {
      <Gauge reading={Reading.of(request)}/>
    }
    if request.stage is :refused | :withdrawn {
      <p>"It would have used {@cost} Pa, but a {request.stage.name} change uses none."</p>
    }
    if request.stage.wants_pressure() {
      <gauge.Competition budget={request.others} cost={@cost}/>
    }
    if @cost != estimate.cost(request.drawn, @change) {
      <p>"It keeps the {@cost} Pa that it was sent with. These parts are today's estimate."</p>
    }
    <Breakdown drawn={request.drawn} change={@change}/>
  </section>
}
