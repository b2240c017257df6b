// One request, as everyone on the site sees it.
import ../../share/estimate
import ../../src/requests { Summary }
import ../../src/timeline
import ./change_details { Breakdown, Dimensions }
import ./drawings { Drawings }
import ./gauge { Gauge, Reading }
import ./layout { Shell }
import ./request_buttons { RequestButtons }
import ./request_history { History }
import ./signal
import ./signatures { Signatures }
import ./verdict { Verdict }

view RequestScreen(number: Int) at "/requests/{number}" in Shell {
  live dated = await Server.requests.dated(number)
  live history = await Server.timeline.list(number)
  live request = @dated.request
  live line = signal.watch(@dated.as_of)

  <title>"Request {number}"</title>
  <hgroup>
    <h1>"Request {number} on " <a href="/runs/{@request.run_id}">{@request.tag}</a></h1>
    <p>"{@request.serves} · asked by {@request.requester}"</p>
  </hgroup>
  <Verdict request={@request} contact={@line.contact} role="status"/>
  <div class="two-columns">
    <section class="card stack">
      <h2>{@request.proposal.reason()}</h2>
      <Drawings drawn={@request.drawn.section} change={@request.proposal.change}/>
      <Dimensions drawn={@request.drawn} change={@request.proposal.change}/>
    </section>
    <div class="stack sign-off">
      <Pressure request={@request}/>
      <section class="card stack">
        <h2>"Signatures"</h2>
        <Signatures request={@request}/>
        <RequestButtons key={number} shown={@request}/>
      </section>
    </div>
    <History number={number} items={@history}/>
  </div>
}

view Pressure(request: Summary) {
  live is_dropped = request.stage is :refused | :withdrawn

  <section class="card stack">
    <Gauge reading={Reading.of(request)}/>
    if @is_dropped {
      <p>"It would have used {request.cost} Pa, but a {request.stage.name} change uses none."</p>
    }
    if request.stage.is_waiting() {
      <gauge.Competition budget={request.others} cost={request.cost}/>
    }
    if request.cost != estimate.cost(request.drawn, request.proposal.change) {
      <p>
        "It keeps the {request.cost} Pa that it was sent with. These parts are today's estimate."
      </p>
    }
    <Breakdown drawn={request.drawn} change={request.proposal.change}/>
  </section>
}
