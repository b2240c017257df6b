// The first screen has the requests that need this person, and those that they're waiting on.
import icons { Icon }
import widgets/relative_time { RelativeTime }
import ../../src/requests { Summary }
import ./gauge { Bar }
import ./layout { Shell }
import ./runs_screen { NoRuns }
import ./signal { Contact }
import ./verdict { Verdict }

view Home() at "/" in Shell {
  live board = await Server.requests.board()
  live count = @board.to_sign.size
  live line = signal.watch(@board.as_of)

  <title>
    if @count > 0 { "({@count}) Requests" } else { "Requests" }
  </title>
  <header>
    <h1>"Requests"</h1>
    if @board.has_runs {
      <a class="button large" class.primary={not @board.is_approver} href="/ask">
        <Icon name={icons.plus}/>"Ask for a change"
      </a>
    }
  </header>
  if not @board.has_runs {
    <NoRuns/>
    return
  }
  if @board.is_approver {
    <Group
      id="to-sign"
      title="For you to sign"
      shown={@board.to_sign}
      contact={@line.contact}
      empty="Nobody is waiting for you."
    />
  }
  if not @board.is_approver or not @board.mine.is_empty() {
    <Group
      id="mine"
      title="Yours"
      shown={@board.mine}
      contact={@line.contact}
      empty="You have no open requests. If something's in the way, ask before you build."
    />
  }
  if not @board.others.is_empty() {
    <Group id="others" title="Waiting for others" shown={@board.others} contact={@line.contact}/>
  }
}

view Group(title: Str, shown: [Summary], contact: Contact, empty: Str = "", ...div) {
  <div class="stack" ...>
    <h2>{title}</h2>
    if shown.is_empty() {
      <p class="empty">{empty}</p>
    } else {
      <div class="tiles">
        for request in shown {
          <RequestTile request={request} contact={contact}/>
        }
      </div>
    }
  </div>
}

view RequestTile(request: Summary, contact: Contact) {
  <a class="tile" href="/requests/{request.number}">
    <Verdict request={request} contact={contact} is_on_tile={true}/>
    <div class="tile-top">
      <h3>{request.tag}</h3><span class="muted">"Request {request.number}"</span>
    </div>
    <div>
      <p class="what">{request.proposal.change.summary(request.drawn.section)}</p>
      <p>{request.proposal.reason()}</p>
    </div>
    <Bar budget={request.others} cost={if request.stage is :refused { 0 } else { request.cost }}/>
    <p class="muted">
      <b class="cost">"{request.cost} Pa"</b>
      " · {request.requester} · "
      <RelativeTime at={request.updated_at} is_past={true}/>
    </p>
  </a>
}
