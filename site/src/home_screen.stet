// The first screen has the requests that need this person, and those that they're waiting on.
import icons { Icon }
import widgets/relative_time { RelativeTime }
import ../../share/duct { Change, Duct }
import ../../src/requesting
import ../../src/requests { Summary, Withdrawn }
import ./gauge { Reading, SmallGauge }
import ./latest
import ./layout { Shell }
import ./runs_screen { NoRuns }
import ./signal { Contact }
import ./verdict { Verdict, WithdrawnVerdict }

view Home() at "/" in Shell {
  live board = await Server.requests.board()
  live count = @board.to_sign.size
  live line = signal.watch(@board.as_of)

  <title>
    if @count > 0 { "({@count}) Requests" } else { "Requests" }
  </title>
  <header>
    <h1>"Requests"</h1>
    if @board.has_runs {
      <a class="button large" class.primary={not @board.is_approver} href="/ask">
        <Icon name={icons.plus}/>"Ask for a change"
      </a>
    }
  </header>
  if not @board.has_runs {
    <NoRuns/>
    return
  }
  if not @board.withdrawn.is_empty() {
    <div class="stack" id="withdrawn">
      <h2>"Withdrawn"</h2>
      <div class="tiles">
        for request in @board.withdrawn { <WithdrawnTile request={request}/> }
      </div>
    </div>
  }
  if @board.is_approver {
    <Group
      id="to-sign"
      title="For you to sign"
      shown={@board.to_sign}
      contact={@line.contact}
      empty="Nobody is waiting for you."
    />
  }
  if not @board.is_approver or not @board.mine.is_empty() {
    <Group
      id="mine"
      title="Yours"
      shown={@board.mine}
      contact={@line.contact}
      empty="You have no open requests. If something's in the way, ask before you build."
    />
  }
  if not @board.others.is_empty() {
    <Group id="others" title="Waiting for others" shown={@board.others} contact={@line.contact}/>
  }
}

view Group(title: Str, shown: [Summary], contact: Contact, empty: Str = "", ...div) {
  <div class="stack" ...>
    <h2>{title}</h2>
    if shown.is_empty() {
      <p class="empty">{empty}</p>
    } else {
      <div class="tiles">
        for request in shown {
          <RequestTile request={request} contact={contact}/>
        }
      </div>
    }
  </div>
}

view RequestTile(request: Summary, contact: Contact) {
  <a class="tile" href="/requests/{request.number}">
    <Verdict request={request} contact={contact} is_on_tile={true}/>
    <Asked
      number={request.number}
      tag={request.tag}
      drawn={request.drawn}
      change={latest.of(request).change}
      reason={request.proposal.reason()}
      is_reported={request.stage.is_reported}
    />
    <SmallGauge reading={Reading.of(request)}/>
    <p class="muted">
      <b class="cost">"{latest.of(request).cost} Pa"</b>
      " · {request.requester} · "
      <RelativeTime at={request.updated_at} is_past={true}/>
    </p>
  </a>
}

// This tile isn't all one link, since it has a button.
view WithdrawnTile(request: Withdrawn) {
  <div class="tile">
    <WithdrawnVerdict request={request}/>
    <Asked
      number={request.number}
      tag={request.tag}
      drawn={request.drawn}
      change={request.proposal.change}
      reason={request.proposal.reason()}
    />
    <a class="button large" href="/requests/{request.number}">"See the request"</a>
    <button class="primary large" on.click={await Server.requesting.dismiss(request.number)}>
      "Got it"
    </button>
  </div>
}

view Asked(
  number: Int,
  tag: Str,
  drawn: Duct,
  change: Change,
  reason: Str,
  is_reported: Bool = false,
) {
  <div class="tile-top"><h3>{tag}</h3><span class="muted">"Request {number}"</span></div>
  <div>
    <p class="what">
      if is_reported { "As built: " }
      {change.summary(drawn.section)}
    </p>
    <p>{reason}</p>
  </div>
}
