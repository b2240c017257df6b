// The two things that a fitter has to be able to read at arm's length: whether he may build, and
// who has his request.
import icons { Icon }
import locale
import ../../src/requests { Summary, Withdrawn }
import ./banner { Banner }
import ./signal { Contact }

pub view Verdict(request: Summary, contact: Contact, is_on_tile: Bool = false, ...div) {
  live shown = Banner.at(
    request.stage,
    is_current: contact is :current,
    is_my_turn: request.my_actions.has(:sign),
  )

  <div class="verdict {@shown.tone}" class.on-tile={is_on_tile} ...>
    match @shown {
      :go_ahead => <Icon name={icons.circle_check}/>
      :unconfirmed => <Icon name={icons.wifi_off}/>
      :built => <Icon name={icons.hammer}/>
      :your_turn | :waiting | :reported => <Icon name={icons.hand}/>
      :refused | :withdrawn | :rework => <Icon name={icons.ban}/>
    }
    <div>
      <strong>{@shown.headline}</strong>
      <p>{whereabouts(request)}</p>
      if request.shortfall > 0 { <p>{why_unsigned(request)}</p> }
      if contact is :silent_since(since) and not request.stage.is_final() {
        <p>"No signal since {locale.date_time(since)}, so this may have changed."</p>
      } else if @shown is :unconfirmed {
        <p>"Checking that this still stands…"</p>
      }
    </div>
  </div>
}

// This is red, since the last thing that he read may have been "OK to build".
pub view WithdrawnVerdict(request: Withdrawn) {
  <div class="verdict tone-stop on-tile">
    <Icon name={icons.ban}/>
    <div>
      <strong>{Banner.withdrawn.headline}</strong>
      <p>"{request.withdrawer} withdrew it on {locale.date_time(request.at)}."</p>
    </div>
  </div>
}

fn why_unsigned(request: Summary) -> Text {
  overrun = request.others.overrun
  if overrun > 0 {
    return "The run is {overrun} Pa over, so it needs a larger allowance before this can be signed."
  }

  "It's {request.shortfall} Pa over, so it needs altering or a larger allowance."
}

pub fn signed_by(request: Summary) -> Text {
  names = [request.designer, request.coordinator].filter_map(signed => signed?.name)
  "Signed by {locale.list(names)}."
}

fn whereabouts(request: Summary) -> Text {
  if request.refused is some(refusal) { return "{refusal.name} refused it: {refusal.reason}" }
  if request.report?.rework is some(order) { return "{order.name} ordered rework: {order.reason}" }
  if request.stage is :withdrawn { return "This request was withdrawn." }
  role = request.stage.approver else return signed_by(request)
  if request.my_actions.has(:sign) {
    who: Text = if request.report is some(report) {
      "{report.reporter}'s report"
    } else {
      request.requester
    }

    return "{who} is waiting for you, as {role.noun}."
  }

  if request.holders.is_empty() {
    return "There's no {role.noun} who can sign it. Ask an admin."
  }

  "It's with {locale.list(request.holders, :disjunction)}, as {role.noun}."
}
