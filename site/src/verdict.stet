// The two things that a fitter has to be able to read at arm's length: whether he may build, and
// who has his request.
import icons { Icon }
import locale
import ../../src/requests { Summary, Withdrawn }
import ./banner { Banner }
import ./signal { Contact }

pub view Verdict(request: Summary, contact: Contact, is_on_tile: Bool = false, ...div) {
  live shown = Banner.at(
    request.stage,
    is_current: contact is :current,
    is_my_turn: request.my_actions.has(:sign),
  )

  <div class="verdict {@shown.tone}" class.on-tile={is_on_tile} ...>
    match @shown {
      :go_ahead => <Icon name={icons.circle_check}/>
      :unconfirmed => <Icon name={icons.wifi_off}/>
      :built => <Icon name={icons.hammer}/>
      :your_turn | :waiting | :reported => <Icon name={icons.hand}/>
      :refused | :withdrawn | :rework => <Icon name={icons.ban}/>
    }
    <div>
      <strong>{@shown.headline}</strong>
      <p>{whereabouts(request)}</p>
      over = request.others.shortfall(request.cost)
      if request.stage.is_waiting() and over > 0 {
        <p>"It's {over} Pa over, so it needs altering or a larger allowance."</p>
      }
      if contact is :silent_since(since) and not request.stage.is_final() {
        <p>"No signal since {locale.date_time(since)}, so this may have changed."</p>
      } else if @shown is :unconfirmed {
        <p>"Checking that this still stands…"</p>
      }
    </div>
  </div>
}

// This is red, since the last thing that he read may have been "OK to build".
pub view WithdrawnVerdict(request: Withdrawn) {
  <div class="verdict tone-stop on-tile">
    <Icon name={icons.ban}/>
    <div>
      <strong>{Banner.withdrawn.headline}</strong>
      <p>"{request.withdrawer} withdrew it on {locale.date_time(request.at)}."</p>
    </div>
  </div>
}

fn whereabouts(request: Summary) -> Text {
  if request.refused is some(refusal) { return "{refusal.name} refused it: {refusal.reason}" }
  if request.stage is :withdrawn { return "This request was withdrawn." }
  role = request.stage.approver else {
    names = [request.designer, request.coordinator].filter_map(signed => signed?.name)
    return "Signed by {locale.list(names)}."
  }

  if request.my_actions.has(:sign) {
    return "{request.requester} is waiting for you, as {role.noun}."
  }

  if request.holders.is_empty() {
    return "There's no {role.noun} who can sign it. Ask an admin."
  }

  "It's with {locale.list(request.holders, :disjunction)}, as {role.noun}."
}
