// The two things that a fitter has to be able to read at arm's length: whether he may build, and
// who has his request.
import icons { Icon }
import locale
import ../../share/stage { Stage }
import ../../src/requests { Summary }

pub view Verdict(request: Summary, is_on_tile: Bool = false, ...div) {
  <div class="verdict {tone(request.stage)}" class.on-tile={is_on_tile} ...>
    match request.stage {
      :approved => <Icon name={icons.circle_check}/>
      :built => <Icon name={icons.hammer}/>
      :with_designer | :with_coordinator => <Icon name={icons.hand}/>
      :refused | :withdrawn => <Icon name={icons.ban}/>
    }
    <div>
      <strong>
        if request.my_actions.has(:decide) { "Your turn" } else { {headline(request.stage)} }
      </strong>
      <p>{whereabouts(request)}</p>
      over = request.others.shortfall(request.cost)
      if request.stage.is_waiting() and over > 0 {
        <p>"It's {over} Pa over, so it needs altering or a larger allowance."</p>
      }
    </div>
  </div>
}

table headline(stage: Stage) -> Str {
  :approved                           => "OK to build"
  :built                              => "Built"
  :with_designer or :with_coordinator => "Don't build yet"
  :refused or :withdrawn              => "Don't build"
}

pub table tone(stage: Stage) -> Literal {
  :approved                           => "tone-go"
  :with_designer or :with_coordinator => "tone-wait"
  :refused                            => "tone-stop"
  :built or :withdrawn                => "tone-closed"
}

fn whereabouts(request: Summary) -> Text {
  if request.refused is some(refusal) { return "{refusal.name} refused it: {refusal.reason}" }
  if request.stage is :withdrawn { return "This request was withdrawn." }
  role = request.stage.approver else {
    names = [request.designer, request.coordinator].filter_map(signed => signed?.name)
    return "Signed by {locale.list(names)}."
  }

  if request.my_actions.has(:decide) {
    return "{request.requester} is waiting for you, as {role.noun}."
  }

  if request.holders.is_empty() {
    return "There's no {role.noun} who can sign it. Ask an admin."
  }

  "It's with {locale.list(request.holders, :disjunction)}, as {role.noun}."
}
