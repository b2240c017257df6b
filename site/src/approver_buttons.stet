// The buttons for the approver whose turn it is. approving.stet says which version each one sends.
import icons { Icon }
import widgets/dialog
import ../../src/raising { Raise }
import ../../src/request { Remark }
import ../../src/requests { Summary }
import ./approving { RaiseQuestion, decisions_on }
import ./button_row { ButtonRow }

pub view ApproverButtons(shown: Summary) {
  live decisions = decisions_on(shown)
  var is_asking_why = false
  var question: RaiseQuestion? = none

  action raise_and_approve() {
    skip if running

    asked = @question else return
    @question = none
    await @decisions.raise_and_approve(asked)
  }

  <ButtonRow>
    if shown.my_actions.has(:sign) {
      <button
        class="primary large"
        disabled={shown.shortfall > 0}
        on.click={await @decisions.approve()}
      >
        <Icon name={icons.signature}/>"Approve"
      </button>
      if shown.my_raise is some(:available(raise)) {
        <button
          class="large own-row"
          disabled={raise_and_approve.running}
          on.click={@question = @decisions.question_about(raise)}
        >
          "Raise the allowance and approve"
        </button>
      } else if shown.my_raise is some(:unavailable(reason)) {
        <p class="notice tone-wait own-row">{reason}</p>
      }
      <button class="large" on.click={@is_asking_why = true}>
        if shown.stage.is_reported { "Order rework" } else { "Refuse" }
      </button>
    }
  </ButtonRow>
  if @question is some(question) {
    <RaiseDialog
      tag={shown.tag}
      fan={shown.fan}
      raise={question.raise}
      on.confirm={raise_and_approve()}
      on.close={@question = none}
    />
  }
  if @is_asking_why {
    <ReasonDialog
      requester={shown.requester}
      is_rework={shown.stage.is_reported}
      on.give={
        if shown.stage.is_reported {
          await @decisions.order_rework(value)
        } else {
          await @decisions.refuse(value)
        }

        @is_asking_why = false
      }
      on.close={@is_asking_why = false}
    />
  }
}

// This isn't a `dialog.confirm`, which would go unanswered if a change took its button away.
view RaiseDialog(tag: Str, fan: Str, raise: Raise, on.confirm, on.close) {
  <dialog.AlertDialog aria-label="Raise the allowance" on.close={on.close()}>
    <form on.submit={on.confirm()}>
      <h2>"Raise the allowance on {tag}?"</h2>
      <p>
        "It would go from {raise.from} to {raise.to} Pa. Only do this if {fan} can spare that much."
      </p>
      <footer>
        <button type="button" class="large" on.click={on.close()}>"Cancel"</button>
        <button class="primary large">"Raise and approve"</button>
      </footer>
    </form>
  </dialog.AlertDialog>
}

view ReasonDialog(requester: Str, is_rework: Bool, on.give: Remark, on.close) {
  live title: Literal = if is_rework { "Order rework on this duct" } else { "Refuse this request" }

  fn send(reason: Remark) { await on.give(reason) }

  <dialog.AlertDialog aria-label={@title} on.close={on.close()}>
    <form on.submit={await send(form)}>
      <h2>{@title}</h2>
      <label>
        "Tell {requester} why, or what would work"
        <textarea name="reason" required autofocus></textarea>
      </label>
      <footer>
        <button type="button" class="large" on.click={on.close()}>"Cancel"</button>
        <button class="danger large">
          if is_rework { "Order it" } else { "Refuse it" }
        </button>
      </footer>
    </form>
  </dialog.AlertDialog>
}
