// The buttons for a request's requester, or for an admin. Each that saves something asks first, and
// sends the version that they were looking at. If it has changed since, they're told, and can press
// again.
import calls
import icons { Icon }
import widgets/dialog
import ../../src/reporting
import ../../src/requesting
import ../../src/requests { Summary }
import ./button_row { ButtonRow }

pub view RequesterButtons(shown: Summary) {
  live decision = calls.deciding_on(shown.version)

  action withdraw() {
    skip if running

    detail = if shown.stage is :approved {
      "Only do this if it hasn't been built. Its pressure goes back to the run."
    } else {
      "It can't be sent again afterward."
    }

    if await dialog.confirm(
      "Withdraw this request?",
      detail,
      accept: "Withdraw it",
      decline: "Keep it",
      is_destructive: true,
    ) {
      await Server.requesting.withdraw(@decision.seen)
    }
  }

  action mark_built() {
    skip if running

    detail = "It can't be altered or withdrawn afterward."
    if await dialog.confirm(
      "Is it built as approved?",
      detail,
      accept: "Yes, it's built",
      decline: "Not yet",
    ) {
      await Server.requesting.mark_built(@decision.seen)
    }
  }

  action put_right() {
    skip if running

    detail: Text = if shown.has_approval {
      "Only say so if it's now built as approved: {shown.proposal.change.summary(shown.drawn.section)}."
    } else {
      "Only say so if the duct is back as it's drawn. That withdraws this request."
    }

    if await dialog.confirm(
      "Has it been put right?",
      detail,
      accept: "Yes, it has",
      decline: "Not yet",
    ) {
      await Server.reporting.put_right(@decision.seen)
    }
  }

  <ButtonRow>
    if shown.my_actions.has(:mark_built) {
      <button class="primary large" on.click={mark_built()}>
        <Icon name={icons.hammer}/>"Mark as built"
      </button>
    }
    if shown.my_actions.has(:put_right) {
      <button class="large own-row" on.click={put_right()}>"It's been put right"</button>
    }
    if shown.my_actions.has(:report) {
      <a class="button large own-row" href="/requests/{shown.number}/report">"Built differently"</a>
    }
    if shown.my_actions.has(:alter) {
      <a class="button large" href="/requests/{shown.number}/alter">"Alter"</a>
    }
    if shown.my_actions.has(:withdraw) {
      <button class="large" on.click={withdraw()}>"Withdraw"</button>
    }
  </ButtonRow>
}
