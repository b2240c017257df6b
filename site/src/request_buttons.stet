// What this person can do with a request. Each button sends the version that they were looking at.
// If it has changed since, they're told, and can press again.
import calls { CallError, Seen }
import icons { Icon }
import widgets/dialog
import ../../src/raising { Raise }
import ../../src/request { Remark, Version }
import ../../src/requesting
import ../../src/requests { Summary }
import ../../src/signing
import ../../src/reporting

// What an approver is being asked about, whatever has since reached the screen behind the question.
data RaiseQuestion { version: Version, raise: Raise }

pub view RequestButtons(shown: Summary) {
  live decision = calls.deciding_on(shown.version)
  live fits = shown.shortfall == 0
  var is_refusing = false
  var question: RaiseQuestion? = none

  // `decision` would take an alteration that came with the answer to an approver's remark for their
  // own doing. So they decide on the revision that they opened, until they're told of another.
  var known_revision = shown.version.revision
  var outdated: Version? = none  // the last one that the server turned away
  var stops = 0

  // A stop only tells them of what's on the screen, whether or not it brought the news. This is a
  // task, since a handler keeps the `shown` that it began with.
  task catch_up {
    restart on @stops

    @known_revision = shown.version.revision
  }

  // With no reason to refuse, this approves. A report isn't refused, but gets a rework order.
  fn decide(refusal: Remark?) {
    // The server only takes a decision on the current revision. So if none is ahead of the screen,
    // nobody decides on dimensions that they haven't been shown.
    claim before Server.signing.approve(sent) { has_been_shown(sent, shown) }
    claim before Server.signing.refuse(sent, _) { has_been_shown(sent, shown) }
    claim before Server.signing.order_rework(sent, _) { has_been_shown(sent, shown) }

    check_has_news()

    // allow(unchecked-edit): A refresh doesn't move `known_revision`.
    seen = Seen.of(known_version())
    {
      match refusal {
        none => await Server.signing.approve(seen)
        some(reason) if shown.stage.is_reported => await Server.signing.order_rework(seen, reason)
        some(reason) => await Server.signing.refuse(seen, reason)
      }
    } catch error {
      note_stop(error, seen.value)
      fail error
    }
  }

  // This is never ahead of the screen, even if that were to go back to an older result.
  fn known_version() -> Version {
    Version { ..shown.version, revision: min(@known_revision, shown.version.revision) }
  }

  fn note_stop(error: CallError, sent: Version) {
    if error.code != "changed_elsewhere" { return }
    @outdated = sent
    @stops += 1
  }

  // They'd only be stopped again, and told to check a screen that hasn't changed.
  fn check_has_news() {
    if @outdated == shown.version {
      fail calls.invalid(
        "That didn't go through, because this has changed since you saw it. The change hasn't reached your screen yet, so check your signal."
      )
    }
  }

  fn ask_about(raise: Raise) {
    @question = RaiseQuestion { version: known_version(), raise }
  }

  action raise_and_approve() {
    skip if running

    asked = @question else return
    @question = none
    check_has_news()

    // allow(unchecked-edit): A refresh doesn't move `question`.
    await Server.raising.raise_and_approve(Seen.of(asked.version), asked.raise) catch error {
      note_stop(error, asked.version)
      fail error
    }
  }

  action withdraw() {
    skip if running

    detail = if shown.stage is :approved {
      "Only do this if it hasn't been built. Its pressure goes back to the run."
    } else {
      "It can't be sent again afterward."
    }

    if await dialog.confirm(
      "Withdraw this request?",
      detail,
      accept: "Withdraw it",
      decline: "Keep it",
      is_destructive: true,
    ) {
      await Server.requesting.withdraw(@decision.seen)
    }
  }

  action mark_built() {
    skip if running

    detail = "It can't be altered or withdrawn afterward."
    if await dialog.confirm(
      "Is it built as approved?",
      detail,
      accept: "Yes, it's built",
      decline: "Not yet",
    ) {
      await Server.requesting.mark_built(@decision.seen)
    }
  }

  action put_right() {
    skip if running

    detail: Text = if shown.has_approval {
      "Only say so if it's now built as approved: {shown.proposal.change.summary(shown.drawn.section)}."
    } else {
      "Only say so if the duct is back as it's drawn. That withdraws this request."
    }

    if await dialog.confirm(
      "Has it been put right?",
      detail,
      accept: "Yes, it has",
      decline: "Not yet",
    ) {
      await Server.reporting.put_right(@decision.seen)
    }
  }

  <div class="buttons">
    if shown.my_actions.has(:sign) {
      <button class="primary large" disabled={not @fits} on.click={await decide(refusal: none)}>
        <Icon name={icons.signature}/>"Approve"
      </button>
      if shown.my_raise is some(:available(raise)) {
        <button
          class="large own-row"
          disabled={raise_and_approve.running}
          on.click={ask_about(raise)}
        >
          "Raise the allowance and approve"
        </button>
      } else if shown.my_raise is some(:unavailable(reason)) {
        <p class="notice tone-wait own-row">{reason}</p>
      }
      <button class="large" on.click={@is_refusing = true}>
        if shown.stage.is_reported { "Order rework" } else { "Refuse" }
      </button>
    }
    if shown.my_actions.has(:mark_built) {
      <button class="primary large" on.click={mark_built()}>
        <Icon name={icons.hammer}/>"Mark as built"
      </button>
    }
    if shown.my_actions.has(:put_right) {
      <button class="large own-row" on.click={put_right()}>"It's been put right"</button>
    }
    if shown.my_actions.has(:report) {
      <a class="button large own-row" href="/requests/{shown.number}/report">"Built differently"</a>
    }
    if shown.my_actions.has(:alter) {
      <a class="button large" href="/requests/{shown.number}/alter">"Alter"</a>
    }
    if shown.my_actions.has(:withdraw) {
      <button class="large" on.click={withdraw()}>"Withdraw"</button>
    }
  </div>
  if @question is some(question) {
    <RaiseDialog
      tag={shown.tag}
      fan={shown.fan}
      raise={question.raise}
      on.confirm={raise_and_approve()}
      on.close={@question = none}
    />
  }
  if @is_refusing {
    <RefusalDialog
      requester={shown.requester}
      is_rework={shown.stage.is_reported}
      on.refuse={
        await decide(refusal: value)
        @is_refusing = false
      }
      on.close={@is_refusing = false}
    />
  }
}

spec fn has_been_shown(sent: Seen<Version>, shown: Summary) -> Bool {
  sent.value.number == shown.version.number and sent.value.revision <= shown.version.revision
}

// This isn't a `dialog.confirm`, which would go unanswered if a change took its button away.
view RaiseDialog(tag: Str, fan: Str, raise: Raise, on.confirm, on.close) {
  <dialog.AlertDialog aria-label="Raise the allowance" on.close={on.close()}>
    <form on.submit={on.confirm()}>
      <h2>"Raise the allowance on {tag}?"</h2>
      <p>
        "It would go from {raise.from} to {raise.to} Pa. Only do this if {fan} can spare that much."
      </p>
      <footer>
        <button type="button" class="large" on.click={on.close()}>"Cancel"</button>
        <button class="primary large">"Raise and approve"</button>
      </footer>
    </form>
  </dialog.AlertDialog>
}

view RefusalDialog(requester: Str, is_rework: Bool, on.refuse: Remark, on.close) {
  live title: Literal = if is_rework { "Order rework on this duct" } else { "Refuse this request" }

  fn send(reason: Remark) { await on.refuse(reason) }

  <dialog.AlertDialog aria-label={@title} on.close={on.close()}>
    <form on.submit={await send(form)}>
      <h2>{@title}</h2>
      <label>
        "Tell {requester} why, or what would work"
        <textarea name="reason" required autofocus></textarea>
      </label>
      <footer>
        <button type="button" class="large" on.click={on.close()}>"Cancel"</button>
        <button class="danger large">
          if is_rework { "Order it" } else { "Refuse it" }
        </button>
      </footer>
    </form>
  </dialog.AlertDialog>
}
