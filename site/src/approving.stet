// An approver's four decisions. None is sent on dimensions that their screen hasn't shown.
//
// Each names the revision that they opened, until a stop tells them of another. This doesn't use
// `calls.deciding_on`, which would take an alteration that came with the answer to their remark for
// their own doing.
import calls { CallError, Seen }
import ../../src/raising { Raise }
import ../../src/request { Remark, Version }
import ../../src/requests { Summary }
import ../../src/signing
import ./stops { is_stop, last_told }

// What a designer is being asked about, whatever has since reached the screen behind the question.
pub data RaiseQuestion { version: Version, raise: Raise }

pub helper decisions_on(shown: Summary) {
  live told = last_told(shown.version.revision, first: shown.version.revision)
  var last_stopped: Version? = none

  pub fn approve() {
    claim before Server.signing.approve(sent) { has_been_shown(sent, shown) }

    seen = to_send(known_version())
    await Server.signing.approve(seen) catch error { fail counted(error, seen) }
  }

  pub fn refuse(reason: Remark) {
    claim before Server.signing.refuse(sent, _) { has_been_shown(sent, shown) }

    seen = to_send(known_version())
    await Server.signing.refuse(seen, reason) catch error { fail counted(error, seen) }
  }

  pub fn order_rework(reason: Remark) {
    claim before Server.signing.order_rework(sent, _) { has_been_shown(sent, shown) }

    seen = to_send(known_version())
    await Server.signing.order_rework(seen, reason) catch error { fail counted(error, seen) }
  }

  pub fn question_about(raise: Raise) -> RaiseQuestion {
    RaiseQuestion { version: known_version(), raise }
  }

  pub fn raise_and_approve(asked: RaiseQuestion) {
    seen = to_send(asked.version)
    await Server.raising.raise_and_approve(seen, asked.raise) catch error {
      fail counted(error, seen)
    }
  }

  // This is never ahead of the screen, even if that were to go back to an older result.
  fn known_version() -> Version {
    Version { ..shown.version, revision: min(@told.value, shown.version.revision) }
  }

  // Fails if the screen still has the version that was last stopped. They'd only be stopped again,
  // and told to check a screen that hasn't changed.
  fn to_send(version: Version) -> Seen<Version> {
    if @last_stopped == shown.version {
      fail calls.invalid(
        "That didn't go through, because this has changed since you saw it. The change hasn't reached your screen yet, so check your signal."
      )
    }

    // allow(unchecked-edit): A refresh doesn't move `told` or a question.
    Seen.of(version)
  }

  // Counts the failure if it's a stop, and gives it back to be shown.
  fn counted(take error: CallError, sent: Seen<Version>) -> CallError {
    if is_stop(error) {
      @last_stopped = sent.value
      @told.count_stop()
    }

    error
  }
}

// The server only takes a decision on the current revision. So if none is ahead of the screen,
// nobody decides on dimensions that they haven't been shown.
spec fn has_been_shown(sent: Seen<Version>, shown: Summary) -> Bool {
  sent.value.number == shown.version.number and sent.value.revision <= shown.version.revision
}
