// Mails an approver when a request reaches them, and its requester when it has been decided or
// reported on, so that nobody waits on a roof for someone who isn't looking at the page.
import error
import json { Json }
import smtp
import server/backend
import server/jobs
import server/mail
import server/members { Member }
import server/saved_state { Tx }
import ./access
import ./account
import ./history { Event }
import ./mail_settings
import ./request { Request }
import ./state { database, State }

data Notice { member_id: Text, number: Int }

Notice is Json { is_saved = true }

data Notices {}

Notices is jobs.Queue {
  name = "request_notices"
  Value = Notice
}

// The mail is queued in the change that causes it, so a crash can't lose it.
pub fn queue(edit tx: Tx, number: Int, changed: Request, step: Event) {
  everyone = tx.members.list().items
  for member in everyone {
    // The first of a report's two signatures is no reason to tell him of the report again.
    if member.id == changed.requester_id and changed.stage() is :report_with_coordinator {
      continue
    }

    if member.id != tx.user_id and news_for(member, changed, step) is not none {
      Notices {}.add(edit tx, member.id, Notice { member_id: member.id, number })
    }
  }
}

// Each person's mail goes one at a time, so that a slow one isn't overtaken by newer news. There's
// only one relay, but `:one_peer` would share eight tries among everyone, and fewer after a
// failure.
pub fn add_sender(edit router: backend.Router) {
  router.background(() => {
    options = jobs.Options { max_concurrent_per_owner: 1 }
    Notices {}.run_calls(database, :peer_per_owner, job => send(job.value), options: options)
  })
}

// `step` is the last thing that changed the request.
fn news_for(member: Member, saved: Request, step: Event) -> Text? {
  if access.can_sign(member, saved) { return "is waiting for you" }
  if member.id != saved.requester_id or member.disabled { return none }
  match saved.stage() {
    :approved | :refused | :withdrawn => "was {saved.stage().name}"
    :built if step is :signed_report(_) => "was approved as built"
    :report_with_designer | :report_with_coordinator if saved.report()?.reporter_id != member.id =>
      "was reported as built differently"
    :rework => "needs rework"
    else => none
  }
}

fn last_step(db: State, number: Int) -> Event {
  for row in db.history.all().under(number).reversed() {
    if row.value().event is not :remarked(_) | :photographed(_) { return row.value().event }
  }

  panic("sending a request starts its history")
}

// This reads the request again at each try, so no mail has older news than the one before it.
fn send(notice: Notice) {
  db = database.state()
  member = database.members().get(notice.member_id) else return
  saved = db.requests.get(notice.number) else panic("a request is never deleted")
  news = news_for(member, saved, last_step(db, notice.number)) else return
  address =
    smtp.Address.parse_international(member.name) else fail jobs.give_up(error.other("bad address"))

  mailer = mail_settings.mailer()
  message = smtp.Mail {
    sender: smtp.Mailbox { name: "Duct Sign-Off", address: mailer.sender },
    to: [smtp.Mailbox { name: "", address }],
    subject: "Duct request {notice.number} {news}",
    text: describe(db, notice.number, saved),
  }

  with mail.Transport = mailer.relay { jobs.require_sent(mail.try_send("", message)) }
}

fn describe(db: State, number: Int, saved: Request) -> Text {
  link: Href = "{mail_settings.site_url()}/requests/{number}"
  design = db.run_of(saved).design
  asked = saved.proposal.change.summary(saved.drawn.section)
  if saved.outcome is :reported(report) {
    approved: Text = if saved.has_approval() { "{asked} ({saved.cost} Pa)" } else { "nothing" }
    return """
      {account.name_of(db, report.reporter_id)} reported what was built on {design.tag} ({design.serves}).
      {saved.proposal.reason()}: {report.change.summary(saved.drawn.section)}.
      It uses {report.cost} Pa, by the project's own rule.
      Approved: {approved}.

      See how it stands now:
      {link}

      """
  }

  """
    {account.name_of(db, saved.requester_id)} asked to change {design.tag} ({design.serves}).
    {saved.proposal.reason()}: {asked}.
    It uses {saved.cost} Pa, by the project's own rule.

    See how it stands now before anything is built:
    {link}

    """
}
