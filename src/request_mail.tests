import server/scenarios { TestClient, checkpoint, kill, last_as_reply, set_peer, start, wait }
import ./account { signed_in }
import ./crew { Crew }
import ./fixtures { bends, flat_250_for_2m, flat_350, sized }
import ./inbox { counts, latest_for, subjects }
import ./main { play }
import ./people { id_of, invited }
import ./requesting
import ./timeline

with scenarios

const waiting = "Duct request 1 is waiting for you"

test "each approver is mailed in turn, and then the fitter" {
  play(() => {
    (site, since) = (Crew(), checkpoint())
    number = site.ask(bends(2))
    expect counts(since) == [0, 1, 0]
    site.dana.send(site.approving(number))
    expect counts(since) == [0, 1, 1]
    expect latest_for("cole", since) == "Duct request 1 is waiting for you"
    site.cole.send(site.approving(number))
    expect counts(since) == [1, 1, 1]
    expect latest_for("finn", since) == "Duct request 1 was approved"
  })
}

test "the fitter is mailed a refusal, with a link to it" {
  play(() => {
    (site, since) = (Crew(), checkpoint())
    site.dana.send(site.refusing(site.ask(flat_250_for_2m)))
    expect counts(since)[0] == 1 and latest_for("finn", since) == "Duct request 1 was refused"
    expect last_as_reply(since.outgoing_calls("MAIL finn@example.com"))
      .contains("https://app.example/requests/1")
  })
}

test "the fitter is mailed when an admin withdraws his change, and not when he does" {
  play(() => {
    (site, admin) = (Crew(), signed_in("admin"))
    (approved, unsigned, own) =
      (site.get_approved(bends(2)), site.ask(flat_250_for_2m), site.ask(flat_250_for_2m))
    wait(10s)
    since = checkpoint()
    admin.send(Server.requesting.withdraw(site.seen(approved)))
    expect subjects("finn", since) == ["Duct request 1 was withdrawn"]
    admin.send(Server.requesting.withdraw(site.seen(unsigned)))
    site.finn.send(Server.requesting.withdraw(site.seen(own)))
    expect counts(since) == [2, 0, 0]
      and latest_for("finn", since) == "Duct request 2 was withdrawn"
    expect subjects("admin", since).is_empty()
  })
}

test "an alteration is mailed to the designer with its new dimensions, and goes round again" {
  play(() => {
    site = Crew()
    _ = site.get_approved(bends(2))
    wait(10s)
    since = checkpoint()
    site.finn.send(Server.requesting.alter(site.seen(1), bends(4)))
    expect counts(since) == [0, 1, 0] and latest_for("dana", since) == waiting
    sent = last_as_reply(since.outgoing_calls("MAIL dana@example.com"))
    expect sent.contains("Finn asked to change SA-01 (Open office).")
    expect sent.contains("Pipework: 4 bends of 90°.") and sent.contains("It uses 18.0 Pa")
    site.dana.send(site.approving(1))
    expect counts(since) == [0, 1, 1]
  })
}

test "everyone in an approver's role is mailed once, apart from someone who has left" {
  play(() => {
    site = Crew()
    (_, _) = (invited("Dev", :designer), invited("Cara", :coordinator))
    signed_in("admin").send(Server.people.set_disabled(invited("Lee", :designer).1, true))
    since = checkpoint()
    _ = site.ask(bends(2))
    expect subjects("dev", since) == [waiting] and subjects("cara", since).is_empty()
    site.dana.send(site.approving(1))
    for name in ["dana", "dev", "cole", "cara"] { expect subjects(name, since) == [waiting] }
    expect subjects("lee", since).is_empty()
  })
}

test "nobody is asked by mail to sign their own request, even in a new role" {
  play(() => {
    (site, admin) = (Crew(), signed_in("admin"))
    (dev, _) = invited("Dev", :designer)
    since = checkpoint()
    _ = site.dana.send(site.asking(bends(2)))
    expect subjects("dev", since) == [waiting]
    admin.send(Server.people.set_role(id_of(admin, "dana"), :coordinator))
    dev.send(site.approving(1))
    expect counts(since) == [0, 0, 1] and subjects("dev", since) == [waiting]
  })
}

test "mail that's held up outlasts a crash, and doesn't bring an approval that has since ended" {
  play(() => {
    (site, admin) = (Crew(), signed_in("admin"))
    wait(10s)
    set_peer("smtp", :down)
    (withdrawn, altered) = (site.get_approved(flat_250_for_2m), site.get_approved(flat_250_for_2m))
    admin.send(Server.requesting.withdraw(site.seen(withdrawn)))
    site.finn.send(Server.requesting.alter(site.seen(altered), bends(2)))
    wait(10s)
    kill()
    since = checkpoint()
    set_peer("smtp", :ok)
    start([])
    wait(15m)

    // Each person had two mails waiting about that request, and both say how it stands now.
    expect subjects("finn", since) == ["Duct request 1 was withdrawn"; 2]
    expect subjects("dana", since) == ["Duct request 2 is waiting for you"; 2]
  })
}

test "a report is mailed to each approver in turn, and each decision on it to the fitter" {
  play(() => {
    site = Crew()
    _ = site.get_approved(flat_350)
    wait(10s)
    since = checkpoint()
    site.report(1, sized(650, 350))
    expect counts(since) == [0, 1, 0] and latest_for("dana", since) == waiting
    sent = last_as_reply(since.outgoing_calls("MAIL dana@example.com"))
    expect sent.contains("Finn reported what was built on SA-01 (Open office).")
    expect sent.contains("Steel beam: 650 × 350 for 1000 mm.") and sent.contains("It uses 5.3 Pa")
    expect sent.contains("Approved: 600 × 350 for 1000 mm (6.2 Pa).")

    site.dana.send(site.approving(1))
    expect counts(since) == [0, 1, 1]
    site.cole.send(site.ordering_rework(1))
    expect counts(since) == [1, 1, 1] and latest_for("finn", since) == "Duct request 1 needs rework"
    site.report(1, sized(600, 250))
    expect counts(since) == [1, 2, 1]
    site.dana.send(site.approving(1))
    expect counts(since) == [2, 2, 1]
    expect latest_for("finn", since) == "Duct request 1 was approved as built"
  })
}

test "an admin's putting it right is mailed if that withdraws it, and building it never is" {
  play(() => {
    (site, admin) = (Crew(), signed_in("admin"))
    (approved, unapproved) = (site.get_approved(flat_350), site.send_as_built(bends(2)))
    wait(10s)
    since = checkpoint()
    admin.send(Server.requesting.mark_built(site.seen(approved)))
    site.report(approved, sized(600, 250))
    for number in [approved, unapproved] { admin.send(site.putting_right(number)) }
    expect subjects("finn", since) == ["Duct request 2 was withdrawn"]
  })
}

test "the mail about a signed report isn't lost if a remark comes while it's held up" {
  play(() => {
    site = Crew()
    wait(10s)
    set_peer("smtp", :down)
    site.dana.send(site.approving(site.send_as_built(flat_350)))
    site.cole.send(Server.timeline.remark(1, "Ask first next time."))
    wait(10s)
    since = checkpoint()
    set_peer("smtp", :ok)
    wait(15m)
    expect subjects("finn", since) == ["Duct request 1 was approved as built"]
  })
}

const reported = "Duct request 1 was reported as built differently"

test "the fitter is mailed someone else's report, with who made it and both sizes, but not his own" {
  play(() => {
    site = Crew.on_samples()
    report = site.reporting(site.get_approved(flat_350), sized(600, 250))
    wait(10s)
    (since, is_own) = (checkpoint(), each(false, true))
    (if is_own { site.finn } else { signed_in("admin") }).send(report)
    expect subjects("dana", since) == [waiting]
    if is_own {
      expect counts(since) == [0, 1, 0]
      return
    }

    expect counts(since) == [1, 1, 0] and latest_for("finn", since) == reported
    sent = last_as_reply(since.outgoing_calls("MAIL finn@example.com"))
    expect sent.contains("Admin reported what was built on SA-01 (Level 4 open office).")
    expect sent.contains("Steel beam: 600 × 250 for 1000 mm.")
    expect sent.contains("Approved: 600 × 350 for 1000 mm (6.2 Pa).")
  })
}

test "the fitter is mailed once for each of an admin's reports, and not for a first signature" {
  play(() => {
    (site, admin) = (Crew(), signed_in("admin"))
    (number, since) = (site.send_as_built(bends(1)), checkpoint())
    admin.send(site.reporting(number, bends(2).change))
    site.dana.send(site.approving(number))
    expect subjects("finn", since) == [reported]
    admin.send(site.reporting(number, bends(3).change))
    expect subjects("finn", since) == [reported; 2]
  })
}

test "held-up mail about an admin's report outlasts a first signature, but not his own report" {
  play(() => {
    site = Crew()
    number = site.get_approved(flat_350)
    wait(10s)
    set_peer("smtp", :down)
    signed_in("admin").send(site.reporting(number, sized(650, 350)))
    is_replaced = each(false, true)
    if is_replaced { site.report(number, sized(650, 300)) }
    site.dana.send(site.approving(number))
    wait(10s)
    since = checkpoint()
    set_peer("smtp", :ok)
    wait(15m)
    due: List<Text> = if is_replaced { [] } else { [reported] }
    expect subjects("finn", since) == due
  })
}

// What can happen to request 1, starting from a report that's with Dana.
type Step = approve | order_rework | admins_report | own_report | put_right

fn take_step(site: Crew, admin: TestClient, step: Step) {
  flatter_still = sized(600, 340 - 10 * site.look_at(1).version.revision)
  _ = match step {
    :approve => site.dana.post_call(site.approving(1))
    :order_rework => site.dana.post_call(site.ordering_rework(1))
    :admins_report => admin.post_call(site.reporting(1, flatter_still))
    :own_report => site.finn.post_call(site.reporting(1, flatter_still))
    :put_right => admin.post_call(site.putting_right(1))
  }
}

// A mail says how its request stands as it sets out, so it's only older news if it's overtaken.
test "nobody's mail about a request sets out until the relay has taken their last" {
  play(() => {
    (site, admin) = (Crew(), signed_in("admin"))
    _ = site.send_as_built(flat_350)
    wait(10s)
    since = checkpoint()
    set_peer("smtp", :slow(12s))
    for _ in 0..2 {
      take_step(site, admin, Step.all[each(0..Step.all.size)])
      wait(2s)
    }

    take_step(site, admin, :admins_report)
    wait(1m)
    for name in ["finn", "dana"] {
      mails = since.outgoing_calls("MAIL {name}@example.com")
      for i in 1..mails.size { expect mails[i].at - mails[i - 1].at >= 12_000 }
    }
  })
}

test "mail goes at once, however much of other people's is slow or has failed" {
  play(() => {
    site = Crew()
    (designers, requests) = each((1, 10), (10, 1))
    for i in 1..designers { _ = invited("Dev{i}", :designer) }
    wait(10s)
    if each(false, true) { set_peer("smtp", :drop) } else { set_peer("smtp", :slow(50s)) }
    for _ in 0..requests { _ = site.ask(flat_350) }
    wait(2s)
    set_peer("smtp", :slow(50s), optional: true)
    wait(20s)

    since = checkpoint()
    set_peer("smtp", :ok)
    site.dana.send(site.refusing(1))
    wait(1s)
    expect since.outgoing_calls("MAIL finn@example.com").size == 1
  })
}
