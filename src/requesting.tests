import calls { Seen }
import tasks
import server/scenarios { anonymous, kill, start }
import ../share/duct { Change, Section }
import ./account { signed_in }
import ./crew { Crew }
import ./fixtures { bends, flat_250_for_2m, main_duct, office_run }
import ./main { play }
import ./run { Design }
import ./runs
import ./timeline

test "a request is estimated by the server, and goes to the designer" with scenarios {
  play(() => {
    site = Crew()
    expect site.ask(flat_250_for_2m) == 1 and site.ask(bends(2)) == 2
    sent = site.look_at(1)
    expect sent.cost == 14.8 and sent.stage is :with_designer and sent.requester == "Finn"
    expect site.left() == 40
  })
}

test "a request has to change something, on a run that exists" with scenarios {
  play(() => {
    site = Crew()
    expect site.ask(bends(0)) fails e and e.message.contains("as it's drawn")
    undoing = Server.requesting.alter(site.seen(site.ask(flat_250_for_2m)), bends(0))
    expect site.finn.send(undoing) fails e and e.message.contains("as it's drawn")
    elsewhere = Server.requesting.send("nowhere", Seen.of(office_run.drawing()), flat_250_for_2m)
    expect site.finn.send(elsewhere) fails e and e.kind is :not_found
    expect anonymous().send(site.asking(flat_250_for_2m)) fails e and e.kind is :signed_out
  })
}

test "a request isn't sent for a run that has been redrawn since the fitter saw it" with scenarios {
  play(() => {
    site = Crew()
    _ = site.revise(Design { ..office_run, duct: Duct { ..main_duct, airflow: 2_000 } })
    expect site.ask(flat_250_for_2m) fails e and e.message.contains("just redrawn")
  })
}

test "a run that has a request keeps its size and airflow, and isn't removed" with scenarios {
  play(() => {
    site = Crew()
    _ = site.ask(flat_250_for_2m)
    expect site.revise(Design { ..office_run, duct: Duct { ..main_duct, airflow: 2_000 } }) fails e
      and e.message.contains("size and airflow are fixed")
    expect site.dana.send(Server.runs.remove(site.run_id, Seen.of(office_run))) fails e
      and e.message.contains("has requests")
    expect site.revise(Design { ..office_run, serves: "Studio" }).serves == "Studio"
  })
}

test "a request is saved once, even if it's sent again after the server is killed" with scenarios {
  play(() => {
    site = Crew()
    same_call = site.finn.with_header("idempotency-key", "k1")
    expect same_call.send(site.asking(flat_250_for_2m)) == 1
    kill()
    start([])
    expect same_call.send(site.asking(flat_250_for_2m)) == 1
    expect site.ask(bends(2)) == 2
  })
}

test "altering an approved change clears its signatures, and gives its pressure back"
    with scenarios {
  play(() => {
    site = Crew()
    number = site.get_approved(bends(2))
    expect site.finn.send(Server.requesting.alter(site.seen(number), bends(2))) fails e
      and e.message.contains("haven't altered")
    expect site.left() == 31
    site.finn.send(Server.requesting.alter(site.seen(number), bends(4)))
    expect site.look_at(number).stage is :with_designer and site.left() == 40
  })
}

test "an alteration is accepted just when it would read differently to an approver" with scenarios {
  play(() => {
    site = Crew()
    for first in [flat_250_for_2m, bends(2), Proposal { ..bends(2), place: "C4" }] {
      for second in near(first) {
        (number, other) = (site.ask(first), site.ask(second))
        reads_differently = wording(site, number) != wording(site, other)
        reply = site.finn.post_call(Server.requesting.alter(site.seen(number), second))
        expect (reply.status() == 200) == reads_differently
      }
    }
  })
}

// Each differs from `proposal` in at most one field.
fn near(proposal: Proposal) -> List<Proposal> {
  change = proposal.change
  changes = [
    Change { ..change, section: Section { ..change.section, width: 601 } },
    Change { ..change, section: Section { ..change.section, height: 251 } },
    Change { ..change, length: 1_500 },
    Change { ..change, bends_45: 1 },
    Change { ..change, bends_90: 1 },
    Change { ..change, added_length: 1 },
  ]

  changes.map(other => Proposal { ..proposal, change: other })
    + ["", " ", "\u{a0}", "C4", " C4 ", "C5"].map(place => Proposal { ..proposal, place })
    + [Proposal { ..proposal, obstacle: :other }]
}

fn wording(site: Crew, number: Int) -> Text {
  site.dana.send(Server.timeline.list(number))[0].detail
}

test "nobody signs for dimensions that they haven't seen, even if they're altered back"
    with scenarios {
  play(() => {
    site = Crew()
    late_approval = site.approving(site.ask(flat_250_for_2m))
    for proposal in [bends(2), flat_250_for_2m] {
      site.finn.send(Server.requesting.alter(site.seen(1), proposal))
      expect site.dana.send(late_approval) fails e and e.code == "changed_elsewhere"
    }
  })
}

test "if an alteration and an approval arrive together, only one is saved" with scenarios {
  play(() => {
    site = Crew()
    number = site.ask(flat_250_for_2m)
    people = [copy site.finn, copy site.dana]
    sent = [Server.requesting.alter(site.seen(number), bends(8)), site.approving(number)]
    simulate(only: [], () => {
      replies = tasks.map_index(2, i => people[i].post_call(sent[i]))
      expect replies.count(reply => reply.status() == 200) == 1
    })

    now = site.look_at(number)
    expect (now.stage is :approved) == (now.proposal == flat_250_for_2m)
    expect site.left() == (if now.stage is :approved { 25.2 } else { 40 })
  })
}

test "a withdrawn change gives its pressure back, and is over" with scenarios {
  play(() => {
    site = Crew()
    (approved, waiting) = (site.get_approved(flat_250_for_2m), site.ask(flat_250_for_2m))
    late_approval = site.approving(waiting)
    site.finn.send(Server.requesting.withdraw(site.seen(approved)))
    signed_in("admin").send(Server.requesting.withdraw(site.seen(waiting)))
    expect site.dana.send(late_approval) fails e and e.message.contains("withdrawn")
    expect site.finn.send(Server.requesting.alter(site.seen(approved), bends(2))) fails e
      and e.message.contains("withdrawn")
    expect site.left() == 40
  })
}

test "only an approved change is built, and it then keeps its pressure" with scenarios {
  play(() => {
    site = Crew()
    expect site.finn.send(
      Server.requesting.mark_built(site.seen(site.ask(flat_250_for_2m)))
    ) fails e and e.message.contains("isn't approved")
    number = site.get_approved(bends(2))
    site.finn.send(Server.requesting.mark_built(site.seen(number)))
    seen = site.seen(number)
    for call in [Server.requesting.withdraw(seen), Server.requesting.alter(seen, flat_250_for_2m)] {
      expect site.finn.send(call) fails e and e.message.contains("has been built")
    }

    expect site.left() == 31
  })
}

test "nobody else alters a request, and only an admin closes it" with scenarios {
  play(() => {
    site = Crew()
    seen = site.seen(site.get_approved(flat_250_for_2m))
    altering = Server.requesting.alter(seen, bends(2))
    expect signed_in("admin").send(altering) fails e and e.kind is :forbidden
    for call in [altering, Server.requesting.withdraw(seen), Server.requesting.mark_built(seen)] {
      expect site.dana.send(call) fails e and e.kind is :forbidden
    }
  })
}
