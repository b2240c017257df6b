import tasks
import server/scenarios { kill, start }
import ../share/duct { Pascals }
import ./account { signed_in }
import ./crew { Crew }
import ./fixtures { bends, flat_350, sized }
import ./main { play }
import ./people { invited }
import ./requests

with scenarios

test "a reported request can't be altered, withdrawn or marked as built" {
  play(() => {
    site = Crew.on_samples()
    number = site.get_approved(flat_350)
    if each(false, true) {
      site.finn.send(Server.requesting.mark_built(site.seen(number)))
    }

    site.report(number, sized(600, 250))
    seen = site.seen(number)
    expect seen.value.stage is :report_with_designer and site.look_at(number).proposal == flat_350
    for person in [site.finn, signed_in("admin")] {
      for call in [
        Server.requesting.alter(seen, bends(2)),
        Server.requesting.withdraw(seen),
        Server.requesting.mark_built(seen),
      ] {
        expect person.send(call) fails e and e.message.contains("has an open report")
      }
    }
  })
}

test "only its requester or an admin reports on a request" {
  play(() => {
    site = Crew.on_samples()
    call = site.reporting(site.get_approved(flat_350), sized(600, 250))
    for person in [invited("Fay").0, site.dana, site.cole] {
      expect person.send(call) fails e and e.message == "That isn't your request."
    }

    signed_in("admin").send(call)
    expect site.finn.send(call) fails e and e.code == "changed_elsewhere"
  })
}

test "a report differs from both the approved and the drawn duct, even when it's made again" {
  play(() => {
    site = Crew.on_samples()
    (flat, bent) = (site.get_approved(flat_350), site.get_approved(bends(2)))
    if each(false, true) { site.report(flat, sized(600, 250)) }
    expect site.report(flat, sized(600, 350)) fails e and e.message.contains("as it was approved")
    expect site.report(flat, sized(600, 400)) fails e and e.message.contains("as it's drawn")

    // A length only counts if there's a new size.
    expect site.report(bent, Change { ..bends(2).change, length: 2_000 }) fails e
      and e.message.contains("as it was approved")
    site.report(flat, Change { ..flat_350.change, length: 2_000 })
  })
}

test "a waiting, refused or withdrawn request takes no report" {
  play(() => {
    site = Crew.on_samples()
    _ = site.ask(flat_350)
    site.dana.send(site.approving(site.ask(bends(2))))
    site.dana.send(site.refusing(site.ask(flat_350)))
    site.finn.send(Server.requesting.withdraw(site.seen(site.get_approved(flat_350))))
    for number in 1..=4 {
      expect site.report(number, sized(600, 250)) fails e and e.kind is :forbidden
    }
  })
}

test "a run that's over comes back by a report that needs no extra, and by rework that's done" {
  play(() => {
    site = Crew.on_samples()
    fay = site.go_over_with_one_waiting()
    site.dana.send(site.ordering_rework(1))
    kill()
    start([])
    expect site.left() == -8.4

    fay.send(site.reporting(2, bends(5).change))
    site.dana.send(site.approving(2))
    site.cole.send(site.approving(2))
    expect site.totals() == (28.7, 15.2, -3.9)

    for person in [fay, site.dana, site.cole] {
      expect person.send(site.putting_right(1)) fails e and e.kind is :forbidden
    }

    site.finn.send(site.putting_right(1))
    expect site.look_at(1).stage is :built and site.look_at(1).proposal == flat_350
    expect site.totals() == (28.7, 0, 11.3)
    expect site.story(1)[3..]
      == ["Dana ordered rework", "Finn said it's been put right, so it's built as approved"]
    expect site.finn.send(site.putting_right(1)) fails e and e.kind is :forbidden
    expect fay.send(site.putting_right(3)) fails e and e.message.contains("no open report")
  })
}

test "a request that's already built has nothing approved until its report is signed" {
  play(() => {
    site = Crew.on_samples()
    expect site.send_as_built(bends(0)) fails e and e.message.contains("as it's drawn")
    number = site.send_as_built(bends(2))
    expect site.finn.send(Server.requesting.withdraw(site.seen(number))) fails e
      and e.message.contains("has an open report")

    // There's no approved duct for this to differ from.
    site.report(number, bends(2).change)
    site.dana.send(site.approving(number))
    expect site.totals() == (0, 9, 31)
    site.cole.send(site.approving(number))
    expect site.look_at(number).stage is :built and site.totals() == (9, 0, 31)
    expect site.story(number) == [
      "Finn reported it already built",
      "Finn reported it again, which cleared any signature or rework order",
      "Dana approved the report as ventilation designer",
      "Cole approved the report as site coordinator",
    ]
  })
}

test "whoever puts right a request that has nothing approved has withdrawn it" {
  play(() => {
    (site, name) = (Crew.on_samples(), each("admin", "finn"))
    signed_in(name).send(site.putting_right(site.send_as_built(bends(2))))
    expect site.look_at(1).stage is :withdrawn and site.totals() == (0, 0, 40)
    expect site.story(1)[1].ends_with("said it's been put back as drawn, which withdrew it")
    withdrawers = site.finn.send(Server.requests.board()).withdrawn.map(shown => shown.withdrawer)
    expect withdrawers.join("") == if name == "admin" { "Admin" } else { "" }
  })
}

test "if a report is signed, made again and put right at the same time, only one is saved" {
  play(() => {
    site = Crew.on_samples()
    site.report(site.get_approved(flat_350), sized(600, 250))
    people = [copy site.dana, copy site.finn, signed_in("admin")]
    sent = [site.approving(1), site.reporting(1, sized(600, 200)), site.putting_right(1)]
    left: List<Pascals> = [26.8, 18.6, 33.8]
    simulate(only: [], () => {
      taken = tasks.map_index(3, i => people[i].post_call(sent[i]).status() == 200)
      expect taken == left.map(figure => site.left() == figure) and taken.has(true)
    })
  })
}
