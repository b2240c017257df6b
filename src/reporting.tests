import server/scenarios
import ./account { signed_in }
import ./crew { Crew }
import ./main { play }
import ./people { invited }
import ./request { bends, flattening, sized }

with scenarios

test "a reported request can't be altered, withdrawn or marked as built" {
  play(() => {
    site = Crew.on_samples()
    number = site.get_approved(flattening)
    if each(false, true) {
      site.finn.send(Server.requesting.mark_built(site.seen(number)))
    }

    site.report(number, sized(600, 250))
    seen = site.seen(number)
    expect seen.value.stage is :report_with_designer and site.look_at(number).proposal == flattening
    for person in [site.finn, signed_in("admin")] {
      for call in [
        Server.requesting.alter(seen, bends(2)),
        Server.requesting.withdraw(seen),
        Server.requesting.mark_built(seen),
      ] {
        expect person.send(call) fails e and e.message.contains("has an open report")
      }
    }
  })
}

test "only its requester or an admin reports on a request" {
  play(() => {
    site = Crew.on_samples()
    call = site.reporting(site.get_approved(flattening), sized(600, 250))
    for person in [invited("Fay").0, site.dana, site.cole] {
      expect person.send(call) fails e and e.message == "That isn't your request."
    }

    signed_in("admin").send(call)
    expect site.finn.send(call) fails e and e.code == "changed_elsewhere"
  })
}

test "a report differs from both the approved and the drawn duct, even when it's made again" {
  play(() => {
    site = Crew.on_samples()
    (flat, bent) = (site.get_approved(flattening), site.get_approved(bends(2)))
    if each(false, true) { site.report(flat, sized(600, 250)) }
    expect site.report(flat, sized(600, 350)) fails e and e.message.contains("as it was approved")
    expect site.report(flat, sized(600, 400)) fails e and e.message.contains("as it's drawn")

    // A length only counts if there's a new size.
    expect site.report(bent, Change { ..bends(2).change, length: 2_000 }) fails e
      and e.message.contains("as it was approved")
    site.report(flat, Change { ..flattening.change, length: 2_000 })
  })
}

test "a waiting, refused or withdrawn request takes no report" {
  play(() => {
    site = Crew.on_samples()
    _ = site.ask(flattening)
    site.dana.send(site.approving(site.ask(bends(2))))
    site.dana.send(site.refusing(site.ask(flattening)))
    site.finn.send(Server.requesting.withdraw(site.seen(site.get_approved(flattening))))
    for number in 1..=4 {
      expect site.report(number, sized(600, 250)) fails e and e.kind is :forbidden
    }
  })
}
