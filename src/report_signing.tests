// What the approvers can do with a report.
import server/scenarios { kill, start }
import ../share/duct { Change }
import ../share/roles { Role }
import ./account { signed_in }
import ./crew { Crew }
import ./fixtures { bends, flat_350, sized }
import ./main { play }
import ./people { id_of, invited }
import ./timeline

with scenarios

test "a signed report becomes what's approved and built, and the history has both sizes" {
  play(() => {
    site = Crew.on_samples()
    site.report(site.get_approved(flat_350), sized(600, 250))
    site.dana.send(site.approving(1))
    built = site.look_at(1)
    expect built.stage is :built and built.proposal.change == sized(600, 250)
    expect site.totals() == (13.2, 0, 26.8)
    expect site.finn.send(Server.timeline.list(1)).map(it => "{it.name} {it.did}. {it.detail}") == [
      "Finn asked. Steel beam: 600 × 350 for 1000 mm (6.2 Pa)",
      "Dana approved it as ventilation designer. ",
      "Finn reported it built differently. 600 × 250 for 1000 mm (13.2 Pa)",
      "Dana approved the report as ventilation designer. ",
    ]
  })
}

test "earlier signatures don't count for a report, and don't outlast it" {
  play(() => {
    site = Crew.on_samples()
    site.report(site.get_approved(bends(2)), bends(1).change)
    expect site.cole.send(site.approving(1)) fails e and e.message.contains("designer first")
    site.dana.send(site.approving(1))
    expect site.look_at(1).holders == ["Cole"] and site.totals() == (9, 0, 31)
    site.cole.send(site.approving(1))
    expect site.look_at(1).coordinator?.name == "Cole" and site.totals() == (4.5, 0, 35.5)

    site.report(1, sized(600, 250))
    invited("Dev", :designer).0.send(site.approving(1))
    expect site.look_at(1).designer?.name == "Dev" and site.look_at(1).coordinator is none
  })
}

test "a report that needs extra is signed once the run is within its allowance" {
  play(() => {
    site = Crew.on_samples()
    _ = site.go_over_with_one_waiting()
    expect site.dana.send(site.approving(1)) fails e
      and e.message == "With this report, SA-01 is 8.4 Pa over its allowance."
    site.allow(48.3)
    expect site.dana.send(site.approving(1)) fails e and e.message.contains("0.1 Pa over")
    site.allow(48.4)
    site.dana.send(site.approving(1))
    expect site.totals() == (48.4, 0, 0)
  })
}

test "a report can't be refused, and rework keeps it open and unsigned until it's made again" {
  play(() => {
    site = Crew.on_samples()
    site.report(site.get_approved(flat_350), sized(600, 250))
    expect site.dana.send(site.refusing(1)) fails e and e.message.contains("can't be refused")
    expect site.cole.send(site.ordering_rework(1)) fails e and e.kind is :forbidden
    expect site.dana.send(site.ordering_rework(site.ask(bends(1)))) fails e
      and e.message.contains("no open report")

    site.dana.send(site.ordering_rework(1))
    kill()
    start([])
    expect site.look_at(1).stage is :rework and site.totals() == (6.2, 7.0, 26.8)
    for call in [site.approving(1), site.ordering_rework(1)] {
      expect site.dana.send(call) fails e and e.message.contains("Rework has been ordered")
    }

    site.report(1, sized(600, 250))
    site.dana.send(site.approving(1))
    expect site.look_at(1).stage is :built
  })
}

test "reporting again clears the report's signature, and a late one isn't taken" {
  play(() => {
    site = Crew.on_samples()
    site.report(site.get_approved(flat_350), Change { ..flat_350.change, bends_90: 2 })
    site.dana.send(site.approving(1))
    late_approval = site.approving(1)
    expect site.totals().1 == 11.8
    site.report(1, Change { ..flat_350.change, bends_45: 2 })
    expect site.totals().1 == 5.9 and site.look_at(1).holders == ["Dana"]
    expect site.cole.send(late_approval) fails e and e.message.contains("designer first")
    site.dana.send(site.approving(1))
    expect site.cole.send(late_approval) fails e and e.code == "changed_elsewhere"
  })
}

test "nobody decides a report that they made, on their own request or twice, even in a new role" {
  play(() => {
    (site, admin, (ada, _)) = (Crew.on_samples(), signed_in("admin"), invited("Ada", :admin))
    ada.send(site.reporting(site.get_approved(flat_350), sized(600, 250)))
    ada.send(site.reporting(site.get_approved(flat_350), sized(650, 350)))
    site.dana.send(site.approving(2))
    for (name, role, number, reason) in [
      ("ada", Role.designer, 1, "that you made"),
      ("finn", :designer, 1, "your own"),
      ("ada", :coordinator, 2, "that you made"),
      ("finn", :coordinator, 2, "your own"),
      ("dana", :coordinator, 2, "You signed first"),
    ] {
      admin.send(Server.people.set_role(id_of(admin, name), role))
      for call in [site.approving(number), site.ordering_rework(number)] {
        expect signed_in(name).send(call) fails e and e.message.contains(reason)
      }
    }

    admin.send(Server.people.set_role(id_of(admin, "dana"), :designer))
    site.dana.send(each(site.approving(1), site.ordering_rework(1)))
  })
}
