import calls { Edit }
import tasks
import server/scenarios { kill, start }
import ./account { signed_in }
import ./crew { Crew }
import ./fixtures { bends, flat_250_for_2m, office_run }
import ./main { play }
import ./people { id_of, invited }
import ./run { Design }
import ./runs

with scenarios

test "the designer's signature is enough for a duct that takes no new space" {
  play(() => {
    site = Crew()
    site.dana.send(site.approving(site.ask(flat_250_for_2m)))
    kill()
    start([])
    expect site.look_at(1).stage is :approved and site.left() == 25.2
    expect site.cole.send(site.approving(1)) fails e and e.message.contains("already approved")
  })
}

test "a duct that takes new space needs the designer and then the coordinator" {
  play(() => {
    site = Crew()
    number = site.ask(bends(2))
    expect site.cole.send(site.approving(number)) fails e and e.message.contains("designer first")
    site.dana.send(site.approving(number))
    expect site.look_at(number).stage is :with_coordinator and site.left() == 40
    expect invited("Dev", :designer).0.send(site.approving(number)) fails e and e.kind is :forbidden
    site.cole.send(site.approving(number))
    expect site.look_at(number).stage is :approved and site.left() == 31
  })
}

test "a fitter or an admin can't approve or refuse" {
  play(() => {
    site = Crew()
    number = site.ask(flat_250_for_2m)
    for person in [invited("Bo").0, signed_in("admin")] {
      expect person.send(site.approving(number)) fails e and e.kind is :forbidden
      expect person.send(site.refusing(number)) fails e and e.kind is :forbidden
    }
  })
}

test "nobody approves their own request or signs twice, even in a new role" {
  play(() => {
    (site, admin) = (Crew(), signed_in("admin"))
    (finns, danas) = (site.ask(bends(2)), site.dana.send(site.asking(flat_250_for_2m)))
    expect site.dana.send(site.approving(danas)) fails e and e.message.contains("your own")

    site.dana.send(site.approving(finns))
    for name in ["finn", "dana"] {
      admin.send(Server.people.set_role(id_of(admin, name), :coordinator))
    }

    expect site.finn.send(site.approving(finns)) fails e and e.message.contains("your own")
    expect site.dana.send(site.approving(finns)) fails e and e.message.contains("You signed")
  })
}

test "a refused change uses nothing, and can't be approved afterward" {
  play(() => {
    site = Crew()
    site.dana.send(site.approving(site.ask(bends(2))))
    site.cole.send(site.refusing(1))
    expect site.look_at(1).stage is :refused and site.left() == 40
    expect site.cole.send(site.approving(1)) fails e and e.message.contains("refused")
  })
}

test "a change may use the last of the allowance, and not a tenth of a pascal more" {
  play(() => {
    site = Crew()
    number = site.ask(flat_250_for_2m)
    _ = site.revise(Design { ..office_run, allowance: 14.7 })
    expect site.dana.send(site.approving(number)) fails e
      and e.message == "This change needs 14.8 Pa, but SA-01 has only 14.7 Pa left."
    _ = site.revise(Design { ..office_run, allowance: 14.8 })
    site.dana.send(site.approving(number))
    expect site.left() == 0
    expect site.revise(Design { ..office_run, allowance: 14.7 }) fails e
      and e.message == "Approved changes already use 14.8 Pa."
  })
}

test "of two final approvals that arrive together, only the one that fits is saved" {
  play(() => {
    site = Crew()
    coordinators = [copy site.cole, invited("Cara", :coordinator).0]
    for _ in 0..2 { site.dana.send(site.approving(site.ask(bends(6)))) }  // Each uses 27 of 40 Pa.
    approvals = [site.approving(1), site.approving(2)]
    simulate(only: [], () => {
      replies = tasks.map_index(2, i => coordinators[i].post_call(approvals[i]))
      expect replies.count(reply => reply.status() == 200) == 1
      expect replies.count(reply => reply.contains("has only 13.0 Pa left")) == 1
    })

    expect [1, 2].count(number => site.look_at(number).stage is :approved) == 1
    expect site.left() == 13
  })
}

test "if a final approval and a lower allowance arrive together, only one is saved" {
  play(() => {
    site = Crew()
    site.dana.send(site.approving(site.ask(bends(6))))  // This uses 27 Pa.
    lowering =
      Server.runs.revise(site.run_id, Edit.of(office_run, Design { ..office_run, allowance: 20 }))
    (approval, first) = (site.approving(1), each(0, 1))
    simulate(only: [], () => {
      replies = tasks.map_index(2, i => {
        if i == first { site.cole.post_call(approval) } else { site.dana.post_call(lowering) }
      })

      expect replies.count(reply => reply.status() == 200) == 1
      expect replies.count(
        reply => reply.contains("only 20.0 Pa left") or reply.contains("already use 27.0 Pa")
      ) == 1
    })

    expect site.left() == (if site.look_at(1).stage is :approved { 13 } else { 20 })
  })
}

test "an approval is counted once, even if the server crashes or its disk fails" {
  play(() => {
    site = Crew()
    approval = site.approving(site.ask(flat_250_for_2m))
    same_call = site.dana.with_header("idempotency-key", "k1")
    _ = simulate(() => same_call.post_call(approval))
    same_call.send(approval)
    expect site.left() == 25.2
  })
}
