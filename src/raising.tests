import calls { ExportCall }
import tasks
import server/scenarios
import ../share/proposal { Proposal }
import ./account { signed_in }
import ./crew { Crew }
import ./fixtures { bends, flat_350, sized }
import ./main { play }
import ./people { invited }
import ./requesting
import ./run { RunEvent }
import ./runs
import ./timeline

with scenarios

fn raising(site: Crew, number: Int, from: Pascals, to: Pascals) -> ExportCall<()> {
  Server.raising.raise_and_approve(site.seen(number), Raise { from, to })
}

// What has gone on the run's record since it was added.
fn changes(site: Crew) -> List<RunEvent> {
  site.finn.send(Server.runs.one(site.run_id)).record[1..].map(entry => entry.event)
}

fn is_untouched(site: Crew, number: Int) -> Bool {
  site.design().allowance == 40
    and changes(site).is_empty()
    and site.look_at(number).stage is :with_designer
}

test "a raise goes on its own run's record, and the request's history is as for Approve" {
  play(() => {
    site = Crew.on_samples()
    _ = site.nearly_fill()
    site.dana.send(raising(site, site.ask(flat_350), 40, 42.2))
    expect site.look_at(2).stage is :approved and site.totals() == (42.2, 0, 0)
    expect changes(site) == [:changed_allowance(40, 42.2)] and site.at("SA-02").left() == 25
    expect site.story(2) == ["Finn asked", "Dana approved it as ventilation designer"]
  })
}

test "any figures but the allowance and the least that fits are refused" {
  play(() => {
    site = Crew.on_samples()
    _ = site.nearly_fill()
    number = site.ask(flat_350)
    wrong: List<(Pascals, Pascals)> = [
      (40, 42.1), (40, 42.3), (40, 1_000), (40, 40), (40, -1), (39.9, 42.2), (42.2, 42.2),
    ]
    for (from, to) in wrong {
      expect site.dana.send(raising(site, number, from, to)) fails e
        and e.message.ends_with("nothing was saved. It now needs an allowance of 42.2 Pa.")
    }

    expect is_untouched(site, number)
  })
}

test "nothing is raised for a request that just fits, or a report that needs no extra" {
  play(() => {
    site = Crew.on_samples()
    fay = site.go_over_with_one_waiting()
    fay.send(site.reporting(2, bends(5).change))
    expect site.dana.send(raising(site, 2, 40, 48.4)) fails e and e.message.contains("now fits")
    site.allow(52.9)
    expect site.dana.send(raising(site, 3, 52.9, 52.9)) fails e and e.message.contains("now fits")
    expect changes(site) == [:changed_allowance(40, 52.9)]
  })
}

test "only a designer raises an allowance, on her turn, and not for her own request" {
  play(() => {
    site = Crew.on_samples()
    _ = site.nearly_fill()
    (finns, danas) = (site.ask(bends(2)), site.dana.send(site.asking(flat_350)))
    for person in [copy site.finn, copy site.cole, signed_in("admin")] {
      expect person.send(raising(site, finns, 40, 45)) fails e and e.kind is :forbidden
    }

    expect site.dana.send(raising(site, danas, 40, 42.2)) fails e and e.message.contains("your own")
    expect is_untouched(site, finns) and is_untouched(site, danas)

    site.dana.send(raising(site, finns, 40, 45))
    site.allow(40)
    expect site.cole.send(raising(site, finns, 40, 45)) fails e
      and e.message == "Only a ventilation designer can change a run."
    expect invited("Dev", :designer).0.send(raising(site, finns, 40, 45)) fails e
      and e.message == "This is waiting for a site coordinator."
    expect site.left() == 4 and site.look_at(finns).stage is :with_coordinator
  })
}

test "a report that takes new space still waits for the coordinator, with its extra held" {
  play(() => {
    site = Crew.on_samples()
    _ = site.nearly_fill()
    site.dana.send(raising(site, site.send_as_built(bends(2)), 40, 45))
    expect site.look_at(2).stage is :report_with_coordinator and site.totals() == (36, 9, 0)
    site.cole.send(site.approving(2))
    expect site.totals() == (45, 0, 0)
  })
}

test "a raise above the limit is refused" {
  play(() => {
    site = Crew.on_samples()
    _ = site.nearly_fill()
    number = site.ask(Proposal { change: sized(100, 100) })
    expect site.dana.send(raising(site, number, 40, site.look_at(number).cost + 36)) fails e
      and e.message.contains("above the limit of 1,000 Pa")
    expect site.dana.send(raising(site, number, 40, 1_000)) fails e
      and e.message.contains("nothing was saved")
    expect is_untouched(site, number)
  })
}

test "of two raises that arrive together, just one is saved, with its own signature" {
  play(() => {
    site = Crew.on_samples()
    _ = site.nearly_fill()
    designers = [copy site.dana, invited("Dev", :designer).0]
    raises = [
      raising(site, site.ask(flat_350), 40, 42.2),
      raising(site, site.ask(bends(2)), 40, 45),
    ]
    first = each(0, 1)
    simulate(only: [], () => {
      replies = tasks.map_index(2, i => designers[i].post_call(raises[(first + i) % 2]))
      expect replies.count(reply => reply.status() == 200) == 1
    })

    (flat_is_signed, bent_is_signed) =
      (site.look_at(2).designer is not none, site.look_at(3).designer is not none)
    expect flat_is_signed != bent_is_signed
    expect changes(site) == [:changed_allowance(40, if flat_is_signed { 42.2 } else { 45 })]
  })
}

test "a raise that arrives with a report, a withdrawal or an alteration is whole or not saved" {
  play(() => {
    site = Crew.on_samples()
    fay = site.nearly_fill()
    raise = raising(site, site.ask(flat_350), 40, 42.2)
    (rival, call, is_alteration) = each(
      (copy fay, site.reporting(1, sized(600, 100)), false),
      (copy fay, Server.requesting.withdraw(site.seen(1)), false),
      (copy site.finn, Server.requesting.alter(site.seen(2), bends(2)), true),
    )

    danas_place = each(0, 1)
    simulate(only: [], () => {
      replies = tasks.map_index(2, i => {
        if i == danas_place { site.dana.post_call(raise) } else { rival.post_call(call) }
      })

      is_saved = replies[danas_place].status() == 200
      due: List<RunEvent> = if is_saved { [:changed_allowance(40, 42.2)] } else { [] }
      expect changes(site) == due
      expect site.finn.send(Server.timeline.list(2)).any(item => item.name == "Dana") == is_saved

      // Finn is stopped if the approval came first, since he hasn't seen it.
      expect (replies[1 - danas_place].status() != 200) == (is_alteration and is_saved)
    })
  })
}

test "the raise and the signature are saved together and once, even in a crash or on a bad disk" {
  play(() => {
    site = Crew.on_samples()
    _ = site.nearly_fill()
    raise = raising(site, site.ask(flat_350), 40, 42.2)
    same_call = site.dana.with_header("idempotency-key", "k1")
    _ = simulate(() => same_call.post_call(raise))
    expect is_untouched(site, 2) or site.totals() == (42.2, 0, 0)
    same_call.send(raise)
    expect site.totals() == (42.2, 0, 0) and changes(site) == [:changed_allowance(40, 42.2)]
  })
}
