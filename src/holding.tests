// The pressure that's held for open reports.
import calls { Seen }
import tasks
import test_tabs { css }
import server/scenarios { kill, start }
import ../share/duct { Change, Duct }
import ../share/proposal { Proposal }
import ./crew { Crew }
import ./fixtures { bends, flat_350, office_run, sized }
import ./main { play }
import ./people { invited }
import ./reporting
import ./run { Design }
import ./tabs { has_width }

with scenarios

test "a request keeps its approved pressure, and just the extra that its report needs is held" {
  play(() => {
    site = Crew.on_samples()
    number = site.get_approved(flat_350)
    site.report(number, sized(600, 250))
    expect site.totals() == (6.2, 7.0, 26.8)
    site.report(number, sized(650, 350))
    expect site.totals() == (6.2, 0, 33.8)

    // One report's saving doesn't pay for another's extra.
    site.report(site.get_approved(bends(1)), bends(2).change)
    expect site.totals() == (10.7, 4.5, 24.8) and site.at("SA-02").totals() == (0, 0, 25)
  })
}

test "a report can put a run over, and then approvals stand but no request is signed" {
  play(() => {
    site = Crew.on_samples()
    _ = site.go_over_with_one_waiting()
    kill()
    start([])
    expect site.totals() == (33.2, 15.2, -8.4) and site.look_at(2).stage is :approved
    expect site.dana.send(site.approving(3)) fails e
      and e.message == "This change needs 4.5 Pa, but SA-01 is already 8.4 Pa over."
    site.allow(52.8)
    expect site.dana.send(site.approving(3)) fails e and e.message.contains("only 4.4 Pa left")
    site.allow(52.9)
    site.dana.send(site.approving(3))
  })
}

test "a run that's over can be edited or given more, but not less than approved plus held" {
  play(() => {
    site = Crew.on_samples()
    _ = site.go_over_with_one_waiting()
    refusal = "Approved changes already use 33.2 Pa, and reports hold another 15.2 Pa."
    expect site.allow(39) fails e and e.message == refusal
    _ = site.revise(Design { ..site.design(), serves: "Studio" })
    site.allow(45)
    expect site.totals() == (33.2, 15.2, -3.4)
    site.allow(60)
    expect site.allow(48.3) fails e and e.message == refusal
    site.allow(48.4)
    expect site.left() == 0
  })
}

test "if a report and a final approval arrive together, the report is taken either way" {
  play(() => {
    site = Crew.on_samples()
    (flat, bent) = (site.get_approved(flat_350), site.ask(bends(7), fitter: invited("Fay").0))
    site.dana.send(site.approving(bent))
    (report, approval) = (site.reporting(flat, sized(600, 250)), site.approving(bent))
    finns_place = each(0, 1)
    simulate(only: [], () => {
      replies = tasks.map_index(2, i => {
        if i == finns_place { site.finn.post_call(report) } else { site.cole.post_call(approval) }
      })

      coles = replies[1 - finns_place]
      expect replies[finns_place].status() == 200
      if coles.status() == 200 {
        expect site.totals() == (37.7, 7.0, -4.7)
      } else {
        expect coles.contains("has only 26.8 Pa left") and site.totals() == (6.2, 7.0, 26.8)
      }
    })
  })
}

test "a report is held once, even if the server crashes or its disk fails" {
  play(() => {
    site = Crew.on_samples()
    report = site.reporting(site.get_approved(flat_350), sized(600, 250))
    same_call = site.finn.with_header("idempotency-key", "k1")
    _ = simulate(() => same_call.post_call(report))
    same_call.send(report)
    expect site.totals() == (6.2, 7.0, 26.8) and site.seen(1).value.revision == 2
  })
}

test "the gauges and the register show what's held, and take it off what's left" with test_tabs {
  play(() => {
    site = Crew()
    site.report(site.get_approved(flat_350), sized(600, 250))
    tab = site.finn.open_tab("/runs")
    expect tab.texts(css(".holding, .spare")) == ["7.0 Pa held on this run", "26.8 Pa left of 40.0"]
    tab.click("SA-01, Open office")
    expect tab.texts(css(".figures dt")) == ["Allowance", "Approved", "Held", "Left"]
    expect tab.texts(css(".figures dd")) == ["40.0 Pa", "6.2 Pa", "7.0 Pa", "26.8 Pa"]
    expect has_width(tab, ".on-hold", "17.5%") and tab.count(css(".waiting")) == 0

    tab.visit("/register")
    expect tab.texts(css("td .badge, .cost, .used, .held"))
      == ["Report with the designer", "13.2 Pa", "6.2 Pa", "7.0 Pa"]
    expect tab.texts(css("td p"))
      == ["600 × 250 for 1000 mm", "Approved: 600 × 350 for 1000 mm", "Steel beam"]

    tab.visit("/requests/1")
    expect tab.texts(css(".figures dd")) == ["0.0 Pa", "6.2 Pa", "7.0 Pa", "26.8 Pa"]
    tab.visit("/requests/{site.ask(bends(2))}")
    expect tab.texts(css(".figures dd")) == ["6.2 Pa", "9.0 Pa", "7.0 Pa", "17.8 Pa"]
  })
}

test "each gauge of a run that's over says how far, and an approval is still OK to build"
    with test_tabs {
  play(() => {
    site = Crew()
    tab = site.go_over_with_one_waiting().open_tab("/requests/2")
    expect tab.is_visible("OK to build")
    expect tab.texts(css(".figures dd")) == ["6.2 Pa", "27.0 Pa", "15.2 Pa", "8.4 Pa"]

    // Of 48.4 Pa, her 27.0 all fits, and so does 6.8 of what's held.
    expect has_width(tab, ".this", "55.78") and has_width(tab, ".on-hold", "14.04")
    expect has_width(tab, ".over", "17.35")

    addresses: List<Text> = [
      "/",
      "/requests/1",
      "/requests/2",
      "/requests/2/alter",
      "/requests/2/report",
      "/requests/3",
      "/runs",
      "/ask",
      "/runs/{site.run_id}",
      "/ask/{site.run_id}",
    ]

    for address in addresses {
      tab.visit(address)
      warnings = tab.texts(css("p.too-much"))
      expect warnings.size == tab.count(css(".bar")) and not warnings.is_empty()
      expect warnings.all(warning => warning == "This run is 8.4 Pa over its allowance.")
    }
  })
}

test "the largest report is taken and shown, on a run that has no allowance at all" with test_tabs {
  play(() => {
    site = Crew()
    design = site.revise(Design {
      ..office_run,
      duct: Duct { ..office_run.duct, airflow: 20_000 },
      allowance: 0,
    })

    change = Change {
      ..sized(100, 100),
      length: 30_000,
      bends_45: 8,
      bends_90: 8,
      added_length: 30_000,
    }

    seen = Seen.of(design.drawing())
    number = site.finn.send(Server.reporting.send_as_built(site.run_id, seen, Proposal { change }))
    expect site.left() < -38_000_000
    expect site.dana.open_tab("/requests/{number}")
      .is_visible("This run is {-site.left()} Pa over its allowance.")
  })
}
