// What the screens show of a report.
import test_tabs { css }
import server/scenarios
import ../share/duct { Change }
import ./account { signed_in }
import ./crew { Crew }
import ./fixtures { bends, flat_350, sized }
import ./main { play }
import ./requesting
import ./tabs { report_with_dana, says }

with scenarios, test_tabs

test "an open report stays on its requester's first screen, and says who has it" {
  play(() => {
    site = Crew.on_samples()
    number = site.get_approved(flat_350)
    if each(false, true) {
      site.finn.send(Server.requesting.mark_built(site.seen(number)))
    }

    (finns_tab, danas_tab) = (site.finn.open_tab("/"), site.dana.open_tab("/"))
    signed_in("admin").send(site.reporting(number, sized(600, 250)))
    expect says(finns_tab, report_with_dana) and finns_tab.count(css(".tone-go")) == 0
    expect finns_tab.texts(css("#mine .what, #mine .cost"))
      == ["As built: 600 × 250 for 1000 mm", "13.2 Pa"]
    expect says(danas_tab, [
      "Your turn",
      "Admin's report is waiting for you, as ventilation designer.",
    ])
    expect danas_tab.count(css("#to-sign .tile")) == 1
    expect site.cole.open_tab("/").count(css("#others .tile")) == 1

    site.dana.send(site.approving(number))
    expect says(finns_tab, []) and says(danas_tab, [])
  })
}

test "a rework order is on the fitter's first screen in red, with who gave it and why" {
  play(() => {
    site = Crew.on_samples()
    _ = site.go_over_with_one_waiting()
    tab = site.finn.open_tab("/")
    stuck = "The run is 8.4 Pa over, so it needs a larger allowance before this can be signed."
    expect says(tab, report_with_dana + [stuck, "Don't build yet", report_with_dana[1], stuck])
    site.dana.send(site.ordering_rework(1))
    tab.reload()
    expect tab.texts(css("#mine .tone-stop :is(strong, p)"))
      == ["Rework ordered", "Dana ordered rework: It starves the office."]
    expect site.dana.open_tab("/").texts(css(".tile-top span")) == ["Request 3"]
  })
}

test "a request's screen has both sets of dimensions, and the report's own signatures" {
  play(() => {
    site = Crew.on_samples()
    site.report(site.get_approved(flat_350), sized(650, 350))
    tab = site.finn.open_tab("/requests/1")
    expect tab.texts(css("#reported :is(hgroup > *, dd)"))[..3]
      == ["As built: 5.3 Pa", "Reported by Finn.", "650 wide × 350 high"]
    expect tab.texts(css("#approved :is(hgroup > *, dd)"))[..3]
      == ["As approved: 6.2 Pa", "Signed by Dana.", "600 wide × 350 high"]
    expect tab.texts(css(".figures dd")) == ["0.0 Pa", "6.2 Pa", "0.0 Pa", "33.8 Pa"]
    expect tab.is_visible("As built: 5.3 Pa, no extra")
    expect tab.texts(css(".breakdown dd")) == ["5.1 Pa", "0.2 Pa"]
    expect tab.texts(css(".signatures p")) == ["Has it now", "Signs next, as it takes new space"]

    site.report(site.get_approved(bends(2)), sized(600, 250))
    tab.visit("/requests/2")
    expect tab.is_visible("As built: 13.2 Pa, 4.2 extra")
    expect tab.texts(css(".signatures p")) == ["Has it now", "Not needed, as it takes no new space"]

    site.dana.send(site.approving(site.send_as_built(bends(1))))
    tab.visit("/requests/3")
    expect tab.texts(css("#approved")) == ["Nothing was approved"]
    expect tab.texts(css(".figures dd")) == ["15.2 Pa", "0.0 Pa", "8.7 Pa", "16.1 Pa"]
    expect tab.texts(css(".signatures p")) == ["Dana, Mar 1, 2027, 9:00 AM", "Has it now"]
  })
}

test "every screen goes by the reported dimensions and pressure while a report is open" {
  play(() => {
    site = Crew.on_samples()
    site.report(site.get_approved(flat_350), Change { ..sized(650, 350), bends_90: 2 })
    tab = site.finn.open_tab("/")
    expect tab.texts(css(".what, .cost"))
      == ["As built: 650 × 350 for 1000 mm, 2 bends of 90°", "15.4 Pa"]

    tab.visit("/register")
    expect tab.texts(css(".cost, .used, .held")) == ["15.4 Pa", "6.2 Pa", "9.2 Pa"]

    tab.visit("/requests/1")
    expect tab.texts(css(".breakdown dd")) == ["5.1 Pa", "0.2 Pa", "10.1 Pa"]
    expect tab.texts(css(".signatures p")) == ["Has it now", "Signs next, as it takes new space"]

    tab.click("Built differently")
    expect ["Width", "Height", "90° bends"].map(field => tab.value(field)) == ["650", "350", "2"]
    expect tab.is_visible(
      "Sending this replaces the open report, and clears any signature or rework order on it."
    )
  })
}

test "a request on a run that's over tells everyone that it needs a larger allowance" {
  play(() => {
    site = Crew.on_samples()
    _ = site.go_over_with_one_waiting()
    over = "The run is 8.4 Pa over, so it needs a larger allowance before this can be signed."
    for person in [copy site.dana, copy site.finn, copy site.cole, signed_in("admin")] {
      for number in [1, 3] {
        expect person.open_tab("/requests/{number}").is_visible(over)
      }
    }
  })
}

test "a form says that the waiting requests won't all fit only once it has a change" {
  play(() => {
    site = Crew.on_samples()
    _ = site.go_over_with_one_waiting()
    tab = site.finn.open_tab("/ask/{site.run_id}")
    waiting = "Other requests on this run are waiting for 4.5 Pa."
    expect tab.texts(css(".waiting")) == [waiting]
    tab.click("90° bends: more")
    expect tab.texts(css(".waiting")) == ["{waiting} They won't all fit with this one."]
    tab.click("90° bends: less")
    expect tab.texts(css(".waiting")) == [waiting]
  })
}
