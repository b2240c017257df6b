// Making, deciding and closing a report, through the page.
import test_tabs { css }
import server/scenarios { wait }
import ../share/duct { Change }
import ./account { signed_in }
import ./crew { Crew }
import ./fixtures { bends, flat_350, sized }
import ./main { play }
import ./people { invited }
import ./tabs { buttons, press_each, report_with_dana, says }

with scenarios, test_tabs

test "a fitter reports a flatter duct with the large controls, and the designer signs it" {
  play(() => {
    site = Crew.on_samples()
    finns_tab = site.finn.open_tab("/requests/{site.get_approved(flat_350)}")
    press_each(finns_tab, ["Built differently", "Send to the designer", "Report it"])
    expect finns_tab.has_text(css("form"), "as it was approved")
      and not finns_tab.is_visible("Steel beam")
    press_each(finns_tab, ["Height: less", "Height: less"])
    expect finns_tab.texts(css(".figures dd")) == ["0.0 Pa", "6.2 Pa", "7.0 Pa", "26.8 Pa"]
    expect finns_tab.count(css(".suggestion")) == 0
    press_each(finns_tab, ["Send to the designer", "Report it"])
    expect says(finns_tab, report_with_dana)
      and buttons(finns_tab) == ["It's been put right", "Built differently"]

    danas_tab = site.dana.open_tab("/requests/1")
    expect buttons(danas_tab) == ["Approve", "Order rework"]
    danas_tab.click("Approve")
    expect says(finns_tab, ["Built", "Signed by Dana."])
      and finns_tab.is_visible("600 wide × 250 high")
    expect finns_tab.texts(css(".figures dd")) == ["0.0 Pa", "13.2 Pa", "26.8 Pa"]
  })
}

test "rework is ordered with a reason, and the fitter reports again or puts it right" {
  play(() => {
    site = Crew.on_samples()
    site.report(site.get_approved(flat_350), sized(600, 250))
    danas_tab = site.dana.open_tab("/requests/1")
    danas_tab.click("Order rework")
    danas_tab.type("Tell Finn why, or what would work", "Too noisy.")
    danas_tab.click("Order it")
    finns_tab = site.finn.open_tab("/requests/1")
    expect says(finns_tab, ["Rework ordered", "Dana ordered rework: Too noisy."])
    expect buttons(danas_tab).is_empty()

    press_each(finns_tab, ["Built differently", "Send to the designer", "Report it"])
    expect says(finns_tab, report_with_dana) and site.look_at(1).report?.change == sized(600, 250)
    press_each(finns_tab, ["It's been put right", "Not yet"])
    expect site.left() == 26.8
    press_each(finns_tab, ["It's been put right", "Yes, it has"])
    expect says(finns_tab, ["Built", "Signed by Dana."]) and site.left() == 33.8
  })
}

test "on a run that's over, the form takes a report, and just one with no extra can be approved" {
  play(() => {
    site = Crew.on_samples()
    fays_tab = site.go_over_with_one_waiting().open_tab("/requests/2/report")
    needs_extra = each(false, true)
    fays_tab.click(if needs_extra { "90° bends: more" } else { "90° bends: less" })
    expect fays_tab.has_text(css("form"), "more than this run has left") == needs_extra
    press_each(fays_tab, ["Send to the designer", "Report it"])
    expect [1, 2, 3].map(number => site.dana.open_tab("/requests/{number}").is_disabled("Approve"))
      == [true, needs_extra, true]
  })
}

test "a duct is sent as already built, and an admin's putting it right waits for Got it" {
  play(() => {
    site = Crew.on_samples()
    finns_tab = site.finn.open_tab("/ask/{site.run_id}")
    expect finns_tab.is_disabled("Already built")
    press_each(finns_tab, ["90° bends: more", "90° bends: more", "Already built", "Report it"])
    expect says(finns_tab, report_with_dana) and not finns_tab.is_visible("Withdraw")
    expect finns_tab.texts(css(".figures dd")) == ["0.0 Pa", "0.0 Pa", "9.0 Pa", "31.0 Pa"]

    finns_tab.click("Requests")
    press_each(signed_in("admin").open_tab("/requests/1"), ["It's been put right", "Yes, it has"])
    expect says(finns_tab, ["Don't build", "Admin withdrew it on Mar 1, 2027, 9:00 AM."])
    wait(1s)
    finns_tab.click("Got it")
    expect says(finns_tab, []) and site.left() == 40
  })
}

test "going back from Already built keeps the sizes, and Send then asks as usual" {
  play(() => {
    site = Crew.on_samples()
    tab = site.finn.open_tab("/ask/{site.run_id}")
    press_each(tab, ["Height: less", "Already built", "Go back"])
    if each(true, false) {
      tab.click("Send to the designer")
    } else {
      tab.press_in("Height", "enter")
    }

    expect site.look_at(1).stage is :with_designer and site.look_at(1).proposal == flat_350
  })
}

test "a decision is stopped once if the report was made again on the approver's open screen" {
  play(() => {
    site = Crew.on_samples()
    first = Change { ..flat_350.change, bends_90: 2 }
    site.report(site.get_approved(flat_350), first)
    site.dana.send(site.approving(1))
    tab = site.cole.open_tab("/requests/1")
    site.report(1, each(first, Change { ..flat_350.change, bends_45: 2 }))
    site.dana.send(site.approving(1))
    wait(each(0s, 5s))  // The page may or may not have had the news.

    approves = each(true, false)
    if not approves {
      tab.click("Order rework")
      tab.type("Tell Finn why, or what would work", "Not there.")
    }

    for is_stopped in [true, false] {
      tab.click(if approves { "Approve" } else { "Order it" })
      expect (site.look_at(1).stage is :report_with_coordinator) == is_stopped
      wait(1s)
    }
  })
}

test "a fitter is stopped once if rework is ordered while he's reporting again" {
  play(() => {
    site = Crew.on_samples()
    tab = site.finn.open_tab("/requests/{site.send_as_built(bends(2))}/report")
    site.dana.send(site.ordering_rework(1))
    wait(each(0s, 5s))
    for is_stopped in [true, false] {
      press_each(tab, ["Send to the designer", "Report it"])
      expect (site.look_at(1).stage is :rework) == is_stopped
    }
  })
}

test "a fitter is stopped once if an admin reports first, and his own sizes are then sent" {
  play(() => {
    site = Crew.on_samples()
    tab = site.finn.open_tab("/requests/{site.get_approved(flat_350)}/report")
    tab.click("Height: less")
    signed_in("admin").send(site.reporting(1, sized(650, 200)))
    wait(each(0s, 5s))
    for saved in [sized(650, 200), sized(600, 300)] {
      press_each(tab, ["Send to the designer", "Report it"])
      expect site.look_at(1).report?.change == saved
    }
  })
}

test "putting it right is stopped once if an admin has reported again" {
  play(() => {
    site = Crew.on_samples()
    tab = site.finn.open_tab("/requests/{site.get_approved(flat_350)}")
    press_each(tab, ["Built differently", "Height: less", "Send to the designer", "Report it"])
    signed_in("admin").send(site.reporting(1, sized(600, 200)))
    wait(each(0s, 5s))  // The page may or may not have had the news.
    tab.click("It's been put right")
    expect tab.is_visible("Only say so if it's now built as approved: 600 × 350 for 1000 mm.")
    tab.click("Yes, it has")
    expect tab.has_text(css("body"), "has changed since") and site.totals() == (6.2, 15.2, 18.6)

    wait(1s)
    press_each(tab, ["It's been put right", "Yes, it has"])
    expect site.look_at(1).stage is :built and site.totals() == (6.2, 0, 33.8)
  })
}

test "another fitter gets no report form, and nor does a request that doesn't exist" {
  play(() => {
    site = Crew.on_samples()
    tab = invited("Fay").0.open_tab("/requests/{site.get_approved(flat_350)}/report")
    expect tab.is_visible(
      "Only the person who asked or an admin can report on a request, once it's approved or built."
    )
    expect tab.count(css("form")) == 0
    tab.visit("/requests/9/report")
    expect tab.is_visible("There's no such request.") and tab.count(css("form")) == 0
  })
}
