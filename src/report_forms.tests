// Making, deciding and closing a report, through the page.
import test_tabs { BrowserTab, css }
import server/scenarios { wait }
import ../share/duct { Change }
import ./account { signed_in }
import ./crew { Crew }
import ./deciding { buttons }
import ./main { play }
import ./report_screens { with_dana }
import ./request { bends, flattening, sized }
import ./requests { says }

with scenarios, test_tabs

fn press(tab: BrowserTab, labels: List<Text>) {
  for label in labels { tab.click(label) }
}

test "a fitter reports a flatter duct with the large controls, and the designer signs it" {
  play(() => {
    site = Crew.on_samples()
    roof = site.finn.open_tab("/requests/{site.get_approved(flattening)}")
    press(roof, ["Built differently", "Send to the designer", "Report it"])
    expect roof.has_text(css("form"), "as it was approved") and not roof.is_visible("Steel beam")
    press(roof, ["Height: less", "Height: less"])
    expect roof.texts(css(".figures dd")) == ["0.0 Pa", "6.2 Pa", "7.0 Pa", "26.8 Pa"]
    expect roof.count(css(".suggestion")) == 0
    press(roof, ["Send to the designer", "Report it"])
    expect says(roof, with_dana) and buttons(roof) == ["It's been put right", "Built differently"]

    office = site.dana.open_tab("/requests/1")
    expect buttons(office) == ["Approve", "Order rework"]
    office.click("Approve")
    expect says(roof, ["Built", "Signed by Dana."]) and roof.is_visible("600 wide × 250 high")
    expect roof.texts(css(".figures dd")) == ["0.0 Pa", "13.2 Pa", "26.8 Pa"]
  })
}

test "rework is ordered with a reason, and the fitter reports again or puts it right" {
  play(() => {
    site = Crew.on_samples()
    site.report(site.get_approved(flattening), sized(600, 250))
    office = site.dana.open_tab("/requests/1")
    office.click("Order rework")
    office.type("Tell Finn why, or what would work", "Too noisy.")
    office.click("Order it")
    roof = site.finn.open_tab("/requests/1")
    expect says(roof, ["Rework ordered", "Dana ordered rework: Too noisy."])
    expect buttons(office).is_empty()

    press(roof, ["Built differently", "Send to the designer", "Report it"])
    expect says(roof, with_dana) and site.look_at(1).report?.change == sized(600, 250)
    press(roof, ["It's been put right", "Not yet"])
    expect site.left() == 26.8
    press(roof, ["It's been put right", "Yes, it has"])
    expect says(roof, ["Built", "Signed by Dana."]) and site.left() == 33.8
  })
}

test "on a run that's over, the form takes a report, and just one with no extra can be approved" {
  play(() => {
    site = Crew.on_samples()
    roof = site.go_over().finn.open_tab("/requests/2/report")
    needs_extra = each(false, true)
    roof.click(if needs_extra { "90° bends: more" } else { "90° bends: less" })
    expect roof.has_text(css("form"), "more than this run has left") == needs_extra
    press(roof, ["Send to the designer", "Report it"])
    expect [1, 2, 3].map(number => site.dana.open_tab("/requests/{number}").is_disabled("Approve"))
      == [true, needs_extra, true]
  })
}

test "a duct is sent as already built, and an admin's putting it right waits for Got it" {
  play(() => {
    site = Crew.on_samples()
    roof = site.finn.open_tab("/ask/{site.run_id}")
    expect roof.is_disabled("Already built")
    press(roof, ["90° bends: more", "90° bends: more", "Already built", "Report it"])
    expect says(roof, with_dana) and not roof.is_visible("Withdraw")
    expect roof.texts(css(".figures dd")) == ["0.0 Pa", "0.0 Pa", "9.0 Pa", "31.0 Pa"]

    roof.click("Requests")
    press(signed_in("admin").open_tab("/requests/1"), ["It's been put right", "Yes, it has"])
    expect says(roof, ["Don't build", "Admin withdrew it on Mar 1, 2027, 9:00 AM."])
    wait(1s)
    roof.click("Got it")
    expect says(roof, []) and site.left() == 40
  })
}

test "going back from Already built keeps the sizes, and Send then asks as usual" {
  play(() => {
    site = Crew.on_samples()
    tab = site.finn.open_tab("/ask/{site.run_id}")
    press(tab, ["Height: less", "Already built", "Go back"])
    if each(true, false) {
      tab.click("Send to the designer")
    } else {
      tab.press_in("Height", "enter")
    }

    expect site.look_at(1).stage is :with_designer and site.look_at(1).proposal == flattening
  })
}

test "a decision is stopped once if the report was made again on the approver's open screen" {
  play(() => {
    site = Crew.on_samples()
    first = Change { ..flattening.change, bends_90: 2 }
    site.report(site.get_approved(flattening), first)
    site.dana.send(site.approving(1))
    tab = site.cole.open_tab("/requests/1")
    site.report(1, each(first, Change { ..flattening.change, bends_45: 2 }))
    site.dana.send(site.approving(1))
    wait(each(0s, 5s))  // The page may or may not have had the news.

    approves = each(true, false)
    if not approves {
      tab.click("Order rework")
      tab.type("Tell Finn why, or what would work", "Not there.")
    }

    for is_stopped in [true, false] {
      tab.click(if approves { "Approve" } else { "Order it" })
      expect (site.look_at(1).stage is :report_with_coordinator) == is_stopped
      wait(1s)
    }
  })
}

test "a fitter is stopped once if rework is ordered while he's reporting again" {
  play(() => {
    site = Crew.on_samples()
    tab = site.finn.open_tab("/requests/{site.send_as_built(bends(2))}/report")
    site.dana.send(site.ordering_rework(1))
    wait(each(0s, 5s))
    for is_stopped in [true, false] {
      press(tab, ["Send to the designer", "Report it"])
      expect (site.look_at(1).stage is :rework) == is_stopped
    }
  })
}

test "a fitter is stopped once if an admin reports first, and his own sizes are then sent" {
  play(() => {
    site = Crew.on_samples()
    tab = site.finn.open_tab("/requests/{site.get_approved(flattening)}/report")
    tab.click("Height: less")
    signed_in("admin").send(site.reporting(1, sized(650, 200)))
    wait(each(0s, 5s))
    for saved in [sized(650, 200), sized(600, 300)] {
      press(tab, ["Send to the designer", "Report it"])
      expect site.look_at(1).report?.change == saved
    }
  })
}
