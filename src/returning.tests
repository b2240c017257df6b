// Leaving a half-made form, and coming back to it.
import test_tabs { BrowserTab, css }
import server/scenarios { wait }
import ../share/duct { Change, Duct, Section }
import ./account { signed_in }
import ./crew { Crew }
import ./main { play }
import ./request { flattening, main_duct, sized }
import ./run { Design }

with scenarios, test_tabs

fn sizes(tab: BrowserTab) -> List<Text> {
  ["Width", "Height", "90° bends"].map(field => tab.value(field))
}

// Presses a button that sends the form, and answers any question.
fn send(tab: BrowserTab, button: Str = "Send to the designer") {
  wait(1s)
  tab.click(button)
  for yes in ["Report it", "Alter it"] {
    if tab.is_visible(yes) { tab.click(yes) }
  }
}

fn was_stopped(tab: BrowserTab) -> Bool { tab.has_text(css("form"), "has changed since") }

fn reload_or_go_back(tab: BrowserTab) {
  wait(3s)
  if each(true, false) {
    tab.reload()
  } else {
    tab.click("Runs")
    tab.back()
  }
}

const admins_report = Change { section: Section { width: 650, height: 350 }, bends_90: 2 }
const wider = Duct { ..main_duct, section: Section { width: 900, height: 400 } }

test "a report's form comes back with just his own sizes, and is stopped by the admin's report" {
  play(() => {
    site = Crew.on_samples()
    tab = site.finn.open_tab("/requests/{site.get_approved(flattening)}")
    tab.click("Built differently")
    tab.click("Height: less")
    signed_in("admin").send(site.reporting(1, admins_report))
    reload_or_go_back(tab)
    expect sizes(tab) == ["600", "300", "0"]
    send(tab)
    expect site.totals().1 == 9.2 and was_stopped(tab)
    send(tab)
    expect site.totals().1 == 2.6 and site.look_at(1).report?.change == sized(600, 300)
  })
}

test "a new request's form comes back, and is stopped once if its run has been redrawn" {
  play(() => {
    site = Crew.on_samples()
    tab = site.finn.open_tab("/ask/{site.run_id}")
    tab.click("Height: less")
    was = site.design()
    now = site.revise(
      each(Design { ..was, duct: wider }, Design { ..was, tag: "SA-09", fan: "AHU-2" })
    )
    reload_or_go_back(tab)
    button = each("Send to the designer", "Already built")
    send(tab, button)
    expect site.look_at(1) fails e and e.kind is :not_found
    expect was_stopped(tab) and tab.has_text(css("form"), "It's now {now.tag}, from {now.fan}.")
    expect sizes(tab) == ["{now.duct.section.width}", "350", "0"]
    send(tab, button)
    expect site.look_at(1).proposal.change == sized(now.duct.section.width, 350)
    expect site.look_at(1).tag == now.tag
  })
}

test "a new request's form isn't stopped if nothing has changed, or only the allowance" {
  play(() => {
    site = Crew.on_samples()
    tab = site.finn.open_tab("/ask/{site.run_id}")
    tab.click("Height: less")
    if each(false, true) { site.allow(50) }
    reload_or_go_back(tab)
    expect sizes(tab) == ["600", "350", "0"]
    send(tab)
    expect site.look_at(1).proposal == flattening
  })
}
