// "Raise the allowance and approve", through the page.
import test_tabs { BrowserTab, css }
import server/scenarios { TestClient, checkpoint, kill, start, wait }
import ../share/duct { Pascals }
import ../share/proposal { Proposal }
import ./account { signed_in }
import ./crew { Crew }
import ./fixtures { bends, flat_350, sized }
import ./inbox { counts, latest_for }
import ./main { play }
import ./requesting
import ./tabs { buttons, says }

with scenarios, test_tabs

const raise = "Raise the allowance and approve"
const confirm = "Raise and approve"

// Presses the button, and reads the question.
fn ask_to_raise(tab: BrowserTab, to: Pascals, from: Pascals = 40) {
  tab.click(raise)
  expect tab.texts(css("dialog :is(h2, p)")) == [
    "Raise the allowance on SA-01?",
    "It would go from {from} to {to} Pa. Only do this if AHU-1 can spare that much.",
  ]
}

test "canceling changes nothing, and confirming raises the allowance and approves" {
  play(() => {
    site = Crew.on_samples()
    _ = site.nearly_fill()
    address = "/requests/{site.ask(flat_350)}"
    (finns_tab, danas_tab) = (site.finn.open_tab(address), site.dana.open_tab(address))
    wait(10s)
    since = checkpoint()
    expect buttons(danas_tab) == ["Approve", raise, "Refuse"] and danas_tab.is_disabled("Approve")
    ask_to_raise(danas_tab, 42.2)
    danas_tab.click("Cancel")
    expect counts(since) == [0, 0, 0] and site.totals() == (36, 0, 4)
    expect site.look_at(2).stage is :with_designer

    ask_to_raise(danas_tab, 42.2)
    danas_tab.click(confirm)
    expect says(finns_tab, ["OK to build", "Signed by Dana."])
    expect counts(since) == [1, 0, 0] and latest_for("finn", since) == "Duct request 2 was approved"
    if each(false, true) {
      kill()
      start([])
    }

    expect site.totals() == (42.2, 0, 0)
    expect site.record()[1..] == ["Dana changed the allowance from 40.0 to 42.2 Pa on Mar 1, 2027."]
  })
}

test "a request that takes new space goes on to the coordinator, and holds nothing meanwhile" {
  play(() => {
    site = Crew.on_samples()
    _ = site.nearly_fill()
    danas_tab = site.dana.open_tab("/requests/{site.ask(bends(2))}")
    wait(10s)
    since = checkpoint()
    ask_to_raise(danas_tab, 45)
    danas_tab.click(confirm)
    expect says(danas_tab, ["Don't build yet", "It's with Cole, as site coordinator."])
    expect site.totals() == (36, 0, 9) and counts(since) == [0, 0, 1]
    coles_tab = site.cole.open_tab("/requests/2")
    expect buttons(coles_tab) == ["Approve", "Refuse"]
    coles_tab.click("Approve")
    expect site.totals() == (45, 0, 0)
  })
}

test "a report needs just approved plus held" {
  play(() => {
    site = Crew.on_samples()
    _ = site.go_over()
    tab = site.dana.open_tab("/requests/1")
    expect buttons(tab) == ["Approve", raise, "Order rework"]
    ask_to_raise(tab, 48.4)
    tab.click(confirm)
    expect says(tab, ["Built", "Signed by Dana."]) and tab.is_visible("600 wide × 200 high")
    expect site.totals() == (48.4, 0, 0)
  })
}

test "a raise for a request covers what's held, so the report then needs only Approve" {
  play(() => {
    site = Crew.on_samples()
    fay = site.go_over()
    tab = site.dana.open_tab(
      "/requests/{site.ask(Proposal { change: sized(600, 380) }, fitter: fay)}"
    )
    ask_to_raise(tab, 53.5)
    tab.click(confirm)
    expect site.design().allowance == 53.5 and site.totals() == (38.3, 15.2, 0)
    tab.visit("/requests/1")
    expect buttons(tab) == ["Approve", "Order rework"]
    tab.click("Approve")
    expect site.totals() == (53.5, 0, 0)
  })
}

test "it isn't offered out of turn or on her own request, and above the limit she's told why" {
  play(() => {
    site = Crew.on_samples()
    _ = site.nearly_fill()
    tab = site.dana.open_tab("/requests/{site.dana.send(site.asking(flat_350))}")
    expect buttons(tab) == ["Alter", "Withdraw"]
    expect buttons(site.finn.open_tab("/requests/2")).is_empty()
    expect buttons(site.cole.open_tab("/requests/2")).is_empty()
    expect buttons(signed_in("admin").open_tab("/requests/2")) == ["Withdraw"]

    tab.visit("/requests/{site.ask(Proposal { change: sized(100, 100) })}")
    why = "This needs an allowance of 4355.4 Pa, which is above the limit of 1,000 Pa."
    expect buttons(tab) == ["Approve", why, "Refuse"]
  })
}

test "a coordinator who lacks pressure is told what to ask a designer for" {
  play(() => {
    site = Crew.on_samples()
    site.dana.send(site.approving(site.ask(bends(8))))
    _ = site.get_approved(flat_350)
    why = "Only a ventilation designer can raise the allowance. Ask one to make it 42.2 Pa."
    expect buttons(site.cole.open_tab("/requests/1")) == ["Approve", why, "Refuse"]
  })
}

// Leaves Dana's question open, about 42.2 Pa for Finn's request 2. Returns the crew, Fay and
// Dana's tab.
fn mid_question() -> (Crew, TestClient, BrowserTab) {
  site = Crew.on_samples()
  fay = site.nearly_fill()
  tab = site.dana.open_tab("/requests/{site.ask(flat_350)}")
  ask_to_raise(tab, 42.2)
  (site, fay, tab)
}

fn confirm_and_be_stopped(site: Crew, tab: BrowserTab, allowance: Pascals = 40) {
  wait(each(0s, 5s))  // The page may or may not have had the news.
  tab.click(confirm)
  expect tab.has_text(css("body"), "changed since")
  expect site.design().allowance == allowance and site.look_at(2).stage is :with_designer
}

test "she's stopped if more is held while she's being asked, and is then asked about that" {
  play(() => {
    (site, fay, tab) = mid_question()
    _ = site.send_as_built(bends(1), fitter: fay)
    confirm_and_be_stopped(site, tab)
    ask_to_raise(tab, 46.7)
    tab.click(confirm)
    expect site.totals() == (42.2, 4.5, 0)
  })
}

test "she's stopped if the request is altered while she's being asked, even at the same pressure" {
  play(() => {
    (site, _, tab) = mid_question()
    is_flatter = each(true, false)
    altered = if is_flatter {
      Proposal { change: sized(600, 300) }
    } else {
      Proposal { ..flat_350, obstacle: :pipe }
    }

    site.finn.send(Server.requesting.alter(site.seen(2), altered))
    confirm_and_be_stopped(site, tab)
    needed: Pascals = if is_flatter { 44.8 } else { 42.2 }
    ask_to_raise(tab, needed)
    tab.click(confirm)
    expect site.totals() == (needed, 0, 0)
  })
}

test "she's stopped if the allowance changes while she's being asked" {
  play(() => {
    (site, _, tab) = mid_question()
    site.allow(41)
    confirm_and_be_stopped(site, tab, allowance: 41)
    ask_to_raise(tab, 42.2, from: 41)
    tab.click(confirm)
    expect site.totals() == (42.2, 0, 0)
  })
}

test "she's stopped if pressure is freed while she's being asked, and Approve then works" {
  play(() => {
    (site, fay, tab) = mid_question()
    fay.send(Server.requesting.withdraw(site.seen(1)))
    confirm_and_be_stopped(site, tab)
    expect buttons(tab) == ["Approve", "Refuse"]
    tab.click("Approve")
    expect site.totals() == (6.2, 0, 33.8)
  })
}

test "she's told if the request is withdrawn while she's being asked, and nothing is raised" {
  play(() => {
    (site, _, tab) = mid_question()
    site.finn.send(Server.requesting.withdraw(site.seen(2)))
    wait(5s)
    tab.click(confirm)
    expect tab.is_visible("That request has been withdrawn.") and site.design().allowance == 40
  })
}

test "as with Approve, she's stopped once if the request was altered before she pressed" {
  play(() => {
    site = Crew.on_samples()
    _ = site.nearly_fill()
    tab = site.dana.open_tab("/requests/{site.ask(flat_350)}")
    site.finn.send(Server.requesting.alter(site.seen(2), Proposal { change: sized(600, 300) }))
    wait(5s)
    ask_to_raise(tab, 44.8)
    confirm_and_be_stopped(site, tab)
    ask_to_raise(tab, 44.8)
    tab.click(confirm)
    expect site.totals() == (44.8, 0, 0)
  })
}

test "a lost reply neither raises the allowance twice nor says that she was stopped" {
  play(() => {
    (site, _, tab) = mid_question()
    tab.set_network(:lost_reply(1))
    tab.click(confirm)
    wait(5s)
    expect says(tab, ["OK to build", "Signed by Dana."]) and site.record().size == 2
    expect tab.texts(css("[role=alert]")).all(said => said.is_blank())
  })
}
