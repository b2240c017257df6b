// Deciding on a screen that can't get the news.
import test_server
import test_tabs { BrowserTab, css }
import server/scenarios { becomes_true, wait }
import ../share/duct { Change }
import ../share/proposal { Proposal }
import ./crew { Crew }
import ./fixtures { flat_350, sized }
import ./main { play }
import ./requesting

with scenarios, test_tabs

// Dana opens request 1, and her live connection then goes silent.
fn open_and_go_silent(site: Crew) -> BrowserTab {
  tab = site.dana.open_tab("/requests/1")
  tab.set_network(:late_reply(10m), only: "/_calls/live")
  wait(3s)
  tab
}

// Presses still get through.
fn lose_news(tab: BrowserTab) {
  tab.set_network(:lost_request(test_server.every_time), only: "requests/dated", optional: true)
}

type Decision = approve | refuse

// She raises the allowance if that's what approving takes, and a report gets a rework order.
fn send_decision(tab: BrowserTab, decision: Decision) {
  if decision is :refuse {
    is_report = tab.is_visible("Order rework")
    tab.click(if is_report { "Order rework" } else { "Refuse" })
    tab.type("Tell Finn why, or what would work", "Not there.")
    tab.click(if is_report { "Order it" } else { "Refuse it" })
  } else if tab.is_disabled("Approve") {
    tab.click("Raise the allowance and approve")
    tab.click("Raise and approve")
  } else {
    tab.click("Approve")
  }
}

fn await_answer(tab: BrowserTab) {
  wait(5s)
  expect becomes_true(1m, () => tab.count(css("[aria-busy=true]")) == 0)
  if tab.is_visible("Cancel") { tab.click("Cancel") }
}

fn decide(tab: BrowserTab, decision: Decision) {
  send_decision(tab, decision)
  await_answer(tab)
}

// The first reply to her Approve is lost, its retry is stopped, and no news comes after that.
fn approve_as_signal_fails(tab: BrowserTab) {
  tab.set_network(:lost_reply(1))
  tab.click("Approve")
  lose_news(tab)
  expect becomes_true(20s, () => tab.has_text(css("body"), "has changed since"))
  expect not tab.is_visible("600 wide × 200 high")
}

// Her signal comes back, and she presses Approve no more than twice.
fn recover_and_approve(site: Crew, tab: BrowserTab) {
  tab.set_network(:ok)
  expect becomes_true(30s, () => tab.is_visible("600 wide × 200 high"))
  wait(1s)
  for _ in 0..2 {
    if site.look_at(1).stage.is_waiting() { decide(tab, :approve) }
  }

  expect site.look_at(1).stage is :approved | :built and site.totals().0 == 21.4
}

test "Approve and Refuse are stopped until an alteration is on the screen, however often she presses" {
  play(() => {
    site = Crew.on_samples()
    _ = site.ask(flat_350)
    tab = open_and_go_silent(site)
    site.finn.send(Server.requesting.alter(site.seen(1), Proposal { change: sized(600, 200) }))
    approve_as_signal_fails(tab)
    for decision in [Decision.approve, :approve, :approve, :refuse] {
      decide(tab, decision)
      expect site.left() == 40 and site.look_at(1).stage is :with_designer
      expect tab.is_visible("600 wide × 350 high")
    }

    recover_and_approve(site, tab)
    expect site.left() == 18.6
  })
}

test "once she's been stopped, she's told that the change hasn't reached her screen" {
  play(() => {
    site = Crew.on_samples()
    _ = site.ask(flat_350)
    tab = open_and_go_silent(site)
    site.finn.send(Server.requesting.alter(site.seen(1), Proposal { change: sized(600, 200) }))
    approve_as_signal_fails(tab)
    advice = "The change hasn't reached your screen yet, so check your signal."
    expect not tab.has_text(css("body"), advice)
    decide(tab, :approve)
    expect tab.has_text(css("body"), advice) and site.look_at(1).holders == ["Dana"]
  })
}

test "Approve and Order rework are stopped until a newer report is on the screen" {
  play(() => {
    site = Crew.on_samples()
    site.report(site.get_approved(flat_350), sized(600, 300))
    tab = open_and_go_silent(site)
    site.report(1, sized(600, 200))
    approve_as_signal_fails(tab)
    for _ in 0..2 {
      decide(tab, each(:approve, :refuse))
      expect site.look_at(1).stage is :report_with_designer and site.totals() == (6.2, 15.2, 18.6)
      expect tab.is_visible("600 wide × 300 high")
    }
  })
}

fn change_to(site: Crew, change: Change) {
  if site.look_at(1).stage.is_reported {
    site.report(1, change)
  } else {
    site.finn.send(Server.requesting.alter(site.seen(1), Proposal { change }))
  }
}

test "whatever the signal does, a decision is saved only on dimensions that were on the screen" {
  set_time_limit(5m)
  play(() => {
    site = Crew()
    site.allow(each(40, 0))
    _ = if each(false, true) { site.send_as_built(flat_350) } else { site.ask(flat_350) }
    tab = open_and_go_silent(site)
    change_to(site, sized(600, 200))
    tab.set_network(each(:ok, :lost_reply(1), :late_request(4s), :late_reply(4s)))
    decision: Decision = each(:approve, :refuse)
    send_decision(tab, decision)
    if each(false, true) {
      tab.set_network(:offline)
      wait(40s)
    }

    lose_news(tab)
    await_answer(tab)

    for next in [decision, :approve, :refuse] {
      if tab.is_visible("600 wide × 200 high") { break }
      decide(tab, next)
      expect site.look_at(1).stage.is_waiting()
    }

    expect site.look_at(1).stage.is_waiting()
    recover_and_approve(site, tab)
  })
}
