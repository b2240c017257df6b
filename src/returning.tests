// Leaving a half-made form, and coming back to it.
import test_tabs { BrowserTab, css }
import server/scenarios { wait }
import ../share/duct { Change, Duct, Section }
import ./account { signed_in }
import ./crew { Crew }
import ./fixtures { flat_350, main_duct, sized }
import ./main { play }
import ./register
import ./requesting
import ./run { Design }

with scenarios, test_tabs

fn sizes(tab: BrowserTab) -> List<Text> {
  ["Width", "Height", "90° bends"].map(field => tab.value(field))
}

// Presses a button that sends the form, and answers any question.
fn send(tab: BrowserTab, button: Str = "Send to the designer") {
  wait(1s)
  tab.click(button)
  for yes in ["Report it", "Alter it"] {
    if tab.is_visible(yes) { tab.click(yes) }
  }
}

fn was_stopped(tab: BrowserTab) -> Bool { tab.has_text(css("form"), "has changed since") }

fn reload_or_go_back(tab: BrowserTab) {
  wait(3s)
  if each(true, false) {
    tab.reload()
  } else {
    tab.click("Runs")
    tab.back()
  }
}

const admins_report = Change { section: Section { width: 650, height: 350 }, bends_90: 2 }
const wider = Duct { ..main_duct, section: Section { width: 900, height: 400 } }

test "a report's form comes back with just his own sizes, and is stopped by the admin's report" {
  play(() => {
    site = Crew.on_samples()
    tab = site.finn.open_tab("/requests/{site.get_approved(flat_350)}")
    tab.click("Built differently")
    tab.click("Height: less")
    signed_in("admin").send(site.reporting(1, admins_report))
    reload_or_go_back(tab)
    expect sizes(tab) == ["600", "300", "0"]
    send(tab)
    expect site.totals().1 == 9.2 and was_stopped(tab)
    send(tab)
    expect site.totals().1 == 2.6 and site.look_at(1).report?.change == sized(600, 300)
  })
}

test "a new request's form comes back, and is stopped once if its run has been redrawn" {
  play(() => {
    site = Crew.on_samples()
    tab = site.finn.open_tab("/ask/{site.run_id}")
    tab.click("Height: less")
    was = site.design()
    now = site.revise(
      each(Design { ..was, duct: wider }, Design { ..was, tag: "SA-09", fan: "AHU-2" })
    )
    reload_or_go_back(tab)
    button = each("Send to the designer", "Already built")
    send(tab, button)
    expect site.look_at(1) fails e and e.kind is :not_found
    expect was_stopped(tab) and tab.has_text(css("form"), "It's now {now.tag}, from {now.fan}.")
    expect sizes(tab) == ["{now.duct.section.width}", "350", "0"]
    send(tab, button)
    expect site.look_at(1).proposal.change == sized(now.duct.section.width, 350)
    expect site.look_at(1).tag == now.tag
  })
}

test "a new request's form isn't stopped if nothing has changed, or only the allowance" {
  play(() => {
    site = Crew.on_samples()
    tab = site.finn.open_tab("/ask/{site.run_id}")
    tab.click("Height: less")
    if each(false, true) { site.allow(50) }
    reload_or_go_back(tab)
    expect sizes(tab) == ["600", "350", "0"]
    send(tab)
    expect site.look_at(1).proposal == flat_350
  })
}

test "each run's form has its own draft, and one that's discarded stays discarded" {
  play(() => {
    site = Crew.on_samples()
    tab = site.finn.open_tab("/ask/{site.run_id}")
    tab.click("Height: less")
    tab.visit("/ask/{site.at("SA-02").run_id}")
    expect tab.value("Height") == "300" and not tab.is_visible("Discard")
    if each(true, false) { tab.back() } else { tab.visit("/ask/{site.run_id}") }
    expect tab.value("Height") == "350"

    tab.reload()
    tab.click("Discard")
    expect tab.value("Height") == "400" and tab.is_disabled("Send to the designer")
    expect tab.is_visible("Change a size or add a bend to begin.")
    tab.reload()
    expect tab.value("Height") == "400" and not tab.is_visible("Discard")
  })
}

test "just his typing is quoted if his request is withdrawn while he's altering it" {
  play(() => {
    site = Crew.on_samples()
    tab = site.finn.open_tab("/requests/{site.ask(flat_350)}/alter")
    tab.click("Height: less")
    signed_in("admin").send(Server.requesting.withdraw(site.seen(1)))
    wait(3s)
    if each(false, true) { tab.reload() }
    expect tab.is_visible(
      "Only the person who asked can alter a request, and only until it's built, reported on or withdrawn."
    )
    expect tab.count(css("form")) == 0
    expect tab.screen().contains("hasn't been saved.\nHeight\n300\n[Discard]")
  })
}

type Form = ask | already_built | alter | report
type Way = staying | reload | back | link | closed_tab | other_tab

// Opens the form by its link.
fn open_form(tab: BrowserTab, form: Form) {
  if form is :ask | :already_built {
    for link in ["Requests", "Ask for a change", "SA-01, Open office"] { tab.click(link) }
  } else {
    tab.click("Requests")
    tab.click(css("a[href='/requests/1']"))
    tab.click(if form is :alter { "Alter" } else { "Built differently" })
  }
}

fn begin(site: Crew, form: Form) -> BrowserTab {
  if form is :alter { _ = site.ask(flat_350) }
  if form is :report { _ = site.get_approved(flat_350) }
  tab = site.finn.open_tab("/runs")
  open_form(tab, form)
  tab
}

// Someone else changes what the form is about.
fn overtake(site: Crew, form: Form) {
  match form {
    :ask | :already_built => _ = site.revise(Design { ..site.design(), duct: wider })
    :alter => site.dana.send(site.approving(1))
    :report => signed_in("admin").send(site.reporting(1, admins_report))
  }

  wait(3s)
}

// Returns the tab that has the form afterward.
fn leave_and_return(
  site: Crew,
  tab: BrowserTab,
  form: Form,
  way: Way,
  meanwhile: fn(),
) -> BrowserTab {
  wait(3s)
  address = tab.address()
  if way is :back | :link { tab.click("Runs") }
  if way is :closed_tab { tab.close() }
  meanwhile()
  match way {
    :staying => {}
    :reload => tab.reload()
    :back => tab.back()
    :link => open_form(tab, form)
    :closed_tab | :other_tab => {
      another = site.finn.open_tab(address)
      if another.is_visible("Continue here") { another.click("Continue here") }
      return another
    }
  }

  tab
}

// Returns whether it was saved, in which case it's with the sizes that the form showed.
fn is_sent(site: Crew, tab: BrowserTab, form: Form) -> Bool {
  wait(1s)
  shown = sizes(tab)
  before = site.finn.send(Server.register.all())
  send(tab, if form is :already_built { "Already built" } else { "Send to the designer" })
  if site.finn.send(Server.register.all()) == before {
    expect was_stopped(tab) and sizes(tab) == shown
    return false
  }

  saved = site.look_at(1).report?.change else site.look_at(1).proposal.change
  expect ["{saved.section.width}", "{saved.section.height}", "{saved.bends_90}"] == shown
  true
}

type Occasion = not_at_all | before_his_edit | before_leaving | while_away

test "however he comes back to any form, his first Send is stopped just if it's been overtaken" {
  set_time_limit(5m)
  play(() => {
    (site, form, way) = (Crew(), Form.all[each(0..4)], Way.all[each(0..6)])
    (tab, occasion) = (begin(site, form), Occasion.all[each(0..4)])
    if occasion is :before_his_edit { overtake(site, form) }
    tab.type("Height", "300")
    if occasion is :before_leaving { overtake(site, form) }
    back = leave_and_return(site, tab, form, way, () => {
      if occasion is :while_away { overtake(site, form) }
    })

    if form is :report { expect sizes(back) == ["600", "300", "0"] }
    if occasion is not :not_at_all { expect not is_sent(site, back, form) }
    expect back.value("Height") == "300" and is_sent(site, back, form)
  })
}

test "once he's been stopped, leaving and coming back doesn't stop him again" {
  play(() => {
    (site, form) = (Crew(), each(Form.ask, Form.alter, Form.report))
    tab = begin(site, form)
    tab.type("Height", "300")
    overtake(site, form)
    expect not is_sent(site, tab, form)
    back = leave_and_return(site, tab, form, each(:reload, :back, :link, :closed_tab), () => {})
    if form is :report { expect sizes(back) == ["600", "300", "0"] }
    expect is_sent(site, back, form)
  })
}

test "a form that he hadn't touched is the same one after a reload or Back, and new by a link" {
  play(() => {
    (site, form) = (Crew(), each(Form.ask, Form.alter, Form.report))
    (tab, way) = (begin(site, form), each(Way.reload, Way.back, Way.link))
    _ = leave_and_return(site, tab, form, way, () => overtake(site, form))
    expect not tab.is_visible("Discard")
    tab.type("Height", "300")
    if form is :report {
      expect sizes(tab) == if way is :link { ["650", "300", "2"] } else { ["600", "300", "0"] }
    }

    if way is not :link { expect not is_sent(site, tab, form) }
    expect is_sent(site, tab, form)
  })
}

test "a form that's been sent or canceled leaves nothing behind to stop the next" {
  play(() => {
    (site, form) = (Crew(), each(Form.alter, Form.report))
    tab = begin(site, form)
    address = tab.address()
    tab.type("Height", "300")
    if each(true, false) { expect is_sent(site, tab, form) } else { tab.click("Cancel") }
    overtake(site, form)
    tab.visit(address)
    expect not tab.is_visible("Discard")
    tab.type("Height", "250")
    if form is :report { expect sizes(tab) == ["650", "250", "2"] }
    expect is_sent(site, tab, form)
  })
}

test "the tab forgets a form once it's canceled or sent, even if he left before the answer came" {
  play(() => {
    (site, form) = (Crew(), each(Form.ask, Form.report))
    tab = begin(site, form)
    kept: Text = "begun {tab.address()}"
    tab.type("Height", "300")
    expect tab.stored(:session, kept) is not none
    if each(true, false) {
      tab.click("Cancel")
    } else {
      tab.set_network(:late_reply(3s))
      send(tab)
      tab.click("Your account")
      expect tab.address() == "/account"
    }

    wait(20s)
    expect tab.stored(:session, kept) is none
  })
}

test "a change that comes while he's being asked to confirm stops him too" {
  play(() => {
    (site, form) = (Crew(), each(Form.already_built, Form.report))
    tab = begin(site, form)
    tab.type("Height", "300")
    tab.click(if form is :report { "Send to the designer" } else { "Already built" })
    overtake(site, form)
    tab.click("Report it")
    expect tab.address() != "/requests/1" and is_sent(site, tab, form)
  })
}

test "a form whose Send was held up is stopped too, when he comes back to it" {
  play(() => {
    (site, form) = (Crew(), each(Form.ask, Form.alter, Form.report))
    tab = begin(site, form)
    tab.type("Height", "300")
    tab.set_network(:late_request(20s))
    send(tab)
    address = tab.address()
    tab.close()
    overtake(site, form)
    back = site.finn.open_tab(address)
    if form is :report { expect sizes(back) == ["600", "300", "0"] }
    expect not is_sent(site, back, form)
    wait(20s)
    expect is_sent(site, back, form)
  })
}

test "a run's form isn't saved unstopped over someone else's edit, however she comes back to it" {
  play(() => {
    site = Crew()
    tab = site.dana.open_tab("/runs/{site.run_id}/edit")
    tab.type("Spare fan pressure (Pa)", "50")
    is_overtaken = each(true, false)
    if is_overtaken { overtake(site, :ask) }
    reload_or_go_back(tab)
    wait(1s)
    tab.click("Save")
    expect site.design().allowance == if is_overtaken { 40 } else { 50 }
  })
}

test "a run's form quotes her typing if someone else edited the run while she was away" {
  play(() => {
    site = Crew()
    tab = site.dana.open_tab("/runs/{site.run_id}/edit")
    tab.type("Spare fan pressure (Pa)", "50")
    tab.click("Runs")
    overtake(site, :ask)
    tab.back()
    wait(1s)
    expect tab.value("Spare fan pressure (Pa)") == "40.0" and tab.screen().contains("“50”")
  })
}
