// What a request's screen shows.
import test_tabs { BrowserTab, css }
import server/scenarios { becomes_true }
import ./account { signed_in }
import ./crew { Crew }
import ./main { play }
import ./people { invited }
import ./request { bends, flatter }

with scenarios, test_tabs

// Waits for the banner to have these lines, as it should soon after someone else has acted.
pub fn says(tab: BrowserTab, lines: List<Text>) -> Bool {
  becomes_true(3s, () => tab.texts(css(".verdict strong, .verdict p")) == lines)
}

test "the fitter's open screen says who has his request, and then that he may build" {
  play(() => {
    site = Crew()
    tab = site.finn.open_tab("/requests/{site.ask(bends(2))}")
    expect says(tab, ["Don't build yet", "It's with Dana, as ventilation designer."])
    expect tab.texts(css(".signatures p")) == ["Has it now", "Signs next, as it takes new space"]
    site.dana.send(site.approving(1))
    expect says(tab, ["Don't build yet", "It's with Cole, as site coordinator."])
    site.cole.send(site.approving(1))
    expect says(tab, ["OK to build", "Signed by Dana and Cole."])
    expect tab.texts(css(".figures dd")) == ["0.0 Pa", "9.0 Pa", "31.0 Pa"]
  })
}

test "only people who could sign it now are named as having a request" {
  play(() => {
    (site, admin) = (Crew(), signed_in("admin"))
    admin.send(Server.people.invite("Newcomer", "new@example.com", :designer))
    tab = site.dana.open_tab("/requests/{site.dana.send(site.asking(flatter))}")
    nobody = "There's no ventilation designer who can sign it. Ask an admin."
    expect says(tab, ["Don't build yet", nobody])
    (_, dev_id) = invited("Dev", :designer)
    expect says(tab, ["Don't build yet", "It's with Dev, as ventilation designer."])
    expect site.look_at(site.ask(flatter)).holders == ["Dana", "Dev"]
    admin.send(Server.people.set_disabled(dev_id, true))
    expect says(tab, ["Don't build yet", nobody])
  })
}

test "the gauge puts a change beside the approved ones, and shows when it stops fitting" {
  play(() => {
    site = Crew()
    (_, mine, rival) = (site.get_approved(bends(2)), site.ask(bends(4)), site.ask(flatter))
    tab = site.finn.open_tab("/requests/{mine}")
    expect tab.texts(css(".figures dd")) == ["9.0 Pa", "18.0 Pa", "13.0 Pa"]
    expect has_width(tab, ".taken", "22.5%") and has_width(tab, ".this", "45%")
    expect tab.has_text(css(".waiting"), "14.8 Pa. They won't all fit")

    site.dana.send(site.approving(rival))
    expect becomes_true(3s, () => tab.is_visible("Over by"))
    expect tab.texts(css(".figures dd")) == ["23.8 Pa", "18.0 Pa", "1.8 Pa"]
    expect has_width(tab, ".this", "38.75") and has_width(tab, ".over", "4.30")  // of 41.8 Pa
    expect tab.has_text(css(".verdict"), "It's 1.8 Pa over")
  })
}

fn has_width(tab: BrowserTab, block: Str, width: Str) -> Bool {
  (tab.attribute(css(".bar {block}"), "style") else "").contains("width: {width}")
}

test "a refused request says who refused it and why, and shows no pressure used" {
  play(() => {
    site = Crew()
    site.dana.send(site.refusing(site.ask(flatter)))
    tab = site.finn.open_tab("/requests/1")
    expect says(tab, ["Don't build", "Dana refused it: It blocks the walkway."])
    expect tab.texts(css(".figures dd")) == ["0.0 Pa", "0.0 Pa", "40.0 Pa"]
  })
}
