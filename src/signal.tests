// What the banner says when a screen loses its signal.
import test_server
import test_tabs { BrowserTab, css }
import server/scenarios { becomes_true, kill, move_clock, wait }
import ./account { signed_in }
import ./crew { Crew }
import ./fixtures { bends, flat_250_for_2m }
import ./main { play }
import ./requesting
import ./tabs { says }

with scenarios, test_tabs

fn headlines(tab: BrowserTab) -> List<Text> { tab.texts(css(".verdict strong")) }

fn is_unconfirmed(tab: BrowserTab) -> Bool {
  headlines(tab) == ["Check before you build"] and tab.count(css(".tone-go")) == 0
}

test "a screen with no signal stops saying OK to build, and then catches up" {
  play(() => {
    (site, admin) = (Crew(), signed_in("admin"))
    _ = site.get_approved(flat_250_for_2m)
    tab = site.finn.open_tab(each("/requests/1", "/"))
    expect headlines(tab) == ["OK to build"]
    tab.set_network(:offline)
    admin.send(Server.requesting.withdraw(site.seen(1)))
    wait(11s)
    expect is_unconfirmed(tab)

    wait(10m)
    tab.click("Dismiss")
    expect says(tab, [
      "Check before you build",
      "Signed by Dana.",
      "No signal since Mar 1, 2027, 9:00 AM, so this may have changed.",
    ])

    tab.set_network(:ok)
    detail = if tab.address() == "/" {
      "Admin withdrew it on Mar 1, 2027, 9:00 AM."
    } else {
      "This request was withdrawn."
    }

    expect says(tab, ["Don't build", detail])
  })
}

test "OK to build holds steady while there's a signal, and comes back with it" {
  play(() => {
    site = Crew()
    _ = site.get_approved(flat_250_for_2m)
    tab = site.finn.open_tab(each("/requests/1", "/"))
    expect not becomes_true(1m, () => headlines(tab) != ["OK to build"])
    tab.set_network(:offline)
    wait(1m)
    expect is_unconfirmed(tab)
    tab.set_network(:ok)
    expect says(tab, ["OK to build", "Signed by Dana."])
  })
}

test "a line that dies with no sign doesn't keep a withdrawal from the fitter" {
  play(() => {
    (site, admin) = (Crew(), signed_in("admin"))
    tab = site.finn.open_tab("/requests/{site.get_approved(flat_250_for_2m)}")
    tab.set_network(:late_reply(10m), only: "/_calls/live")
    wait(5s)
    admin.send(Server.requesting.withdraw(site.seen(1)))
    wait(8s)
    expect says(tab, ["Don't build", "This request was withdrawn."])
  })
}

test "a screen stops saying OK to build if the server is down" {
  play(() => {
    site = Crew()
    tab = site.finn.open_tab("/requests/{site.get_approved(flat_250_for_2m)}")
    kill()
    wait(11s)
    expect is_unconfirmed(tab)
  })
}

test "a phone that comes out of a pocket with no signal doesn't say OK to build" {
  play(() => {
    site = Crew()
    tab = site.finn.open_tab("/requests/{site.get_approved(flat_250_for_2m)}")
    tab.hide()
    tab.set_network(:offline)
    wait(10m)
    tab.show()
    expect is_unconfirmed(tab)
  })
}

test "Back doesn't bring an old OK to build with it" {
  play(() => {
    (site, admin) = (Crew(), signed_in("admin"))
    tab = site.finn.open_tab("/requests/{site.get_approved(flat_250_for_2m)}")
    tab.click(each("Requests", "Runs"))
    admin.send(Server.requesting.withdraw(site.seen(1)))
    wait(1m)
    tab.set_network(:offline)
    tab.back()
    expect tab.address() == "/requests/1" and is_unconfirmed(tab)
  })
}

test "with no signal, a waiting request still says not to build, and a final one needs no warning" {
  play(() => {
    site = Crew()
    site.finn.send(Server.requesting.withdraw(site.seen(site.ask(flat_250_for_2m))))
    withdrawn = site.finn.open_tab("/requests/1")
    waiting = site.finn.open_tab("/requests/{site.ask(bends(2))}")
    waiting.set_network(:offline)
    wait(1m)
    expect headlines(waiting) == ["Don't build yet"]
      and waiting.has_text(css(".verdict"), "No signal")
    expect says(withdrawn, ["Don't build", "This request was withdrawn."])
  })
}

test "an approval that's held up on its way doesn't say OK to build after a withdrawal" {
  play(() => {
    (site, admin) = (Crew(), signed_in("admin"))
    _ = site.get_approved(flat_250_for_2m)

    // He may or may not have seen a banner since the page was loaded.
    tab = site.finn.open_tab(each("/", "/runs"))
    tab.click("Register")
    tab.set_network(:late_reply(each(12s, 20s, 28s)), only: "requests/dated")
    tab.click(css("a[href='/requests/1']"))
    tab.set_network(:lost_request(test_server.every_time), only: "/_calls/")
    admin.send(Server.requesting.withdraw(site.seen(1)))
    expect not becomes_true(40s, () => headlines(tab) == ["OK to build"])
    expect is_unconfirmed(tab)
  })
}

test "the banner goes by the signal after the server's clock has been put right" {
  play(() => {
    site = Crew()
    tab = site.finn.open_tab("/requests/{site.get_approved(flat_250_for_2m)}")
    move_clock(each(-1h, -1m, -5s, 5s, 1m, 1h))
    wait(15s)
    expect not becomes_true(30s, () => headlines(tab) != ["OK to build"])
    tab.set_network(:offline)
    wait(11s)
    expect is_unconfirmed(tab)
  })
}

test "no screen stays green with no signal" {
  play(() => {
    (site, admin) = (Crew(), signed_in("admin"))
    _ = site.get_approved(flat_250_for_2m)
    tab = site.finn.open_tab(
      each(
        "/",
        "/register",
        "/requests/1",
        "/requests/1/alter",
        "/requests/1/report",
        "/runs",
        "/runs/{site.run_id}",
        "/ask",
        "/ask/{site.run_id}",
      )
    )
    tab.set_network(:offline)
    admin.send(Server.requesting.withdraw(site.seen(1)))
    wait(11s)
    expect tab.count(css(".tone-go")) == 0
  })
}
