import calls { Seen }
import test_tabs { css }
import server/scenarios { wait }
import ./crew { Crew }
import ./fixtures { bends, flat_250_for_2m, office_run }
import ./main { play }
import ./requesting
import ./run { Design }
import ./runs

test "the register has every request, and a run's screen has only its own"
    with scenarios, test_tabs {
  play(() => {
    site = Crew()
    tab = site.cole.open_tab("/register")
    expect tab.is_visible("Nobody has asked for a change yet.")

    _ = site.get_approved(flat_250_for_2m)
    site.finn.send(Server.requesting.withdraw(site.seen(site.get_approved(bends(2)))))
    other = Design { ..office_run, tag: "SA-02" }
    other_run = site.dana.send(Server.runs.add(other))
    _ = site.finn.send(Server.requesting.send(other_run, Seen.of(other.drawing()), bends(1)))
    wait(1s)
    expect tab.texts(css("td .badge")) == ["With the designer", "Withdrawn", "Approved"]
    expect tab.texts(css(".cost")) == ["4.5 Pa", "9.0 Pa", "14.8 Pa"]
    expect tab.texts(css(".used")) == ["0.0 Pa", "0.0 Pa", "14.8 Pa"]
    tab.type("Search", "beam")
    wait(1s)
    expect tab.texts(css(".row-link")) == ["1"]

    tab.visit("/runs/{other_run}")
    expect tab.texts(css(".row-link")) == ["3"]
    expect tab.texts(css(".figures dd")) == ["40.0 Pa", "0.0 Pa", "40.0 Pa"]
    tab.click("Request 3")
    expect tab.address() == "/requests/3"
  })
}
