// The first screen.
import test_tabs { BrowserTab, css }
import server/scenarios { becomes_true }
import ./account { signed_in }
import ./crew { Crew }
import ./fixtures { bends, flat_250_for_2m }
import ./main { play }
import ./requesting

with scenarios, test_tabs

fn numbers_in(tab: BrowserTab, group: Str) -> Text {
  tab.texts(css("#{group} .tile-top span")).join(" ").replace("Request ", "")
}

test "an admin loads the sample runs on a new site" {
  play(() => {
    tab = signed_in("admin").open_tab("/")
    tab.click("Load the sample runs")
    tab.click("Ask for a change")
    expect tab.count(css(".tile")) == 6
  })
}

test "each person's first screen has what they should sign, and their own open requests" {
  play(() => {
    site = Crew()
    (_, _, _) = (site.get_approved(flat_250_for_2m), site.ask(bends(1)), site.ask(bends(2)))
    site.dana.send(site.approving(site.ask(bends(3))))
    site.dana.send(site.refusing(site.ask(bends(4))))
    site.finn.send(Server.requesting.withdraw(site.seen(site.ask(bends(5)))))

    (finn, dana, cole) = (site.finn.open_tab("/"), site.dana.open_tab("/"), site.cole.open_tab("/"))
    expect numbers_in(finn, "mine") == "5 4 3 2 1" and not finn.is_visible("For you to sign")
    expect finn.texts(css(".cost")) == ["18.0 Pa", "13.5 Pa", "9.0 Pa", "4.5 Pa", "14.8 Pa"]
    expect finn.texts(css(".what"))[2..].join("; ")
      == "2 bends of 90°; 1 bend of 90°; 600 × 250 for 2000 mm"
    expect finn.count(css(".bar .this")) == 4  // The refused one takes nothing.
    expect finn.texts(css(".tone-go strong")) == ["OK to build"]
    expect finn.texts(css(".tone-stop strong")) == ["Don't build"]
    expect numbers_in(dana, "to-sign") == "2 3" and numbers_in(dana, "others") == "4"
    expect numbers_in(cole, "to-sign") == "4" and cole.title() == "(1) Requests"

    site.dana.send(site.approving(2))
    expect becomes_true(3s, () => numbers_in(cole, "to-sign") == "2 4")
  })
}
