// What a request's screen shows.
import test_tabs { BrowserTab, css }
import server/scenarios { becomes_true }
import ../share/duct { Change, Section }
import ../share/proposal { Proposal }
import ./account { signed_in }
import ./crew { Crew }
import ./fixtures { bends, flat_250_for_2m }
import ./main { play }
import ./people { invited }
import ./tabs { has_width, says }

with scenarios, test_tabs

test "the fitter's open screen says who has his request, and then that he may build" {
  play(() => {
    site = Crew()
    tab = site.finn.open_tab("/requests/{site.ask(bends(2))}")
    expect says(tab, ["Don't build yet", "It's with Dana, as ventilation designer."])
    expect tab.texts(css(".signatures p")) == ["Has it now", "Signs next, as it takes new space"]
    site.dana.send(site.approving(1))
    expect says(tab, ["Don't build yet", "It's with Cole, as site coordinator."])
    site.cole.send(site.approving(1))
    expect says(tab, ["OK to build", "Signed by Dana and Cole."])
    expect tab.texts(css(".figures dd")) == ["0.0 Pa", "9.0 Pa", "31.0 Pa"]
  })
}

test "only people who could sign it now are named as having a request" {
  play(() => {
    (site, admin) = (Crew(), signed_in("admin"))
    admin.send(Server.people.invite("Newcomer", "new@example.com", :designer))
    tab = site.dana.open_tab("/requests/{site.dana.send(site.asking(flat_250_for_2m))}")
    nobody = "There's no ventilation designer who can sign it. Ask an admin."
    expect says(tab, ["Don't build yet", nobody])
    (_, dev_id) = invited("Dev", :designer)
    expect says(tab, ["Don't build yet", "It's with Dev, as ventilation designer."])
    expect site.look_at(site.ask(flat_250_for_2m)).holders == ["Dana", "Dev"]
    admin.send(Server.people.set_disabled(dev_id, true))
    expect says(tab, ["Don't build yet", nobody])
  })
}

test "the gauge puts a change beside the approved ones, and shows when it stops fitting" {
  play(() => {
    site = Crew()
    (_, mine, rival) = (site.get_approved(bends(2)), site.ask(bends(4)), site.ask(flat_250_for_2m))
    tab = site.finn.open_tab("/requests/{mine}")
    expect tab.texts(css(".figures dd")) == ["9.0 Pa", "18.0 Pa", "13.0 Pa"]
    expect has_width(tab, ".taken", "22.5%") and has_width(tab, ".this", "45%")
    expect tab.has_text(css(".waiting"), "14.8 Pa. They won't all fit")

    site.dana.send(site.approving(rival))
    expect becomes_true(3s, () => tab.is_visible("Over by"))
    expect tab.texts(css(".figures dd")) == ["23.8 Pa", "18.0 Pa", "1.8 Pa"]
    expect has_width(tab, ".this", "38.75") and has_width(tab, ".over", "4.30")  // of 41.8 Pa
    expect tab.has_text(css(".verdict"), "It's 1.8 Pa over")
  })
}

test "a refused request says who refused it and why, and shows no pressure used" {
  play(() => {
    site = Crew()
    site.dana.send(site.refusing(site.ask(flat_250_for_2m)))
    tab = site.finn.open_tab("/requests/1")
    expect says(tab, ["Don't build", "Dana refused it: It blocks the walkway."])
    expect tab.texts(css(".figures dd")) == ["0.0 Pa", "0.0 Pa", "40.0 Pa"]
  })
}

test "a request's dimensions, drawings and estimate are those that were asked for" {
  play(() => {
    site = Crew()
    section = Section { width: 800, height: 250 }
    change = Change { section, length: 2_000, bends_45: 4, bends_90: 1, added_length: 1_500 }
    tab = site.dana.open_tab("/requests/{site.ask(Proposal { change, place: "grid C4" })}")
    expect tab.is_visible("Steel beam, grid C4")
    expect tab.texts(css(".dimensions dd")).join("; ")
      == "800 wide × 250 high; 600 wide × 400 high; 2000 mm; 5.0 → 6.0 m/s; 4; 1; 1500 mm"

    // The velocity pressure is 21.6 Pa, and the friction goes from 0.625 Pa a meter to 1.134.
    expect tab.texts(css(".breakdown dd")) == ["6.5 Pa", "1.1 Pa", "19.5 Pa", "1.8 Pa"]
    expect tab.texts(css(".figures dd"))[1] == "28.9 Pa"
    expect tab.is_visible("Estimated by this project's own rule")
    expect not tab.has_text(css("main"), "today's estimate")

    expect size_of(tab, "rect.wanted") == "800 250" and size_of(tab, "rect.drawn") == "600 400"
    expect size_of(tab, "rect.same-space") == "600 250" and tab.count(css(".leg")) == 6
  })
}

fn size_of(tab: BrowserTab, shape: Str) -> Text {
  ["width", "height"].map(name => tab.attribute(css(shape), name) else "").join(" ")
}

test "the sketches' captions mention yellow and bends only when there are some" {
  play(() => {
    (site, drawn) = (Crew(), bends(0).change)
    (plain, sketch) = ("Dashed is as drawn.", "The bends are only a sketch.")
    cases: List<(Change, List<Text>)> = [
      (flat_250_for_2m.change, [plain]),
      (Change { ..drawn, added_length: 500 }, [plain]),
      (Change { ..drawn, bends_45: 1 }, [plain, sketch]),
      (Change { ..drawn, bends_90: 1 }, [plain, sketch]),
      (Change { section: Section { width: 650, height: 350 } }, ["{plain} Yellow is new space."]),
      (Change { section: Section { width: 500, height: 450 } }, ["{plain} Yellow is new space."]),
    ]

    for (change, captions) in cases {
      tab = site.finn.open_tab("/requests/{site.ask(Proposal { change })}")
      expect tab.texts(css("figcaption")) == captions
    }
  })
}

test "each signature is on its own line, and the coordinator's says when it isn't needed" {
  play(() => {
    site = Crew()
    tab = site.finn.open_tab("/requests/{site.get_approved(bends(2))}")
    expect first_words_of_signatures(tab) == ["Dana", "Cole"]
    tab.visit("/requests/{site.get_approved(flat_250_for_2m)}")
    expect first_words_of_signatures(tab) == ["Dana", "Not needed"]
  })
}

fn first_words_of_signatures(tab: BrowserTab) -> List<Text> {
  tab.texts(css(".signatures p")).map(line => Text(line.cut(',').0))
}

test "there's no warning while all the waiting requests would fit" {
  play(() => {
    site = Crew()
    (_, mine) = (site.ask(flat_250_for_2m), site.ask(bends(2)))
    expect site.dana.open_tab("/requests/{mine}").texts(css(".waiting"))
      == ["Other requests on this run are waiting for 14.8 Pa."]
  })
}
