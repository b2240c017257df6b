import test_tabs { css }
import server/scenarios
import ./account { signed_in }
import ./crew { Crew }
import ./fixtures { bends, flat_250_for_2m }
import ./main { play }
import ./requesting

with scenarios

test "the history says who did what, and keeps the dimensions that were first asked for"
    with test_tabs {
  play(() => {
    site = Crew()
    site.dana.send(site.approving(site.ask(bends(2))))
    site.cole.send(site.refusing(1))
    site.finn.send(Server.requesting.alter(site.seen(1), flat_250_for_2m))
    tab = site.finn.open_tab("/requests/1")
    expect tab.texts(css(".did")) == [
      "Finn asked",
      "Dana approved it as ventilation designer",
      "Cole refused it",
      "Finn altered it, which cleared the signatures",
    ]
    expect tab.texts(css(".detail")) == [
      "Pipework: 2 bends of 90° (9.0 Pa)",
      "It blocks the walkway.",
      "Steel beam: 600 × 250 for 2000 mm (14.8 Pa)",
    ]
  })
}

test "the history tells a withdrawal from a build, and doesn't clear signatures that weren't given" {
  play(() => {
    site = Crew()
    (dropped, built) = (site.ask(bends(2)), site.get_approved(bends(2)))
    site.finn.send(Server.requesting.alter(site.seen(dropped), flat_250_for_2m))
    site.finn.send(Server.requesting.withdraw(site.seen(dropped)))
    signed_in("admin").send(Server.requesting.mark_built(site.seen(built)))
    expect site.story(dropped) == ["Finn asked", "Finn altered it", "Finn withdrew it"]
    expect site.story(built)[2..]
      == ["Cole approved it as site coordinator", "Admin marked it as built"]
  })
}

test "a remark goes on its own request, and leaves the signatures alone" with test_tabs {
  play(() => {
    site = Crew()
    (_, number) = (site.ask(bends(2)), site.get_approved(flat_250_for_2m))
    tab = site.cole.open_tab("/requests/{number}")
    tab.type("Remark", "Mind the hatch.")
    tab.click("Post")
    expect tab.is_visible("Mind the hatch.") and tab.is_visible("OK to build")
    expect site.cole.send(Server.timeline.list(1)).size == 1
    expect site.cole.send(Server.timeline.remark(3, "Early")) fails e and e.kind is :not_found
  })
}
