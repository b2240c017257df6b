// What a fitter's first screen says when someone else withdraws his request.
import tasks
import test_tabs { css }
import server/scenarios { checkpoint, kill, start, wait }
import ./account { signed_in }
import ./crew { Crew }
import ./fixtures { bends, flat_350 }
import ./main { play }
import ./people { invited }
import ./register
import ./requesting
import ./requests
import ./tabs { says }
import ./timeline

with scenarios, test_tabs

const withdrawn: List<Text> = ["Don't build", "Admin withdrew it on Mar 1, 2027, 9:00 AM."]

test "a withdrawn approval stays on top of the fitter's first screen until he presses Got it" {
  play(() => {
    site = Crew.on_samples()
    number = site.get_approved(flat_350)
    phone = site.finn.open_tab("/")
    expect says(phone, ["OK to build", "Signed by Dana."])
    signed_in("admin").send(Server.requesting.withdraw(site.seen(number)))
    expect site.left() == 40 and says(phone, withdrawn)

    for other in [site.dana, site.cole, signed_in("admin"), invited("Bo").0] {
      expect other.send(Server.requesting.dismiss(number)) fails e and e.kind is :forbidden
      expect other.send(Server.requests.board()).withdrawn.is_empty()
    }

    kill()
    start([])
    _ = site.ask(flat_350)
    waiting: List<Text> = ["Don't build yet", "It's with Dana, as ventilation designer."]
    phone.reload()
    tablet = signed_in("finn").open_tab("/", browser: "tablet")
    expect says(phone, withdrawn + waiting) and says(tablet, withdrawn + waiting)

    wait(5m)  // The mail about all that has gone by now.
    (before, since) = (site.look_at(number), checkpoint())
    phone.click(css("button.large", text: "Got it"))
    expect says(phone, waiting) and says(tablet, waiting)
    wait(1m)
    expect since.outgoing_calls("MAIL").is_empty() and site.look_at(number) == before
    expect site.finn.send(Server.register.all())[0].stage is :withdrawn
    expect site.finn.send(Server.timeline.list(number)).size == 3
  })
}

fn undismissed(site: Crew) -> List<Int> {
  site.finn.send(Server.requests.board()).withdrawn.map(shown => shown.number)
}

test "he's told of a withdrawal at any stage, and dismisses each by itself" {
  play(() => {
    (site, admin) = (Crew(), signed_in("admin"))
    (_, _) = (site.ask(flat_350), site.get_approved(bends(1)))
    site.dana.send(site.approving(site.ask(bends(2))))
    site.dana.send(site.refusing(site.ask(bends(3))))
    site.finn.send(Server.requesting.dismiss(1))  // He can't dismiss one in advance.
    for number in 1..=4 { admin.send(Server.requesting.withdraw(site.seen(number))) }

    // A later remark doesn't change who withdrew it or when, and reading it doesn't dismiss it.
    wait(1h)
    site.dana.send(Server.timeline.remark(1, "The beam is being moved."))
    tab = site.finn.open_tab("/")
    tab.click(css("#withdrawn a[href='/requests/1']"))
    tab.click("Requests")
    expect says(tab, withdrawn + withdrawn + withdrawn + withdrawn)
    expect tab.texts(css("#withdrawn h3")) == ["SA-01"; 4]
    expect tab.texts(css(".what"))
      == ["3 bends of 90°", "2 bends of 90°", "1 bend of 90°", "600 × 350 for 1000 mm"]

    tab.click(css("#withdrawn .tile:nth-child(2) button"))
    expect tab.texts(css(".tile-top span")) == ["Request 4", "Request 2", "Request 1"]
    kill()
    start([])
    expect undismissed(site) == [4, 2, 1]
  })
}

test "an approver's own withdrawn request comes before what she has to sign" {
  play(() => {
    site = Crew()
    (_, own) = (site.ask(flat_350), site.dana.send(site.asking(flat_350)))
    signed_in("admin").send(Server.requesting.withdraw(site.seen(own)))
    expect site.dana.open_tab("/").texts(css("main h2")) == ["Withdrawn", "For you to sign"]
  })
}

test "someone's own withdrawal leaves their first screen with no Got it, even an admin's" {
  play(() => {
    site = Crew.on_samples()
    person = signed_in(each("finn", "admin"))
    number = person.send(site.asking(flat_350))
    site.dana.send(site.approving(number))
    tab = person.open_tab("/")
    person.send(Server.requesting.withdraw(site.seen(number)))
    expect says(tab, []) and not tab.is_visible("Got it")
  })
}

test "two devices dismiss one withdrawal while another arrives, and the new one stays" {
  play(() => {
    (site, admin, tablet) = (Crew(), signed_in("admin"), signed_in("finn"))
    (first, second) = (site.ask(flat_350), site.ask(flat_350))
    admin.send(Server.requesting.withdraw(site.seen(first)))
    (dismissing, withdrawing) =
      (Server.requesting.dismiss(first), Server.requesting.withdraw(site.seen(second)))
    calls = [(site.finn, dismissing), (admin, withdrawing), (tablet, dismissing)]
    statuses = tasks.map(calls, 3, ((person, call)) => person.post_call(call).status())
    expect statuses == [200; 3] and undismissed(site) == [second]
  })
}
