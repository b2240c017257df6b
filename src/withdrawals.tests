// What a fitter's first screen says when someone else withdraws his request.
import test_tabs { BrowserTab, css }
import server/scenarios { becomes_true, checkpoint, kill, start, wait }
import ./account { signed_in }
import ./crew { Crew }
import ./main { play }
import ./register
import ./request { flattening }
import ./requesting
import ./requests { says }
import ./timeline

with scenarios, test_tabs

const withdrawn: List<Text> = ["Don't build", "Admin withdrew it on Mar 1, 2027, 9:00 AM."]

test "a withdrawn approval stays on top of the fitter's first screen until he presses Got it" {
  play(() => {
    site = Crew.on_samples()
    number = site.get_approved(flattening)
    phone = site.finn.open_tab("/")
    expect says(phone, ["OK to build", "Signed by Dana."])
    signed_in("admin").send(Server.requesting.withdraw(site.seen(number)))
    expect site.left() == 40 and says(phone, withdrawn)

    kill()
    start([])
    _ = site.ask(flattening)
    waiting: List<Text> = ["Don't build yet", "It's with Dana, as ventilation designer."]
    phone.reload()
    tablet = signed_in("finn").open_tab("/", browser: "tablet")
    expect says(phone, withdrawn + waiting) and says(tablet, withdrawn + waiting)

    wait(5m)  // The mail about all that has gone by now.
    (before, since) = (site.look_at(number), checkpoint())
    phone.click(css("button.large", text: "Got it"))
    expect says(phone, waiting) and says(tablet, waiting)
    wait(1m)
    expect since.outgoing_calls("MAIL").is_empty() and site.look_at(number) == before
    expect site.finn.send(Server.register.all())[0].stage is :withdrawn
    expect site.finn.send(Server.timeline.list(number)).size == 3
  })
}
