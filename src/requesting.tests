import calls { Edit, Seen }
import server/scenarios { anonymous, kill, start }
import ./crew { Crew, office }
import ./main { play }
import ./request { bends, flatter, main_duct }
import ./run { Design }
import ./runs

test "a request is estimated by the server, and goes to the designer" with scenarios {
  play(() => {
    site = Crew()
    expect site.ask(flatter) == 1 and site.ask(bends(2)) == 2
    sent = site.look_at(1)
    expect sent.cost == 14.8 and sent.stage is :with_designer and sent.requester == "Finn"
    expect site.left() == 40
  })
}

test "a request has to change something, on a run that exists" with scenarios {
  play(() => {
    site = Crew()
    expect site.ask(bends(0)) fails e and e.message.contains("as it's drawn")
    elsewhere = Server.requesting.send("nowhere", Seen.of(main_duct), flatter)
    expect site.finn.send(elsewhere) fails e and e.kind is :not_found
    expect anonymous().send(site.asking(flatter)) fails e and e.kind is :signed_out
  })
}

test "a request isn't sent for a run that has been redrawn since the fitter saw it" with scenarios {
  play(() => {
    site = Crew()
    _ = site.revise(Design { ..office, duct: Duct { ..main_duct, airflow: 2_000 } })
    expect site.ask(flatter) fails e and e.message.contains("just redrawn")
  })
}

test "a run that has a request keeps its size and airflow, and isn't removed" with scenarios {
  play(() => {
    site = Crew()
    _ = site.ask(flatter)
    expect site.revise(Design { ..office, duct: Duct { ..main_duct, airflow: 2_000 } }) fails e
      and e.message.contains("size and airflow are fixed")
    expect site.dana.send(Server.runs.remove(site.run_id, Seen.of(office))) fails e
      and e.message.contains("has requests")
    expect site.revise(Design { ..office, serves: "Studio" }).serves == "Studio"
  })
}

test "a request is saved once, even if it's sent again after the server is killed" with scenarios {
  play(() => {
    site = Crew()
    same_call = site.finn.with_header("idempotency-key", "k1")
    expect same_call.send(site.asking(flatter)) == 1
    kill()
    start([])
    expect same_call.send(site.asking(flatter)) == 1
    expect site.ask(bends(2)) == 2
  })
}
