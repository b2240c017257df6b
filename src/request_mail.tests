import server/scenarios { Checkpoint, checkpoint, last_as_reply, wait }
import ./crew { Crew }
import ./main { play }
import ./request { bends, flatter }

with scenarios

// How many mails Finn, Dana and Cole have each had.
fn counts(since: Checkpoint) -> List<Int> {
  wait(10s)
  ["finn", "dana", "cole"].map(name => Int(since.outgoing_calls("MAIL {name}@example.com").size))
}

fn latest_for(name: Str, since: Checkpoint) -> Text {
  last_as_reply(since.outgoing_calls("MAIL {name}@example.com")).header("subject")
}

test "each approver is mailed in turn, and then the fitter" {
  play(() => {
    (site, since) = (Crew(), checkpoint())
    number = site.ask(bends(2))
    expect counts(since) == [0, 1, 0]
    site.dana.send(site.approving(number))
    expect counts(since) == [0, 1, 1]
    expect latest_for("cole", since) == "Duct request 1 is waiting for you"
    site.cole.send(site.approving(number))
    expect counts(since) == [1, 1, 1]
    expect latest_for("finn", since) == "Duct request 1 was approved"
  })
}

test "the fitter is mailed a refusal, with a link to it" {
  play(() => {
    (site, since) = (Crew(), checkpoint())
    site.dana.send(site.refusing(site.ask(flatter)))
    expect counts(since)[0] == 1 and latest_for("finn", since) == "Duct request 1 was refused"
    expect last_as_reply(since.outgoing_calls("MAIL finn@example.com"))
      .contains("https://app.example/requests/1")
  })
}
