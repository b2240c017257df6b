// Reading the mail that the server has sent, for any feature's scenes.
import server/scenarios { Checkpoint, last_as_reply, wait }

// How many mails Finn, Dana and Cole have each had.
pub fn counts(since: Checkpoint) -> List<Int> {
  wait(10s)
  ["finn", "dana", "cole"].map(name => Int(since.outgoing_calls("MAIL {name}@example.com").size))
}

pub fn latest_for(name: Str, since: Checkpoint) -> Text {
  last_as_reply(since.outgoing_calls("MAIL {name}@example.com")).header("subject")
}

// The subjects of all of someone's mails, with the oldest first.
pub fn subjects(name: Str, since: Checkpoint) -> List<Text> {
  wait(10s)
  mails = since.outgoing_calls("MAIL {name}@example.com")
  mails.map(sent => last_as_reply([sent]).header("subject"))
}
