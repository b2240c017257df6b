// Whether what a screen shows is still current. Stet's own notice of an outage can be dismissed,
// and can take 40 seconds to come, so this goes by the time that the server puts on each reply.
import tab
import ../../src/requests

// A screen hears from the server every two seconds, so this allows for a few lost replies.
const longest_silence = 10s

// `now` can be a second behind. If a result is further ahead than this, a clock has been set.
const furthest_ahead = 3s

// A screen that the server has drawn stays `connecting` if the page's script never comes.
pub type Contact = connecting | current | silent_since(Moment)

// The server's time, and the phone's when it asked for that. Either clock may be wrong. The asking
// came first, so a slow answer can only make results look older than they are.
data Heard { by_server: Moment, by_phone: Moment }

var latest: Heard? = none
var now = Clock.now()

// Timers stop while a phone is locked, so this reads the clock as soon as it's woken.
task tick {
  run while tab.visible

  loop {
    @now = Clock.now()
    await sleep(1s)
  }
}

// `as_of` is when the server read the result that a screen is showing.
pub helper watch(as_of: Moment) {
  pub live contact: Contact = if is_current(as_of, @latest, @now) {
    :current
  } else if @latest is none {
    :connecting
  } else {
    :silent_since(as_of)
  }

  // If only the line for live changes has died, an ordinary call still gets through. And a result
  // may only look old because one of the clocks has been set.
  task ask_again {
    run while @contact is not :current and tab.visible

    loop {
      Server.refresh()
      compare_clocks()
      await sleep(longest_silence)
    }
  }
}

action compare_clocks() {
  restart if running

  asked_at = Clock.now()
  by_server = await Server.requests.server_time() catch _ { return }  // `ask_again` goes on trying.
  @now = Clock.now()
  @latest = Heard { by_server, by_phone: asked_at }
}

fn is_current(as_of: Moment, last_heard: Heard?, phone_time: Moment) -> Bool {
  // Nothing is current unless the phone can tell its age, however lately it arrived.
  claim if result {
    last_heard is some(known) and (known.by_server - as_of) + (phone_time - known.by_phone) < 10s
  }

  heard = last_heard else return false
  age = (heard.by_server - as_of) + (phone_time - heard.by_phone)
  -furthest_ahead < age < longest_silence
}
