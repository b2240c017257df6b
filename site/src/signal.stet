// Whether what a screen shows is still current. Stet's own notice of an outage can be dismissed,
// and can take 40 seconds to come, so this goes by the time that the server puts on each reply.
import tab

// A screen hears from the server every two seconds, so this allows for a few lost replies.
const longest_silence = 10s

// The phone's clock may be wrong, so it's never compared with the server's.
data Heard { by_server: Moment, by_phone: Moment }

var latest: Heard? = none
var now = Clock.now()

// Timers stop while a phone is locked, so this reads the clock as soon as it's woken.
task tick {
  run while tab.visible

  loop {
    @now = Clock.now()
    await sleep(1s)
  }
}

// `as_of` is when the server read the result that a screen is showing.
pub helper watch(as_of: Moment) {
  pub live silent_since: Moment? = if is_current(as_of, @latest, @now) { none } else { as_of }

  // Back shows a screen's old result again, which mustn't count as hearing from the server.
  task listen {
    restart on as_of

    if @latest is some(heard) and as_of <= heard.by_server { return }
    @now = Clock.now()
    @latest = Heard { by_server: as_of, by_phone: @now }
  }

  // If only the line for live changes has died, an ordinary call still gets through.
  task ask_again {
    run while @silent_since is not none and tab.visible

    loop {
      Server.refresh()
      await sleep(longest_silence)
    }
  }
}

fn is_current(as_of: Moment, last_heard: Heard?, phone_time: Moment) -> Bool {
  // Nothing is current unless the phone can tell its age, however lately it arrived.
  claim if result {
    last_heard is some(known)
      and (known.by_server.ms() - as_of.ms()) + (phone_time.ms() - known.by_phone.ms()) < 10_000
  }

  heard = last_heard else return true
  if as_of > heard.by_server { return true }  // It has only just come.
  silence = phone_time - heard.by_phone
  silence >= 0s and (heard.by_server - as_of) + silence < longest_silence
}
