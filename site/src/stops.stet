// The server stops a press that names an old version of something. The person is then told to check
// their screen, and their next press names what's on it.
import calls { CallError }

pub fn is_stop(error: CallError) -> Bool { error.code == "changed_elsewhere" }

// What someone's next press names. It begins as `first`, and only a stop moves it on to `shown`,
// since they may not have noticed a change that came quietly.
pub helper last_told<T: Copy + Owned + Equal>(shown: T, first: T) {
  pub var value = first
  var stops = 0

  // A stop only tells them of what's on the screen, whether or not it brought the news. This is a
  // task, since a handler keeps the `shown` that it began with.
  task catch_up {
    run while @stops > 0
    restart on @stops

    @value = shown
  }

  pub fn count_stop() { @stops += 1 }

  // They've come back to something that they began earlier.
  pub fn go_back_to(earlier: T) { @value = earlier }
}
