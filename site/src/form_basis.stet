// What a form was begun on, which is a run's drawing or a request's version. Its Send names that,
// and so is stopped by any change. `calls.deciding_on` would forget it at a reload or Back.
import calls { CallError, Seen }
import json { Json }
import router
import ../../share/duct { Change }

// A draft keeps only the fields that were edited, so a note has all of the form's dimensions.
data Note<T> { basis: T, change: Change }

Note<T: Json> is Json { is_saved = true }

// Once a form has been edited, it keeps a `note` in its draft, so the two come back together. Until
// then it has no draft, so the tab keeps one for a reload or Back, and a link begins it afresh.
pub helper begun_on<T: Json + Copy + Owned + Equal>(shown: T, start: Change) {
  var storage_key = "begun {router.shown_url()}"
  var first = recall<T>(@storage_key) else Note { basis: shown, change: start }
  var known = @first.basis
  var stops = 0

  pub live opened_with = @first.change

  // allow(unchecked-edit): A refresh doesn't move `known`.
  pub live seen = Seen.of(@known)

  // A stop tells him of what's on the screen.
  task catch_up {
    run while @stops > 0
    restart on @stops

    @known = shown
  }

  task remember {
    restart on @known

    _ = Storage.set(:session, @storage_key, note(@opened_with))
  }

  pub fn forget() { _ = Storage.set(:session, @storage_key, none) }

  pub fn count_stop(error: CallError) {
    if error.code == "changed_elsewhere" { @stops += 1 }
  }

  pub fn note(change: Change) -> Text { json.encode(Note { basis: @known, change }) }

  // Goes on from a note, and returns its dimensions.
  pub fn resume(text: Str) -> Change? {
    kept = try json.try_decode<Note<T>>(text)
    @known = kept.basis
    kept.change
  }
}

fn recall<T: Json + Owned>(storage_key: Str) -> Note<T>? {
  if router.arrival is :pushed | :replaced { return none }
  json.try_decode<Note<T>>(try Storage.get(:session, storage_key))
}
