// What a form was begun on, which is a run's drawing or a request's version. Its Send names that,
// and so is stopped by any change. `calls.deciding_on` would forget it at a reload or Back.
//
// 1. When the form opens, the tab keeps a Note of it (`keep_in_tab`). That's all there is of an
//    untouched form, so it's the same one after a reload or Back, and a link begins it afresh.
// 2. From his first edit, the form has a draft, and that carries a Note too (`keep_in`).
// 3. However the draft comes back, its Note comes with it, and takes over (`restore_from`).
// 4. If Send is stopped, both Notes move on to what's on the screen (`count_if_stop`).
// 5. Send and Cancel end by resetting the form, which erases the draft and calls `forget`.
import calls { CallError, Seen }
import editing { Draft }
import json { Json }
import router
import ../../share/duct { Change }
import ../../share/proposal { Proposal }
import ./stops { is_stop, last_told }

// A draft keeps only the fields that were edited, so this has all of the form's dimensions.
data Note<T> { basis: T, change: Change }

Note<T: Json> is Json { is_saved = true }

// What the form edits. `note` has no field, and is a Note in JSON, or "" until the first edit.
// Drafts on people's phones have these names, so don't change them.
pub data Sheet { proposal: Proposal, note: Text = "" }

// `shown` and `start` are as they are now. If it `keeps_own_sizes`, even those that he hasn't
// touched stay as they were when it was opened.
pub helper begun_on<T: Json + Copy + Owned + Equal>(
  shown: T,
  start: Proposal,
  keeps_own_sizes: Bool,
) {
  var tab_key = "begun {router.shown_url()}"
  var opened = kept_by_tab<T>(@tab_key) else Note { basis: shown, change: start.change }
  live basis = last_told(shown, first: @opened.basis)

  pub live unedited = if keeps_own_sizes {
    Proposal { ..start, change: @opened.change }
  } else {
    start
  }

  // allow(unchecked-edit): A refresh doesn't move `basis`.
  pub live seen = Seen.of(@basis.value)

  // The draft's Note, as this last wrote or read it. Any other has come back with a draft.
  var known_note = ""

  task keep_in_tab {
    restart on @basis.value

    _ = Storage.set(:session, @tab_key, encoded(@opened.change))
  }

  // Call this whenever the draft, its last valid `sizes` or `seen` has changed.
  pub fn follow(edit draft: Draft<Sheet>, sizes: Change) {
    if draft.note.text() != @known_note {
      restore_from(edit draft)
    } else if not @known_note.is_empty() or draft.proposal.value() != @unedited {
      keep_in(edit draft, sizes)
    }
  }

  fn keep_in(edit draft: Draft<Sheet>, sizes: Change) {
    @known_note = encoded(sizes)
    draft.note.set(@known_note)
  }

  fn restore_from(edit draft: Draft<Sheet>) {
    @known_note = draft.note.text()
    kept = json.try_decode<Note<T>>(@known_note) else return
    @basis.go_back_to(kept.basis)
    if keeps_own_sizes { draft.proposal.change.set(kept.change) }
  }

  fn encoded(change: Change) -> Text { json.encode(Note { basis: @basis.value, change }) }

  pub fn count_if_stop(error: CallError) {
    if is_stop(error) { @basis.count_stop() }
  }

  pub fn forget() { _ = Storage.set(:session, @tab_key, none) }
}

fn kept_by_tab<T: Json + Owned>(tab_key: Str) -> Note<T>? {
  if router.arrival is :pushed | :replaced { return none }
  json.try_decode<Note<T>>(try Storage.get(:session, tab_key))
}
