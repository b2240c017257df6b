// Photos of what's in the way, so that an approver needn't climb to the roof.
import calls
import server/backend { After, Request, Tx, User }
import server/backend_uploads { SavedFile }
import server/http
import ./access
import ./state { database, State }

data NewPhoto { number: Int, photo: calls.Upload<15_000_000> }

NewPhoto is backend_uploads.Change {
  fn save(self, user: User, edit db: State, edit tx: Tx, file: SavedFile) {
    _ = access.find_request(db, user, @number)
    if not file.is_picture() {
      fail calls.invalid("Choose a JPEG, PNG, GIF or WebP picture.")
    }

    db.record(edit tx, @number, :photographed(copy file))
  }
}

export mutation add(_: User, number: Int, photo: calls.Upload<15_000_000>) -> After<NewPhoto, ()> {
  // A slow upload from the roof mustn't hold up anything else.
  run in background

  After(NewPhoto { number, photo })
}

// `id` is that of the photo's entry in the request's history.
pub fn send(
  caller: http.SignedIn<Text>,
  edit out: http.Stream,
  call: Request,
  number: Int,
  id: Str,
) {
  backend_uploads.send(
    call,
    caller,
    database.state(),
    database.upload_folder(),
    edit out,
    (db, user) => {
      _ = access.find_request(db, user, number)
      some(:photographed(file)) = db.history.get((number, id))?.event else fail calls.not_found()
      file
    },
  )
}
