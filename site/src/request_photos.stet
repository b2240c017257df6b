// Adding a photo to a request, and looking at one closely.
import browser
import icons { Icon }
import uploads
import web
import extra/zoomable { Zoomable }
import widgets/dialog
import ../../src/photos

// This is outside the view, so that an upload goes on after the fitter has left the screen.
action attach(file: File, number: Int) {
  overlap if running

  _ = await uploads.send(file, () => await Server.photos.add(number, file), group: "{number}")
}

pub view AddPhoto(number: Int) {
  <uploads.FileButton
    class="large add-photo"
    accept="image/*"
    on.files={for file in value { attach(file, number) }}
  >
    <Icon name={icons.camera}/>"Add a photo"
  </uploads.FileButton>
  <uploads.UploadList class="queue" group="{number}"/>
}

// With no proxy, a browser has only six connections to the server, and the buttons and the banner
// need them. So a photo is only fetched while it's enlarged.
pub view Photo(number: Int, id: Text, description: Text) {
  var is_open = false

  <button class="large see-photo" aria-label="Enlarge: {description}" on.click={@is_open = true}>
    <Icon name={icons.image}/>"Enlarge"
  </button>
  if @is_open {
    <dialog.Dialog class="enlarged" aria-label={description} on.close={@is_open = false}>
      <Picture number={number} id={id} description={description}/>
      <button class="large close" on.click={@is_open = false}>"Close"</button>
    </dialog.Dialog>
  }
}

type Download = loading | loaded(File) | failed

view Picture(number: Int, id: Text, description: Text) {
  var download = Download.loading

  // This stops when the dialog closes, where an <img> would go on loading. The browser's cache asks
  // the server before it reuses a photo.
  task fetch {
    @download = match await web.send("/photos/{number}/{id}", web.Request { stale_ok: true }) {
      :response(reply) if reply.ok() => :loaded(File([Uint8Array(reply.body)], "photo"))
      else => :failed
    }
  }

  match @download {
    :loading => <p role="status">"Loading the photo…"</p>
    :loaded(file) => <Zoomable label={description}><img file={file} alt={description}/></Zoomable>
    :failed => <p role="alert">"The photo didn't load. Check your signal, and open it again."</p>
  }
}
