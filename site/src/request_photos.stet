// Adding a photo to a request, and looking at one closely.
import icons { Icon }
import uploads
import extra/zoomable { Zoomable }
import widgets/dialog
import ../../src/photos

// This is outside the view, so that an upload goes on after the fitter has left the screen.
action attach(file: File, number: Int) {
  overlap if running

  _ = await uploads.send(file, () => await Server.photos.add(number, file), group: "{number}")
}

pub view AddPhoto(number: Int) {
  <uploads.FileButton
    class="large add-photo"
    accept="image/*"
    on.files={for file in value { attach(file, number) }}
  >
    <Icon name={icons.camera}/>"Add a photo"
  </uploads.FileButton>
  <uploads.UploadList class="queue" group="{number}"/>
}

pub view Photo(number: Int, id: Text, description: Text) {
  var is_open = false

  <button class="plain thumbnail" aria-label="Enlarge: {description}" on.click={@is_open = true}>
    <img src="/photos/{number}/{id}" alt={description} loading="lazy"/>
  </button>
  if @is_open {
    <dialog.Dialog class="enlarged" aria-label={description} on.close={@is_open = false}>
      <Zoomable label={description}><img src="/photos/{number}/{id}" alt={description}/></Zoomable>
      <button class="large close" on.click={@is_open = false}>"Close"</button>
    </dialog.Dialog>
  }
}
