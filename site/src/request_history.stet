// What has happened to a request, oldest first, and a place to ask or answer a question.
import avatar { Avatar }
import locale
import ../../src/timeline { Item }
import ./request_photos { AddPhoto, Photo }

pub view History(number: Int, items: [Item]) {
  <section class="card stack">
    <h2>"History"</h2>
    <ol class="history">
      for item in items {
        <li>
          <Avatar name={item.name}/>
          <div>
            <p class="did"><strong>{item.name}</strong> " {item.did}"</p>
            if not item.detail.is_empty() { <p class="detail">{item.detail}</p> }
            if item.has_photo {
              <Photo number={number} id={item.id} description="Photo by {item.name}"/>
            }
            <small class="muted">{locale.date_time(item.at)}</small>
          </div>
        </li>
      }
    </ol>
    <AddPhoto number={number}/>
    <form
      class="remark"
      key={number}
      on.submit={
        await Server.timeline.remark(number, form)
        form.reset()
      }
    >
      <div><input name="text" aria-label="Remark" placeholder="Ask or answer" required/></div>
      <button>"Post"</button>
    </form>
  </section>
}
