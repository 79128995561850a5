// The drawings on the fridge door, which are kept in the browser.
import browser
import page
import storage
import extra/zoomable { Zoomable }
import widgets/dialog
import widgets/toasts
import ./art/keepsake { Keepsake }
import ./art/magnets { Magnets }
import ./rules/drawing { Drawing }

live drawings = storage.records<Drawing>("drawings")

// The id of the drawing that's still being made. It's saved, but this tab doesn't show it yet.
var unfinished = page.uuid()

live newest_first =
  @drawings.all.keys().filter(id => id != @unfinished).sorted_by(id => -@drawings.all[id].made.ms())

// The id of the drawing that's being looked at closely.
var opened: Text? = none

// Saves the drawing so far, so that it's on the fridge if the page is left before she's down.
pub fn keep(drawing: Drawing) { @drawings.set(@unfinished, drawing) }

pub fn pin(drawing: Drawing) {
  keep(drawing)
  @unfinished = page.uuid()
}

action take_down(id: Text, drawing: Drawing) {
  overlap if running

  @opened = none
  @drawings.remove(id)
  if await toasts.show_with_button("The drawing is off the fridge.", "Put it back") {
    @drawings.set(id, drawing)
  }
}

fn download() {
  picture = document.query_selector("dialog .keepsake") else return
  text = XMLSerializer().serialize_to_string(picture)
  Files.download(File([text], "over-the-moon.svg", type: "image/svg+xml"))
}

fn caption(drawing: Drawing) -> Text {
  "{drawing.hands_high.with_noun("hand", "hands")} high, {drawing.pushes.with_noun("push", "pushes")}"
}

// Each drawing is hundreds of shapes, so a full fridge is shown a batch at a time.
const batch = 8

pub view Fridge() {
  var shown = batch

  <section class="fridge" tabindex="-1">
    <h2><Magnets words="On the fridge"/></h2>
    if @drawings.is_unavailable {
      <p>"This browser won’t keep drawings, so save any that you like."</p>
    }
    if @newest_first.is_empty() {
      <p>"Nothing yet. Every go becomes a drawing, and they all end up here."</p>
    }
    <ul>
      for id in @newest_first[..min(@shown, @newest_first.size)] {
        drawing = @drawings.all.get(id) else continue
        <li class="picture">
          <button class="plain" on.click={@opened = id}>
            <Keepsake drawing={drawing}/>
            <small>{caption(drawing)}</small>
          </button>
        </li>
      }
    </ul>
    if @newest_first.size > @shown {
      <button class="older" on.click={@shown += batch}>"Show older drawings"</button>
    }
  </section>
  if @opened is some(id) and @drawings.all.get(id) is some(drawing) {
    <dialog.Dialog class="close-up" aria-label={drawing.title()} on.close={@opened = none}>
      <Zoomable label="The drawing"><Keepsake drawing={drawing}/></Zoomable>
      <footer class="row">
        <button class="primary" autofocus on.click={download()}>"Save the picture"</button>
        <button on.click={take_down(id, drawing)}>"Take it down"</button>
        <button on.click={@opened = none}>"Close"</button>
      </footer>
    </dialog.Dialog>
  }
  <toasts.ToastList/>
}
