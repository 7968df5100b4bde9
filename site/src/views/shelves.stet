// The gallery, with a shelf for each shape. A card puts its path in the print, or takes it out.
import browser
import icons { Icon }
import widgets/tabs
import ./pinning { pin }
import ../paint/thumbnail
import ../rules/gallery { Find }
import ../rules/path_id { PathId }
import ../rules/shape { Shape }
import ../rules/words
import ../state/finder
import ../state/picker
import ../state/stage
import ../state/studio

pub view Shelves() {
  var shape = Shape.petals
  live shelf = finder.gallery.shelf(@shape)

  // A card that goes from under the pointer or the focus never hears it leave.
  task end_glimpse {
    restart on @shape, finder.gallery.notch, finder.gallery.speeds

    stage.glimpse(none)
  }

  <section class="shelves" aria-label="Gallery">
    <tabs.Tabs
      id="shelves"
      class="shapes"
      aria-label="Shapes"
      items={Shape.all}
      selected={@shape}
      on.select={@shape = value}
    >
      view label(it) {
        "{it.title} " <small>"{finder.gallery.shelf(it).size}"</small>
      }
    </tabs.Tabs>
    <tabs.Panel id="shelves" class="shelf" key={@shape}>
      if @shelf.is_empty() {
        <p class="nothing">{why_empty(@shape)}</p>
      } else {
        <p class="hint">"{@shape.hint} Pick one to layer it."</p>
        <ul class.stale={finder.is_stale}>
          for at in @shelf key origin_of(at).key() {
            <li><Card find={finder.gallery.finds[at]} origin={origin_of(at)}/></li>
          }
        </ul>
      }
    </tabs.Panel>
  </section>
}

fn origin_of(at: Int) -> PathId {
  PathId { notch: finder.gallery.notch, seed: finder.gallery.finds[at].orbit.seed }
}

fn why_empty(shape: Shape) -> Str {
  if not finder.is_done { return "None so far." }
  if shape == :horseshoe {
    return "None were found. Horseshoes need a light Pearl and a slow start, so try Sun & Jupiter, with speeds from 0."
  }

  "None were found. Try a wider range of speeds, or other masses."
}

// A card that was clicked has the focus too, and gets it again when the window does.
fn is_keyboard_on_a_card() -> Bool { document.query_selector(".shelf :focus-visible") is not none }

view Card(find: Frozen<Find>, origin: PathId) {
  live layer = studio.design.layer(origin)

  <button
    class="plain"
    aria-label="{find.look.name()}: {words.spoken_label(find.orbit)}"
    aria-description={words.height(find.look.bounds)}
    aria-pressed={@layer is not none}
    style.--ink={@layer?.ink.color}
    on.click={
      stage.glimpse(none)
      if browser.event_of(event.handle)?.target_element?.closest("li") is some(it) { pin(it) }
      picker.toggle_layer(origin, find.look)
    }
    on.pointerenter={if not event.touch and @layer is none { stage.glimpse(find) }}
    on.pointerleave={stage.glimpse(none)}
    on.focus={if @layer is none and is_keyboard_on_a_card() { stage.glimpse(find) }}
    on.blur={stage.glimpse(none)}
  >
    <canvas on.mount={thumbnail.paint(element, find)}></canvas>
    if @layer is not none { <span class="tick"><Icon name={icons.check}/></span> }
    <b>{find.look.name()}</b>
    <small>{words.label(find.orbit)}</small>
    <span class="height">{words.height(find.look.bounds)}</span>
  </button>
}
