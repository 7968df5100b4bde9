// The gallery, with a shelf for each shape. A card puts its path in the print, or takes it out.
import browser
import icons { Icon }
import widgets/tabs
import ../paint/thumbnail
import ../rules/gallery { Find }
import ../rules/path_id { PathId }
import ../rules/shape { Shape }
import ../rules/words
import ../state/finder
import ../state/picker
import ../state/stage
import ../state/studio
import ../state/weaver

pub view Shelves() {
  var shape = Shape.petals
  live shelf = finder.gallery.shelf(@shape)

  // A card that goes from under the pointer or the focus never hears it leave.
  task end_glimpse {
    restart on @shape, finder.gallery.notch, finder.gallery.speeds

    stage.glimpse(none)
  }

  <section class="shelves" aria-label="Gallery">
    <tabs.Tabs
      id="shelves"
      class="shapes"
      aria-label="Shapes"
      items={Shape.all}
      selected={@shape}
      on.select={@shape = value}
    >
      view label(it) {
        "{it.title} " <small>"{finder.gallery.shelf(it).size}"</small>
      }
    </tabs.Tabs>
    <tabs.Panel id="shelves" class="shelf" key={@shape}>
      if @shelf.is_empty() {
        <p class="nothing">{why_empty(@shape)}</p>
      } else {
        <p class="hint">"{@shape.hint} Pick one to layer it."</p>
        <ul class.stale={finder.is_stale}>
          for at in @shelf key origin_of(at).key() {
            <li><Card find={finder.gallery.finds[at]} origin={origin_of(at)}/></li>
          }
        </ul>
      }
    </tabs.Panel>
  </section>
}

fn origin_of(at: Int) -> PathId {
  PathId { notch: finder.gallery.notch, seed: finder.gallery.finds[at].orbit.seed }
}

fn why_empty(shape: Shape) -> Str {
  if not finder.is_done { return "None so far." }
  if shape == :horseshoe {
    return "None were found. Horseshoes need a light Pearl and a slow start, so try Sun & Jupiter, with speeds from 0."
  }

  "None were found. Try a wider range of speeds, or other masses."
}

// A card that was clicked has the focus too, and gets it again when the window does.
fn is_keyboard_on_a_card() -> Bool { document.query_selector(".shelf :focus-visible") is not none }

// The card that she has just pressed, and how far down the screen it belongs.
var held: browser.Element? = none
var held_top = 0.0

fn top_of(card: browser.Element) -> F64 { card.get_bounding_client_rect().top }

fn hold(card: browser.Element) {
  @held = card
  @held_top = top_of(card)
}

// In a narrow window the layers are above the gallery, so a row that comes or goes would move the
// cards. A new row grows again once its path is woven. Each time, this scrolls the card back.
task keep_in_place {
  run while @held is not none
  restart on studio.design.layers.size, weaver.lace_version, weaver.is_complete

  await next_draw()
  if @held is some(card) and card.is_connected {
    window.scroll_by(top: top_of(card) - @held_top, behavior: :instant)
  }

  // Meanwhile she may scroll it somewhere else, or go back up to the layers.
  while not weaver.is_complete {
    @held_top = top_of(@held else break)
    if @held_top > F64(window.inner_height) { break }
    await Window.wait_for(["scroll"])
  }

  @held = none
}

view Card(find: Frozen<Find>, origin: PathId) {
  live layer = studio.design.layer(origin)

  <button
    class="plain"
    aria-label="{find.look.name()}: {words.spoken_label(find.orbit)}"
    aria-description={words.height(find.look.bounds)}
    aria-pressed={@layer is not none}
    style.--ink={@layer?.ink.color}
    on.click={
      stage.glimpse(none)
      if browser.event_of(event.handle)?.target_element?.closest("li") is some(it) { hold(it) }
      picker.toggle_layer(origin, find.look)
    }
    on.pointerenter={if not event.touch and @layer is none { stage.glimpse(find) }}
    on.pointerleave={stage.glimpse(none)}
    on.focus={if @layer is none and is_keyboard_on_a_card() { stage.glimpse(find) }}
    on.blur={stage.glimpse(none)}
  >
    <canvas on.mount={thumbnail.paint(element, find)}></canvas>
    if @layer is not none { <span class="tick"><Icon name={icons.check}/></span> }
    <b>{find.look.name()}</b>
    <small>{words.label(find.orbit)}</small>
    <span class="height">{words.height(find.look.bounds)}</span>
  </button>
}
