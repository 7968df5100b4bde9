// A browser sets a slider as soon as a finger lands on it, before it knows whether the finger will
// scroll the page. This keeps that from the page's handlers until the touch has turned out to be a
// tap or a sideways drag. It covers every slider, including those inside a widget.
import browser

// A finger that's on a slider, and isn't dragging it. It landed at `x` and `y`. The slider is kept
// at `value`, and `wanted` is where the browser last tried to put it.
data Hold {
  slider: HTMLInputElement,
  x: F64,
  y: F64,
  is_scrolling: Bool,
  value: Text,
  wanted: Text? = none,
}

// By the number of the finger.
var holds = Map<Int, Hold>()

// The page glides on after a swipe, and a finger that lands then is only there to catch it. So
// this follows the latest swipe.
// - `over`: the page has come to rest, or another finger has landed since.
// - `begun`: the browser has taken the fingers over, but the page hasn't moved, and may not.
// - `moving`: the page has moved, and hasn't yet come to rest.
type Scroll = over | begun | moving

var scroll = Scroll.over

// A finger wavers by less than this many pixels.
const shortest_drag = 8.0

pub fn guard_sliders() {
  document.on_touchstart(event => for it in event.changed_touches { land(it) }, passive: true)
  document.on_touchmove(event => for it in event.changed_touches { move(it) }, passive: true)
  document.on_touchend(event => for it in event.changed_touches { lift(it) })
  document.on_touchcancel(event => for it in event.changed_touches { let_go(it) })
  document.on_input(event => hold_back(event), capture: true)

  // This is how a browser says that it has taken the fingers over, to scroll or zoom.
  document.on_pointercancel(_ => {
    for _, edit hold in @holds { hold.is_scrolling = true }
    @scroll = :begun
  })

  document.on_scroll(_ => if @scroll == :begun { @scroll = :moving }, capture: true)
  document.on_scrollend(_ => @scroll = :over, capture: true)
}

fn land(touch: Touch) {
  // A slider that was removed from under a finger never told of its lifting.
  let_go(touch)
  is_scrolling = replace(edit @scroll, :over) == :moving
  slider = touch.target.as<HTMLInputElement>() else return
  if slider.type != "range" { return }
  (x, y) = (touch.client_x, touch.client_y)
  @holds[touch.identifier] = Hold { slider, x, y, is_scrolling, value: slider.value }
}

fn move(touch: Touch) {
  edit hold = @holds.get(touch.identifier) else return

  // The page itself may have moved the slider since, as when its stops become known.
  hold.value = hold.slider.value
  (across, down) = ((touch.client_x - hold.x).abs(), (touch.client_y - hold.y).abs())

  // The browser scrolls from 45 degrees up. It rounds in its own way, so this leaves it a pixel.
  if not hold.is_scrolling and across >= shortest_drag and across > down + 1.0 { let_go(touch) }
}

fn hold_back(event: Event) {
  for _, edit hold in @holds {
    if not hold.slider.is_same_node(event.target_element) { continue }
    event.stop_propagation()
    hold.wanted = hold.slider.value
    hold.slider.value = hold.value
    return
  }
}

// A tap's input was held back, so it's sent again. Stet counts sending any event as Navigation.
action lift(touch: Touch) {
  overlap if running

  hold = @holds.swap_remove(touch.identifier) else return
  if not hold.is_scrolling and hold.wanted is some(value) {
    hold.slider.value = value
    _ = await hold.slider.dispatch_event(Event("input", bubbles: true))
  }
}

fn let_go(touch: Touch) { _ = @holds.swap_remove(touch.identifier) }
