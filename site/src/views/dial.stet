// The mass dial. It's half a circle, with an arc inside it for the masses at which each layer
// closes.
import icons { Icon }
import math { pi }
import ../rules/words
import ../rules/worlds { Landmark, last_notch }
import ../state/knob
import ../state/studio
import ../state/tracker

const width = 300.0
const middle_x = 150.0
const middle_y = 146.0
const rim = 132.0

// The point on the dial for a notch, at a distance from its middle.
fn place(notch: Int, radius: F64) -> (F64, F64) {
  angle = pi * F64(notch) / F64(last_notch)
  (middle_x - radius * angle.cos(), middle_y - radius * angle.sin())
}

fn point(notch: Int, radius: F64) -> Text {
  (x, y) = place(notch, radius)
  "{x.to_fixed(1)} {y.to_fixed(1)}"
}

fn arc(from: Int, to: Int, radius: F64) -> Text {
  "M {point(from, radius)} A {radius} {radius} 0 0 1 {point(to, radius)}"
}

fn ticks() -> Text {
  List.filled_by(last_notch / 10 + 1, i => tick(10 * i)).join(" ")
}

fn tick(notch: Int) -> Text {
  reach = if Landmark.all.any(it => it.notch == notch) { 8.0 } else { 3.0 }
  "M {point(notch, rim - reach)} L {point(notch, rim + reach)}"
}

// Below the dial, the pointer holds it at the nearer end.
fn turn_toward(event: PointerEvent) {
  scale = width / event.width
  angle = max(middle_y - event.y * scale, 0.0).atan2(middle_x - event.x * scale)
  knob.turn_to((angle / pi * F64(last_notch)).round().to_int_clamped(0, last_notch))
}

fn turn_by_key(event: KeyEvent) {
  if event.ctrl or event.alt or event.meta { return }
  knob.turn_to(match event.key {
    "ArrowRight" | "ArrowUp" => studio.notch + 1
    "ArrowLeft" | "ArrowDown" => studio.notch - 1
    "PageUp" => studio.notch + 20
    "PageDown" => studio.notch - 20
    "Home" => 0
    "End" => last_notch
    else => return
  })

  event.prevent_default()
}

pub view Masses() {
  <section aria-label="Masses">
    <header>
      <h2>"Masses"</h2>
      <button class="ghost small" on.click={knob.toggle_sweep()}>
        if knob.is_sweeping {
          <Icon name={icons.pause}/>"Stop turning"
        } else {
          <Icon name={icons.play}/>"Turn by itself"
        }
      </button>
    </header>
    <Dial/>
    <div class="landmarks">
      for landmark in Landmark.all {
        <button
          class="small"
          aria-pressed={studio.notch == landmark.notch}
          on.click={knob.turn_to(landmark.notch)}
        >
          {landmark.title}
        </button>
      }
    </div>
  </section>
}

view Dial() {
  var is_held = false
  live handle = place(studio.notch, rim)

  <svg
    viewBox="0 0 {width} 160"
    role="slider"
    tabindex="0"
    aria-label="Mass dial"
    aria-valuemin="0"
    aria-valuemax={last_notch}
    aria-valuenow={studio.notch}
    aria-valuetext={words.masses(studio.notch)}
    on.pointerdown={
      if event.button != 0 { return }
      @is_held = true
      turn_toward(event)
    }
    on.pointermove={if @is_held { turn_toward(event) }}
    on.pointerup={@is_held = false}
    on.pointercancel={@is_held = false}
    on.keydown={turn_by_key(event)}
  >
    <path class="rim" d={arc(0, last_notch, rim)}/>
    <path class="ticks" d={ticks()}/>
    for i, layer in studio.design.layers key layer.origin.key() {
      if tracker.track_of(layer) is some(track) {
        <path
          class="span"
          d={arc(track.first, track.last(), rim - 16.0 - 4.5 * F64(i))}
          stroke={layer.ink.color}
        />
      }
    }
    <path class="needle" d="M {point(studio.notch, 82.0)} L {point(studio.notch, rim)}"/>
    <circle class="handle" cx={@handle.0} cy={@handle.1} r="10"/>
    <text class="ratio" x={middle_x} y="112">{words.ratio(studio.notch)}</text>
    <text class="ember" x={middle_x} y="133">"Ember {words.percent(studio.notch, :ember)}"</text>
    <text class="pearl" x={middle_x} y="150">"Pearl {words.percent(studio.notch, :pearl)}"</text>
  </svg>
}
