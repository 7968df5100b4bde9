import test_tabs { BrowserTab, css, wait }
import ../testing/controls {
  scroll_to, search_between, text_of, world_size_shown, world_size_slider,
}
import ../testing/designs { design_of }
import ../testing/rows { blue, part, pink, size_slider }
import ../testing/visit { open_page, phone }

with test_tabs

const page = css("main")

// Puts a finger on a slider, `along` of the way from its left end, moves it and lifts it.
fn swipe(tab: BrowserTab, slider: Str, along: F64, dx: F64, dy: F64) {
  box = tab.bounding_box(slider)
  (x, y) = (along * box.width, box.height / 2.0)
  tab.finger_down(slider, x, y)
  if (dx, dy) != (0.0, 0.0) { tab.finger_move(slider, x + dx, y + dy) }
  tab.finger_up()
  wait(1s)
}

test "a swipe up the page that starts on a slider only scrolls" {
  set_time_limit(240s)
  tab = open_page(until: :searched, size: phone, has_touch: true)
  for _ in 0..5 { tab.press_in(size_slider(blue), "right") }
  for slider in [
    size_slider(blue),
    part(pink, ".more input"),
    world_size_slider,
    "Slowest launch",
  ] {
    scroll_to(tab, slider, 600.0)
    top = tab.bounding_box(slider).y
    swipe(tab, slider, 0.8, 0.0, -200.0)
    expect tab.bounding_box(slider).y < top - 150.0
    expect text_of(tab, part(blue, ".reading")) == "1.81 tall"
    expect text_of(tab, part(pink, ".count")) == "9 threads" and world_size_shown(tab) == "1×"
    expect text_of(tab, css("output")) == "0.00 to 2.00"
    expect tab.is_visible("201 different shapes")
  }

  tab.reload()
  wait(100ms)
  expect text_of(tab, part(blue, ".reading")) == "1.81 tall"
}

test "a sideways drag or a tap sets a slider" {
  set_time_limit(240s)
  tab = open_page(until: :searched, size: phone, has_touch: true)
  scroll_to(tab, size_slider(blue), 600.0)
  swipe(tab, size_slider(blue), 0.43, -130.0, 0.0)
  expect text_of(tab, part(blue, ":is(b, .reading, .remark)"))
    == "Ring, 0.05 tall, It would hit Pearl"
  scroll_to(tab, world_size_slider, 600.0)
  swipe(tab, world_size_slider, 0.99, 0.0, 0.0)
  expect world_size_shown(tab) == "4×"
}

fn all_stored(tab: BrowserTab) -> List<Text?> {
  ["design", "notch", "speeds"].map(key => tab.stored(:local, key))
}

// What the page shows includes each slider's value.
fn state(tab: BrowserTab) -> (Text, List<Text?>) { (tab.screen(), all_stored(tab)) }

// Each is where a finger goes, from where it came down. Some waver before they set off.
const scrolls: List<List<(F64, F64)>> = [
  [(0.0, -90.0)],
  [(0.0, 90.0)],
  [(60.0, -70.0)],
  [(-64.0, -64.0)],
  [(6.0, 0.0), (6.0, 90.0)],
  [(0.0, -40.0), (-90.0, -40.0)],
]

// This finds the sliders on the page, so it covers any that's added.
test "no touch that scrolls the page changes anything, even for a moment, whichever slider it's on" {
  set_time_limit(240s)
  (width, height) = each((390, 800), (820, 700))
  tab = open_page(design_of([:bean]), until: :sized, size: (width, height), has_touch: true)
  search_between(tab, 125, 125)
  before = state(tab)
  sliders = css("input[type=range]")
  expect tab.count(sliders) >= 5
  scroll_to(tab, page, 0.0)
  for at, unscrolled in tab.bounding_boxes(sliders) {
    for i, moves in scrolls {
      // This puts the slider below a phone's print, with room to scroll either way.
      scroll_to(tab, page, min(-60.0, 500.0 - unscrolled.y))
      box = tab.bounding_boxes(sliders)[at]
      top = tab.bounding_box(page).y

      // Whole pixels keep a diagonal exact.
      x = (box.x + [0.3, 0.7][i % 2] * box.width).round()
      y = (box.y + box.height / 2.0).round()
      tab.finger_down(page, x, y - top)
      for (dx, dy) in moves {
        wait(50ms)
        expect state(tab) == before
        tab.finger_move(page, x + dx, y + dy - tab.bounding_box(page).y)
      }

      tab.finger_up()
      wait(500ms)
      expect tab.bounding_box(page).y != top and state(tab) == before
    }
  }
}

fn number(text: Text?) -> F64 { text?.to_float() else panic("it's a number") }

// The thumb is 16 pixels wide, and is at the step that's nearest to `x`, give or take a pixel.
fn expect_thumb_at(tab: BrowserTab, slider: Str, x: F64) {
  (low, high) = (number(tab.attribute(slider, "min")), number(tab.attribute(slider, "max")))
  step = number(tab.attribute(slider, "step") else "1")
  box = tab.bounding_box(slider)
  scale = (box.width - 16.0) / (high - low)
  thumb = box.x + 8.0 + scale * (number(tab.value(slider)) - low)
  expect thumb.is_near(x, 0.5 * step * scale + 1.0)
}

test "each slider follows a tap, and follows a sideways drag before it ends" {
  set_time_limit(240s)
  tab = open_page(design_of([:bean]), until: :sized, size: phone, has_touch: true)
  for slider in [size_slider(1), part(1, ".more input"), world_size_slider, "Slowest launch"] {
    scroll_to(tab, slider, 600.0)
    for (along, dx, dy) in [(0.7, 0.0, 0.0), (0.5, -50.0, 0.0), (0.3, 60.0, -30.0)] {
      box = tab.bounding_box(slider)
      (x, y) = (box.x + along * box.width, box.y + box.height / 2.0 - tab.bounding_box(page).y)
      before = all_stored(tab)
      tab.finger_down(page, x, y)
      if dx == 0.0 { tab.finger_up() } else { tab.finger_move(page, x + dx, y + dy) }
      wait(100ms)
      expect all_stored(tab) != before
      expect_thumb_at(tab, slider, x + dx)
      if dx != 0.0 { tab.finger_up() }
      wait(100ms)
      expect_thumb_at(tab, slider, x + dx)
    }
  }
}

// A test's page doesn't glide by itself, so this sends the events of one that does.
test "a finger that catches the page as it glides doesn't set the slider that it lands on" {
  set_time_limit(120s)
  tab = open_page(design_of([:bean]), until: :sized, size: phone, has_touch: true)
  for (events, setting) in [
    ("pointercancel scroll", "1×"),
    ("pointercancel scroll scrollend", "4×"),
  ] {
    for event in events.words() { tab.fire_event(page, event) }
    swipe(tab, world_size_slider, 0.99, 0.0, 0.0)
    expect world_size_shown(tab) == setting
  }
}
