import test_tabs { BrowserTab, css, wait }
import ./visits { open_by_touch, scroll_to }

with test_tabs

const blue_size = css(".layer:nth-child(3) .size input")
const world_size = css(".world-size input")

fn text(tab: BrowserTab, selector: Str) -> Text { tab.texts(css(selector)).join(" | ") }

// Puts a finger on a slider, `along` of the way from its left end, and moves it without lifting it.
fn move_finger(tab: BrowserTab, slider: Str, along: F64, dx: F64, dy: F64) {
  box = tab.bounding_box(slider)
  (x, y) = (along * box.width, box.height / 2.0)
  tab.finger_down(slider, x, y)
  if (dx, dy) != (0.0, 0.0) { tab.finger_move(slider, x + dx, y + dy) }
  wait(100ms)
}

fn swipe(tab: BrowserTab, slider: Str, along: F64, dx: F64, dy: F64) {
  move_finger(tab, slider, along, dx, dy)
  tab.finger_up()
  wait(1s)
}

test "a swipe up the page that starts on a slider only scrolls" {
  set_time_limit(240s)
  tab = open_by_touch(390, 800)
  for _ in 0..5 { tab.press_in(blue_size, "right") }
  for slider in [blue_size, css(".layer:nth-child(4) .more input"), world_size, "Slowest launch"] {
    scroll_to(tab, slider, 600.0)
    top = tab.bounding_box(slider).y
    swipe(tab, slider, 0.8, 0.0, -200.0)
    expect tab.bounding_box(slider).y < top - 150.0
    expect text(tab, ".layer:nth-child(3) .height span") == "1.81 tall"
    expect text(tab, ".layer:nth-child(4) .count, .setting, output")
      == "9 threads | 1× | 0.00 to 2.00"
    expect tab.is_visible("201 different shapes")
  }

  tab.reload()
  wait(100ms)
  expect text(tab, ".layer:nth-child(3) .height span") == "1.81 tall"
}

test "a sideways drag or a tap sets a slider" {
  set_time_limit(240s)
  tab = open_by_touch(390, 800)
  scroll_to(tab, blue_size, 600.0)
  swipe(tab, blue_size, 0.43, -130.0, 0.0)
  expect text(tab, ".layer:nth-child(3) :is(b, .height span, .remark)")
    == "Ring | 0.05 tall | It would hit Pearl"
  scroll_to(tab, world_size, 600.0)
  swipe(tab, world_size, 0.99, 0.0, 0.0)
  expect text(tab, ".setting") == "4×"
}
