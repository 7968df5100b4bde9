import test_tabs { BrowserTab, css, open_tab, role, wait }
import ./testing/controls { dial, path_count, world_size_slider }
import ./testing/designs { design_of }
import ./testing/visit { open_page, phone }

with test_tabs

test "a first visit opens on a finished print" {
  set_time_limit(120s)
  tab = open_tab("/")
  wait(100ms)
  expect tab.name_of(css("#print"))
    == "A print of 42 closed paths. Ember 98.785% · Pearl 1.215% · like Earth & Moon"
}

test "saved text that makes no sense gives way to the starter" {
  set_time_limit(120s)
  tab = open_page(design_of([]))
  tab.store(:local, "design", `{"title":"Mine","notch":999,"layers":[]}`, is_heard: false)
  tab.store(:local, "speeds", `{"slowest":200,"fastest":100}`, is_heard: false)
  tab.reload()
  wait(100ms)
  expect path_count(tab) == 42 and tab.is_visible("0.00 to 2.00")
}

test "the page states its tolerance" {
  tab = open_page(design_of([]))
  tab.click("How it works")
  expect tab.has_text(
    role(:dialog),
    "within one millionth of its start, in both position and velocity",
  )
  expect tab.texts(css("dialog dt")).has("World size")
  tab.press("escape")
  expect tab.count(role(:dialog)) == 0
}

test "it fits a phone, a tablet and a small laptop" {
  set_time_limit(120s)
  tab = open_page(design_of([:bean, :horseshoe]))
  for (width, height) in [(340, 700), (820, 1100), (1120, 650)] {
    tab.resize(width, height)
    expect not tab.overflows_horizontally(css("html"))
    print = tab.bounding_box(css("#print"))
    expect print.width > 300.0 and not print.overlaps(tab.bounding_box(dial))
  }
}

// The whole print is in the window, above this control, and nothing lies over its corners.
fn expect_print_beside(tab: BrowserTab, control: Str) {
  wait(100ms)
  (print, box) = (tab.bounding_box(css("#print")), tab.bounding_box(control))
  expect print.y >= 0.0 and print.x >= 0.0 and print.x + print.width <= 390.0
  expect print.width > 230.0 and print.y + print.height <= box.y and box.y + box.height <= 801.0
  for (x, y) in [(2.0, 2.0), (print.width - 2.0, print.height - 2.0)] {
    tab.point_at(css("#overlay"), x, y)
  }
}

test "on a phone, the whole print stays in view while she uses the dial, a layer or a card" {
  set_time_limit(240s)
  tab = open_page(until: :searched, size: phone, has_touch: true)

  // The keyboard then goes back up the page, where a control could come to rest under the print.
  last_slider = css(".layer:last-child .size input")
  last_card = css(".shelf li:last-child button")
  tab.tap(last_card)
  expect tab.attribute(last_card, "aria-pressed") == "true"
  expect_print_beside(tab, last_card)
  for control in [last_slider, dial, world_size_slider] {
    tab.press_in(control, "right")
    expect_print_beside(tab, control)
  }
}

test "random use never panics" {
  set_time_limit(120s)
  open_page(design_of([:bean, :eight])).run_random_steps(30)
}
