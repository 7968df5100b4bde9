// These read pixels, at places that are worked out here from the plain model and the print's
// layout.
import test_tabs { BrowserTab, TestColor, css, wait }
import ../rules/family { Family }
import ../rules/model { fly_slowly }
import ../rules/motion { State }
import ../rules/samples { Sample }
import ../testing/controls { card, dial, flower_card, path_count, search_between }
import ../testing/designs { design_of, enlarged, slid_to_left_end }
import ../testing/disks { Disks }
import ../testing/frame { Frame, print_width, ring_frame, worlds_y }
import ../testing/visit { open_page }

with test_tabs

fn ring_at(time: F64) -> (F64, F64) {
  finish = fly_slowly(0.01215, Sample.ring.seed().launch.state(), time).finish
  (finish.x, finish.y)
}

fn is_gold(color: TestColor) -> Bool { color.r > 150 and color.r > color.b + 60 }
fn is_dark(color: TestColor) -> Bool { color.r + color.g + color.b < 130 }

test "the thread is drawn where the moon flies, in its layer's color" {
  set_time_limit(120s)
  tab = open_page(design_of([:ring]))
  for time in [0.2, 0.7, 1.3] {
    (x, y) = ring_at(time)
    expect is_gold(ring_frame.color_on_screen(tab, "#print", x, y))
    expect is_dark(ring_frame.color_on_screen(tab, "#print", 0.8 * x, 0.8 * y))
  }

  tab.click("Color of Ring")
  tab.click("Sky")
  wait(50ms)
  (x, y) = ring_at(0.7)
  sky = ring_frame.color_on_screen(tab, "#print", x, y)
  expect sky.b > 150 and sky.b > sky.r + 60
}

test "each world is drawn at its place, as large as the disk that paths must miss" {
  tab = open_page(design_of([:ring]))

  // Ember's radius is 0.0697, and Pearl's is 0.0161.
  expect ring_frame.color_on_screen(tab, "#print", 0.0, -0.064).r > 240
    and ring_frame.color_on_screen(tab, "#print", 0.0, -0.077).r < 140
  expect ring_frame.color_on_screen(tab, "#print", 1.0, -0.012).b > 240
    and ring_frame.color_on_screen(tab, "#print", 1.0, -0.022).b < 160
}

test "enlarged worlds are whole, beside the lace or with none left" {
  set_time_limit(120s)
  (notch, ember, pearl) = each((0, 0.280, 0.028), (300, 0.222, 0.222))

  // Slid to its end, the bean is a ring that's inside the enlarged Pearl.
  for design in [
    slid_to_left_end(design_of([:bean], notch: notch), 0),
    design_of([:bean], notch: notch),
  ] {
    tab = open_page(enlarged(design, 16))
    disks = Disks.on_screen(tab)
    disks.expect_radii(ember, pearl)
    expect disks.ember.left > 0.07 and disks.pearl.right < 0.93
    tab.close()
  }
}

test "a large world's glow ends before the lace that's near it" {
  set_time_limit(120s)
  tab = open_page(enlarged(design_of([:ring]), 16))

  // Ember's rim is at 0.279, and the ring at 0.575. Pearl has grown by 0.048, and so has the frame.
  frame = Frame { ..ring_frame, right: 1.148 }
  colors = [0.27, 0.29, 0.42]
    .map(y => frame.locate(print_width(tab), 0.0, y))
    .map(((across, down)) => tab.color_at(css("#print"), across, down))
  expect colors[0].r == 255 and 50 < colors[1].r < 100 and is_dark(colors[2])
}

test "a layer that would hit an enlarged world has no thread and no moon, and isn't glimpsed" {
  set_time_limit(120s)
  (size, has_room) = each((12, true), (13, false))
  tab = open_page(enlarged(design_of([:ring]), size))
  search_between(tab, 35, 45)
  tab.hover(flower_card)
  expect overlay_marks(tab).has(true) == has_room

  tab.click(flower_card)
  tab.click("Remove Ring")
  wait(100ms)
  expect (path_count(tab) > 0) == has_room
  tab.set_frame_rate(100)
  tab.click("Moons")
  wait(30ms)
  expect overlay_marks(tab).has(true) == has_room
}

test "a moon runs the way that its label says, and only while moons are on" {
  set_time_limit(120s)
  tab = open_page(design_of([:ring]))
  expect tab.texts(css(".layer .title small")) == ["Ember 1↻ · Pearl 0"]
  expect ring_frame.color_on_screen(tab, "#overlay", -0.575, 0.0).a == 0
  tab.click("Moons")
  wait(700ms)

  // Clockwise from the left is over the top.
  (x, y) = ring_at(0.47)
  expect y > 0.5
    and ring_frame.color_on_screen(tab, "#overlay", x, y).a > 150
    and ring_frame.color_on_screen(tab, "#overlay", x, -y).a == 0
  tab.click("Moons")
  wait(50ms)
  expect ring_frame.color_on_screen(tab, "#overlay", x, y).a == 0
}

test "a moon keeps its place in its lap when the dial turns" {
  set_time_limit(120s)
  tab = open_page(design_of([:ring]))
  tab.set_frame_rate(10)
  tab.click("Moons")
  wait(20s)

  // The ring's lap is 2% longer for Pluto and Charon, which would add up over seven laps.
  tab.click("Pluto & Charon")
  wait(200ms)
  lap = (0.7 * 20.05 / Sample.ring.period).floor_mod(1.0)
  place =
    fly_slowly(0.1085, State { x: -0.571135, y: 0.0, vx: 0.0, vy: 1.810267 }, lap * 1.955559).finish
  expect ring_frame.color_on_screen(tab, "#overlay", place.x, place.y).a > 50
}

test "a moon moves to its layer's slid path" {
  set_time_limit(120s)
  tab = open_page(design_of([:ring]), until: :sized)
  tab.type("Size of Ring", "-10")
  wait(100ms)
  tab.click("Moons")
  wait(700ms)

  // The ring is 0.2 smaller all round, so the picture spans from its new launch to 1.1.
  seed = Family.of(Worlds.at(100), Sample.ring.seed())?.at(-10).seed else panic("it closes")
  place = fly_slowly(0.01215, seed.launch.state(), 0.47).finish
  expect seed.launch.x.is_near(-0.375, 0.02)
  frame = Frame { left: seed.launch.x }
  expect frame.color_on_screen(tab, "#overlay", place.x, place.y).a > 150
}

test "a card's path is glimpsed on the print while the pointer is on it" {
  set_time_limit(120s)
  tab = open_page(design_of([:ring]))
  search_between(tab, 35, 45)
  place = fly_slowly(0.01215, Sample.four_petals.seed().launch.state(), 1.0).finish
  tab.hover(flower_card)
  expect ring_frame.color_on_screen(tab, "#overlay", place.x, place.y).r > 150
  tab.hover("Moons")
  expect ring_frame.color_on_screen(tab, "#overlay", place.x, place.y).a == 0

  // Once it's picked, the glimpse mustn't cover the new layer.
  tab.click(flower_card)
  expect ring_frame.color_on_screen(tab, "#overlay", place.x, place.y).a == 0
}

test "a card for the masses that the dial has left isn't glimpsed on the print" {
  set_time_limit(120s)
  tab = open_page(design_of([:ring]))
  search_between(tab, 35, 45)
  tab.hover(flower_card)
  place = fly_slowly(0.01215, Sample.four_petals.seed().launch.state(), 1.0).finish
  expect ring_frame.color_on_screen(tab, "#overlay", place.x, place.y).r > 150

  // The old cards stay up for 400 ms.
  tab.press_in(dial, "right")
  wait(100ms)
  tab.hover(flower_card)
  expect ring_frame.color_on_screen(tab, "#overlay", place.x, place.y).a == 0
}

test "a card's path is glimpsed while the keyboard is on it" {
  set_time_limit(120s)
  tab = open_page(design_of([:ring]))
  search_between(tab, 35, 45)
  place = fly_slowly(0.01215, Sample.four_petals.seed().launch.state(), 1.0).finish
  tab.press_in(flower_card, "tab")
  tab.press("shift+tab")
  expect ring_frame.color_on_screen(tab, "#overlay", place.x, place.y).r > 150
  tab.focus("Moons")
  expect ring_frame.color_on_screen(tab, "#overlay", place.x, place.y).a == 0
}

// Which of some places across the print have something drawn over them.
fn overlay_marks(tab: BrowserTab) -> List<Bool> {
  middle = worlds_y(print_width(tab))
  List.filled_by(130, i => tab.color_at(css("#overlay"), 5.0 * F64(i), middle).a > 0)
}

test "the keyboard is shown what the pointer is, for cards that are picked and cards that aren't" {
  set_time_limit(120s)
  tab = open_page(design_of([:ring, :four_petals]))
  search_between(tab, 35, 45)
  var kinds = Set<Bool>()
  for number in 1..=3 {
    is_picked = tab.attribute(card(number), "aria-pressed") == "true"
    kinds.add(is_picked)
    tab.hover(card(number))
    by_pointer = overlay_marks(tab)
    expect by_pointer.has(true) == not is_picked
    tab.hover("Moons")
    tab.press_in(card(number), "tab")
    tab.press("shift+tab")
    expect overlay_marks(tab) == by_pointer
    tab.focus("Moons")
  }

  expect kinds.size == 2
}
