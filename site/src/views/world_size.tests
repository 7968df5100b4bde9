import test_tabs { BrowserTab, TestColor, css, open_tab, wait }
import ../rules/starter { starter_design }
import ../testing/controls {
  download_file, flower_card, flower_picture, path_count, press, search_between, text_of,
  world_size_shown, world_size_slider,
}
import ../testing/designs { design_of, enlarged }
import ../testing/disks { Disks }
import ../testing/frame { print_width }
import ../testing/picture { Picture }
import ../testing/rows { part, remove_button, size_slider }
import ../testing/visit { open_page, phone, saved_design, store_design }

with test_tabs

fn world_size_remark(tab: BrowserTab) -> Text { text_of(tab, css(".world-size .remark")) }

fn click_and_wait(tab: BrowserTab, target: Str) {
  tab.click(target)
  wait(200ms)
}

fn remove_first(tab: BrowserTab, count: Int) {
  for _ in 0..count { click_and_wait(tab, remove_button(1)) }
}

test "a first visit is at 1×, and 1.5× enlarges both worlds and keeps every path" {
  set_time_limit(240s)
  tab = open_page()
  expect world_size_shown(tab) == "1×"
  Disks.on_screen(tab).expect_radii(0.070, 0.016)
  press(tab, world_size_slider, "right", times: 2)
  expect world_size_shown(tab) == "1.5×"
    and tab.attribute(world_size_slider, "aria-valuetext") == "1.5×"
  Disks.on_screen(tab).expect_radii(0.105, 0.024)
  expect tab.name_of(css("#print"))
    == "A print of 42 closed paths. Ember 98.785% · Pearl 1.215% · like Earth & Moon"
}

test "it runs from 1× to 4× by quarters, and says how many paths don't fit" {
  set_time_limit(120s)
  tab = open_page()
  var settings = List<Text>(), notes = List<Text>()
  press(tab, world_size_slider, "left")
  for _ in 0..14 {
    settings.push(world_size_shown(tab))
    notes.push(world_size_remark(tab))
    press(tab, world_size_slider, "right")
  }

  expect settings.join(" ") == "1× 1.25× 1.5× 1.75× 2× 2.25× 2.5× 2.75× 3× 3.25× 3.5× 3.75× 4× 4×"
  expect [3, 4, 8].map(i => notes[i]) == ["", "1 path doesn't fit", "9 paths don't fit"]
  expect tab.attribute(world_size_slider, "aria-valuetext") == "4×. 20 paths don't fit"
}

test "a layer says how many threads miss an enlarged world, or which world its bright one would hit" {
  set_time_limit(120s)
  tab = open_page(enlarged(starter_design(), 12))
  expect tab.texts(css(".layer .more")) == ["5 of 9 fit", "6 of 11 fit", "13 threads", "9 threads"]
  expect path_count(tab) == 33 and tab.count(css(".resting")) == 0

  store_design(tab, enlarged(starter_design(), 16))
  wait(100ms)
  hit = "At 4× it would hit Ember."
  expect tab.texts(css(".layer .more")) == [hit, hit, "13 threads", "9 threads"]
  expect path_count(tab) == 22 and tab.texts(css(".resting b")) == ["4 petals", "4 petals"]
}

test "a layer that's slid into an enlarged world keeps its slider, and can be slid clear" {
  set_time_limit(120s)
  tab = open_page(enlarged(design_of([:bean]), 16), until: :sized)
  box = tab.bounding_box(size_slider(1))
  press(tab, size_slider(1), "home")
  expect text_of(tab, part(1, ".more")) == "At 4× it would hit Pearl." and path_count(tab) == 0
  expect tab.is_focused(size_slider(1)) and tab.bounding_box(size_slider(1)) == box
  press(tab, size_slider(1), "right", times: 5)
  expect text_of(tab, part(1, ".more")) == "1 thread" and path_count(tab) == 1
}

// Some rows of the print's pixels, through the worlds, the lace and the legend.
fn pixel_rows(tab: BrowserTab) -> List<TestColor> {
  width = print_width(tab)
  [0.45, 0.51, 1.115].flat_map(
    down => List.filled_by(
      100,
      i => tab.color_at(css("#print"), 0.01 * F64(i) * width, down * width),
    )
  )
}

test "moving World size and putting it back gives exactly the print that she had" {
  set_time_limit(240s)
  tab = open_page()
  (steps, away) = each((0, "end"), (6, "end"), (10, "home"))
  press(tab, world_size_slider, "right", times: steps)
  before = (pixel_rows(tab), download_file(tab).body, tab.texts(css(".layer .more")))
  press(tab, world_size_slider, away)
  expect pixel_rows(tab) != before.0 and download_file(tab).body != before.1
  press(tab, world_size_slider, "home")
  press(tab, world_size_slider, "right", times: steps)
  is_same = (pixel_rows(tab), download_file(tab).body, tab.texts(css(".layer .more"))) == before
  expect is_same and saved_design(tab) == enlarged(starter_design(), 4 + steps)
}

// Leaves just the beans of a first print, at 4×.
fn keep_beans_at_largest(tab: BrowserTab) {
  remove_first(tab, 2)
  press(tab, world_size_slider, "end")
}

test "at 4× the beans are as they were, and the worlds follow the dial" {
  set_time_limit(240s)
  tab = open_page()
  keep_beans_at_largest(tab)
  expect world_size_shown(tab) == "4×" and world_size_remark(tab) == ""
  Disks.on_screen(tab).expect_radii(0.279, 0.064)
  expect tab.texts(css(".layer .reading")) == ["1.65 tall", "1.59 tall"]
  expect tab.texts(css(".layer .count")) == ["13 threads", "9 threads"]
  for (landmark, ember, pearl) in [("Sun & Jupiter", 0.280, 0.028), ("Twins", 0.222, 0.222)] {
    click_and_wait(tab, landmark)
    Disks.on_screen(tab).expect_radii(ember, pearl)
    expect world_size_shown(tab) == "4×"
  }
}

test "after a reload, the screen and the file have the same enlarged worlds, in the same places" {
  set_time_limit(240s)
  tab = open_page()
  keep_beans_at_largest(tab)
  tab.reload()
  file = Disks.in_file(Picture.from_png(download_file(tab).body))
  screen = Disks.on_screen(tab)
  expect world_size_shown(tab) == "4×" and tab.value(world_size_slider) == "4"
  file.expect_radii(0.279, 0.064, within: 0.0015)
  screen.expect_radii(0.279, 0.064)
  for (a, b) in [(file.ember, screen.ember), (file.pearl, screen.pearl)] {
    expect a.left.is_near(b.left, 0.002) and a.right.is_near(b.right, 0.002)
  }
}

test "Pearl is whole when it lies beyond all the lace, and Clear leaves the worlds their size" {
  set_time_limit(240s)
  tab = open_page()
  remove_first(tab, 3)
  click_and_wait(tab, "Twins")
  press(tab, world_size_slider, "end")
  disks = Disks.on_screen(tab)
  disks.expect_radii(0.222, 0.222)
  expect path_count(tab) == 9 and 0.85 < disks.pearl.right < 0.93
  click_and_wait(tab, "Clear")
  expect world_size_shown(tab) == "4×" and path_count(tab) == 0
  Disks.on_screen(tab).expect_radii(0.222, 0.222)
}

// The blue bean, five stops to the right, as the build before World size saved it.
const old_design = `{"title":"Old","notch":100,"layers":[{"origin":{"notch":100,"seed":{"launch":`
  + `{"x":0.55,"speed":1.091214385686648},"period":5.872700118801458}},"name":"Bean","ink":"sky",`
  + `"threads":13,"slide":{"setting":{"start":{"notch":100,"seed":{"launch":{"x":0.55,`
  + `"speed":1.091214385686648},"period":5.872700118801458}},"stop":5},"seed":{"launch":`
  + `{"x":0.5061943682015528,"speed":1.222988031011111},"period":5.987613191146359},"name":"Bean"}}]}`

test "a design that was saved before there was a World size opens at 1×, with its slide" {
  set_time_limit(120s)
  tab = open_page(design_of([]))
  press(tab, world_size_slider, "end")
  tab.store(:local, "design", old_design, is_heard: false)
  tab.reload()
  wait(1s)
  expect world_size_shown(tab) == "1×" and tab.value("Size of Bean") == "5"
  expect tab.texts(css(".layer .reading")) == ["1.81 tall"] and path_count(tab) == 13
}

test "the setting stays as she picks, slides, removes and puts back, and cards don't change" {
  set_time_limit(120s)
  tab = open_page(design_of([]))
  press(tab, world_size_slider, "right", times: 6)
  search_between(tab, 35, 45)

  // On this card Ember's center is 44.5 of 120 units across, and its radius is 4.5.
  unit = tab.bounding_box(flower_picture).width / 120.0
  expect [3.5, 6.0].map(up => tab.color_at(flower_picture, 44.5 * unit, (60.0 - up) * unit).a)
    == [255, 0]

  click_and_wait(tab, flower_card)
  wait(1s)
  tab.press_in("Size of 4 petals", "right")
  click_and_wait(tab, "Remove 4 petals")
  click_and_wait(tab, "Undo")
  expect world_size_shown(tab) == "2.5×" and saved_design(tab).layers[0].slide is not none
}

test "one tab's World size and another's layers and dial are all kept" {
  set_time_limit(120s)
  tab = open_page(design_of([:bean, :ring]))
  other = open_tab("/")
  wait(100ms)
  other.click("Turn by itself")
  tab.press_in(world_size_slider, "right")
  other.click("Remove Ring")
  tab.press_in(world_size_slider, "right")
  wait(200ms)
  for it in [tab, other] {
    expect world_size_shown(it) == "1.5×" and it.count(css(".layer")) == 1
  }
}

// The print and each control under it are wholly in the window, and none lies over another.
fn expect_all_in_view(tab: BrowserTab, width: Int, height: Int) {
  boxes = tab.bounding_boxes(css("#print, .tools :is(input, button, small:not(:empty))"))
  expect boxes.size >= 6 and not tab.overflows_horizontally(css("html, .tools, .tools small"))
  for i, box in boxes {
    expect box.x >= 0.0 and box.x + box.width <= F64(width)
    expect box.y >= 0.0 and box.y + box.height <= F64(height)
    expect not boxes[..i].any(other => other.overlaps(box))
  }
}

test "the print and its controls fit the window, and the print follows a pointer's drag" {
  set_time_limit(120s)
  tab = open_page()
  box = tab.bounding_box(world_size_slider)
  tab.point_at(world_size_slider, 8.0, box.height / 2.0)
  tab.pointer_down()
  for (along, said, paths) in [(0.5, "2.5×", 37), (0.73, "3.25×", 22)] {
    tab.point_at(world_size_slider, along * box.width, box.height / 2.0)
    wait(50ms)
    expect world_size_shown(tab) == said
      and path_count(tab) == paths
      and tab.bounding_box(world_size_slider) == box
  }

  tab.pointer_up()
  for (width, height) in [(1440, 900), (1340, 650), (1120, 650), (820, 1100)] {
    tab.resize(width, height)
    wait(50ms)
    expect_all_in_view(tab, width, height)
  }
}

test "on a phone, the whole print is in view while a finger moves World size" {
  set_time_limit(240s)
  tab = open_page(size: phone, has_touch: true)
  box = tab.bounding_box(world_size_slider)
  tab.finger_down(world_size_slider, 10.0, box.height / 2.0)
  tab.finger_move(world_size_slider, 0.18 * box.width, box.height / 2.0)
  wait(100ms)
  expect world_size_shown(tab) == "1.5×" and path_count(tab) == 42
  expect_all_in_view(tab, 390, 800)
  Disks.on_screen(tab).expect_radii(0.105, 0.024, within: 0.009)
  tab.finger_up()
  expect saved_design(tab).world_size == 6
}
