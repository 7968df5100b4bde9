// These read the pixels of the downloaded print, which has 2.4 for each unit of its layout.
import test_tabs { BoundingBox, BrowserTab, TestColor, css, wait }
import ../rules/design { Design }
import ../rules/model { fly_slowly }
import ../rules/orbit { Orbit, close }
import ../rules/ribbon { weave }
import ../rules/samples { Sample }
import ../rules/track { follow }
import ../rules/worlds { Worlds }
import ../testing/controls { dial, download_file }
import ../testing/designs { design_of, enlarged, slid_to_left_end }
import ../testing/frame { Frame, ring_frame, worlds_y }
import ../testing/picture { Picture }
import ../testing/visit { open_page, store_design }

with test_tabs

fn download(tab: BrowserTab) -> Picture { Picture.from_png(download_file(tab).body) }

fn print_of(tab: BrowserTab, design: Design) -> Picture {
  store_design(tab, design)
  wait(100ms)
  download(tab)
}

// Where the plain model has the moon, at this part of its lap.
fn place_on(orbit: Orbit, part: F64) -> (F64, F64) {
  finish =
    fly_slowly(orbit.worlds.share, orbit.seed.launch.state(), part * orbit.seed.period).finish
  (finish.x, finish.y)
}

// A ribbon's threads, in order across it.
fn threads_across(sample: Sample, notch: Int, count: Int) -> List<Orbit> {
  seed = follow(100, sample.seed())?.at(notch) else panic("the sample goes this far")
  ribbon = weave(Worlds.at(notch), seed, count) else panic("it closes")
  (ribbon.sides + [ribbon.middle]).sorted_by(thread => thread.seed.launch.x)
}

test "every thread is in the download, at the dial's masses, with darkness between them" {
  set_time_limit(120s)
  notch = each(100, 200)
  var design = design_of([:ring], notch: notch)
  design.restyle(design.layers[0].origin, :gold, 5)
  picture = download(open_page(design))

  // The picture spans from the outermost thread's launch.
  threads = threads_across(:ring, notch, 5)
  frame = Frame { left: threads[0].seed.launch.x }
  expect threads.size == 5
  for part in [0.1, 0.35, 0.6, 0.85] {
    places = threads.map(thread => place_on(thread, part))
    for i, (x, y) in places {
      thread = frame.color_in_file(picture, x, y)
      expect thread.r > 110 and thread.r > thread.b + 30
      (next_x, next_y) = places.get(i + 1) else break
      expect frame.color_in_file(picture, (x + next_x) / 2.0, (y + next_y) / 2.0).r < 70
    }
  }
}

test "each layer is in the download, in its own color, even one that was picked a moment ago" {
  set_time_limit(120s)
  tab = open_page(design_of([:ring]))
  store_design(tab, design_of([:ring, :four_petals]))
  picture = download(tab)
  for part in [0.1, 0.4, 0.9] {
    colors = [Sample.ring, Sample.four_petals]
      .map(sample => place_on(sample.orbit(), part))
      .map(((x, y)) => ring_frame.color_in_file(picture, x, y))
    expect colors[0].r > 240 and colors[0].b < 130
    expect colors[1].b > 240 and colors[1].r < 130
  }
}

// Words are compared as pixels, since fonts differ from one machine to the next.
fn patch(picture: Picture, left: Int, top: Int, width: Int, height: Int) -> List<Int> {
  List.filled_by(width * height, i => picture.color_at(left + i % width, top + i / width).g)
}

// The sky behind two patches may differ a little.
fn reads_like(a: [Int], b: [Int]) -> Bool {
  expect a.any(light => light > 150) and b.any(light => light > 150)
  every i in 0..a.size { (a[i] - b[i]).abs() < 20 }
}

// A line of the legend begins with a dash of color at `x`, and its words stand on `y`.
fn name_at(picture: Picture, x: Int, y: Int) -> List<Int> {
  patch(picture, x + 80, y - 44, 250, 58)
}

fn label_at(picture: Picture, x: Int, y: Int) -> List<Int> {
  patch(picture, x + 340, y - 44, 550, 58)
}

fn dash_at(picture: Picture, x: Int, y: Int) -> Text {
  color = picture.color_at(x + 25, y - 14)
  "#{color.r.hex(2)}{color.g.hex(2)}{color.b.hex(2)}"
}

test "each line of the legend reads as its layer's does alone, and like no other" {
  set_time_limit(120s)
  samples: List<Sample> = [:four_petals, :seven_petals, :wreath, :eight, :horseshoe]
  tab = open_page(design_of([]))
  alone = samples.map(sample => print_of(tab, design_of([sample])))
  for places in [
    [(828, 2737), (828, 2797)][..],
    [(336, 2707), (336, 2767), (336, 2827), (1296, 2707), (1296, 2767)][..],
  ] {
    design = design_of(samples[..places.size])
    picture = print_of(tab, design)
    for i, (x, y) in places {
      expect dash_at(picture, x, y) == design.layers[i].ink.color
      for j, single in alone {
        expect reads_like(name_at(picture, x, y), name_at(single, 828, 2767)) == (i == j)
        expect reads_like(label_at(picture, x, y), label_at(single, 828, 2767)) == (i == j)
      }
    }
  }
}

test "the download has a slid layer's new path, and its new name" {
  set_time_limit(120s)
  var design = design_of([:bean])
  design.restyle(design.layers[0].origin, :sky, 1)
  tab = open_page(design, until: :sized)
  as_picked = download(tab)
  tab.press_in("Size of Bean", "home")
  picture = download(tab)

  // The ring is within the worlds' own bounds, so the picture spans from -0.1 to 1.1.
  seed = slid_to_left_end(design, 0).layers[0].path().seed
  ring = close(Worlds.at(100), seed) else panic("a stop closes")
  frame = Frame { left: -0.1 }
  for part in [0.1, 0.4, 0.9] {
    (x, y) = place_on(ring, part)
    thread = frame.color_in_file(picture, x, y)
    expect (x - 1.0).hypot(y) < 0.075 and thread.b > 240 and thread.r < 170
  }

  name = name_at(picture, 828, 2767)
  expect reads_like(name, name_at(print_of(tab, design_of([:ring])), 828, 2767))
  expect not reads_like(name, name_at(as_picked, 828, 2767))
}

fn title_of(picture: Picture) -> List<Int> { patch(picture, 100, 2380, 2200, 120) }
fn masses_of(picture: Picture) -> List<Int> { patch(picture, 100, 2520, 2200, 60) }

test "the caption follows the dial and the title, each apart from the other" {
  set_time_limit(120s)
  tab = open_page(design_of([:ring]))
  var prints: List<Picture> = [download(tab)]
  for key in ["right", "end"] {
    tab.press_in(dial, key)
    latest = download(tab)
    expect prints.all(earlier => not reads_like(masses_of(earlier), masses_of(latest)))
    expect reads_like(title_of(prints[0]), title_of(latest))
    prints.push(latest)
  }

  tab.type("Title of the print", "For Ada")
  titled = download(tab)
  expect not reads_like(title_of(prints[2]), title_of(titled))
  expect reads_like(masses_of(prints[2]), masses_of(titled))
}

fn on_screen(tab: BrowserTab, box: BoundingBox, x: Int, y: Int) -> TestColor {
  (across, down) = ((F64(x) + 0.5) / 2400.0, (F64(y) + 0.5) / 3000.0)
  tab.color_at(css("#print"), across * box.width, down * box.height)
}

test "the print on the screen is the one that's downloaded" {
  set_time_limit(120s)
  tab = open_page(design_of([:ring, :four_petals]))

  // On a screen this sharp, the two have the same pixels.
  box = tab.bounding_box(css("#print"))
  tab.resize(1440, 900, pixel_ratio: 2400.0 / box.width.round())
  tab.reload()
  wait(100ms)
  tab.type("Threads of Ring", "5")
  tab.click("Pluto & Charon")
  wait(100ms)
  tab.type("Title of the print", "For Ada")
  picture = download(tab)

  // This crosses the ring's threads.
  row = Int(worlds_y(2400.0))
  for x in 160..260 {
    expect on_screen(tab, box, x, row) == picture.color_at(x, row)
  }

  expect patch(picture, 160, row, 100, 1).any(light => light > 150)

  // These cross the title, the masses and both lines of the legend. The browser hints letters
  // differently on a canvas that's in the page, which moves an edge by less than a pixel.
  for (y, from) in [(2450, 1050), (2550, 900), (2725, 900), (2725, 1170), (2785, 1170)] {
    expect patch(picture, from, y, 300, 1).any(light => light > 150)
    for x in from..from + 300 by 3 {
      around = patch(picture, x - 1, y - 1, 3, 3)
      light = on_screen(tab, box, x, y).g
      expect around.any(it => it <= light) and around.any(it => it >= light)
    }
  }
}

test "a layer that would hit an enlarged world is in neither the download's lace nor its legend" {
  set_time_limit(120s)
  tab = open_page(enlarged(design_of([:ring, :four_petals]), 16))
  with_flower = download_file(tab).body
  tab.click("Remove 4 petals")
  expect download_file(tab).body == with_flower
}
