// Ways for page tests to begin.
import json
import test_tabs { BrowserTab, TestFile, css, open_blank_tab, wait }
import ../rules/design { Design, Layer, Origin, Setting }
import ../rules/family { Family }
import ../rules/samples { Sample }
import ../rules/worlds { Worlds }

// Opens the page with this design saved. The speeds are all the same, so the search is over at
// once.
pub fn open_with(design: Design) -> BrowserTab {
  tab = open_blank_tab()
  tab.resize(1440, 900)
  tab.set_reduced_motion(true)
  tab.store(:local, "design", json.encode(design))
  tab.store(:local, "speeds", `{"slowest":250,"fastest":250}`)
  tab.visit("/")
  wait(100ms)
  tab
}

// A design with one thread of each sample. Unless it's told otherwise, the dial is where they were
// found, at the Earth and the Moon.
pub fn design_of(samples: [Sample], notch: Int = 100) -> Design {
  var design = Design.blank(notch)
  for sample in samples {
    layer = design.new_layer(Origin { notch: 100, seed: sample.seed() }, sample.look())
    _ = design.add(Layer { ..layer, threads: 1 })
  }

  design
}

// The design with one of its layers slid to the left end, at the masses where it was picked.
pub fn slid_to_left_end(take design: Design, at: Int) -> Design {
  layer = copy design.layers[at]
  family = Family.of(Worlds.at(layer.origin.notch), layer.origin.seed) else panic("it closes")
  setting = Setting { start: layer.origin, stop: family.first() }
  design.set_slide(layer.origin, layer.slide_to(setting, family))
  design
}

// How many paths the print says that it has.
pub fn path_count(tab: BrowserTab) -> Int {
  tab.name_of(css("#print")).split(' ').list()[3].to_int()
    else panic("the print's name has changed")
}

// The browser packs the picture in real time, which a long wait on the page's clock would skip. So
// this takes many short ones.
pub fn download_file(tab: BrowserTab) -> TestFile {
  before = tab.downloads().size
  tab.click("Download")
  for _ in 0..5000 {
    if tab.downloads().get(before) is some(file) { return file }
    wait(10ms)
  }

  panic("nothing was downloaded")
}

// The design with its worlds this many quarters of their own size.
pub fn enlarged(take design: Design, world_size: Int) -> Design {
  design.world_size = world_size
  design
}

// A first visit, once the search is done.
pub fn open_searched(width: Int = 1440, height: Int = 900) -> BrowserTab {
  tab = open_blank_tab()
  tab.resize(width, height)
  tab.set_reduced_motion(true)
  tab.visit("/")
  wait(2s)
  tab
}

pub fn card(number: Int) -> Text { css(".shelf li:nth-child({number}) button") }

// Opens the page on a touch screen. Without a design, it's a first visit, and the search is done.
pub fn open_by_touch(width: Int, height: Int, design: Design? = none) -> BrowserTab {
  tab = open_blank_tab()
  tab.add_touch_screen()
  tab.resize(width, height)
  tab.set_reduced_motion(true)
  if design is some(it) {
    tab.store(:local, "design", json.encode(it))
    tab.store(:local, "speeds", `{"slowest":250,"fastest":250}`)
  }

  tab.visit("/")
  wait(2s)
  tab
}

// Scrolls the page until the top of this is `y` pixels down the screen, or as near as it can be.
pub fn scroll_to(tab: BrowserTab, target: Str, y: F64) {
  tab.scroll_by(css("#overlay"), 0.0, tab.bounding_box(target).y - y)
  wait(100ms)
}
