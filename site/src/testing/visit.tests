// Opening the page, and what it keeps in the browser.
import json
import test_tabs { BrowserTab, open_blank_tab, wait }
import ../rules/design { Design }

// How far the page gets before a test begins: the print is woven, the Size sliders have their stops
// too, or the gallery is full as well.
pub table Readiness | time: Duration {
  woven             | 100ms
  sized             | 1100ms
  searched          | 2s
}

// Opens the page with its moons off. Without a design, it has a first visit's print. Unless the
// test waits for the search, the speeds are all the same, so that there's nothing to find.
pub fn open_page(
  design: Design? = none,
  until: Readiness = :woven,
  size: (Int, Int) = (1440, 900),
  has_touch: Bool = false,
) -> BrowserTab {
  tab = open_blank_tab()
  if has_touch { tab.add_touch_screen() }
  tab.resize(size.0, size.1)
  tab.set_reduced_motion(true)
  if design is some(it) { store_design(tab, it) }
  if until != :searched { tab.store(:local, "speeds", `{"slowest":250,"fastest":250}`) }
  tab.visit("/")
  wait(until.time)
  tab
}

pub const phone = (390, 800)

pub fn saved_text(tab: BrowserTab) -> Text { tab.stored(:local, "design") else "" }
pub fn saved_design(tab: BrowserTab) -> Design { json.decode<Design>(saved_text(tab)) }

// The page takes this for another tab's work.
pub fn store_design(tab: BrowserTab, design: Design, is_heard: Bool = true) {
  tab.store(:local, "design", json.encode(design), is_heard: is_heard)
}
