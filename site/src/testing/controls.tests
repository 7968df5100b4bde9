// Using and reading the page's controls. Those in a layer's row are in rows.tests.
import test_tabs { BrowserTab, TestFile, css, wait }

// The words of everything that matches.
pub fn text_of(tab: BrowserTab, target: Str) -> Text { tab.texts(target).join(", ") }

// Presses a key in a control, and waits for the print to follow.
pub fn press(tab: BrowserTab, control: Str, key: Str, times: Int = 1) {
  for _ in 0..times { tab.press_in(control, key) }
  wait(100ms)
}

// Scrolls the page until the top of this is `y` pixels down the screen, or as near as it can be.
pub fn scroll_to(tab: BrowserTab, target: Str, y: F64) {
  tab.scroll_by(css("#overlay"), 0.0, tab.bounding_box(target).y - y)
  wait(100ms)
}

pub const dial = "Mass dial"

pub fn dial_notch(tab: BrowserTab) -> Text { tab.attribute(dial, "aria-valuenow") else "" }

// This waits for the Size sliders to have their stops again.
pub fn turn_to(tab: BrowserTab, landmark: Str) {
  tab.click(landmark)
  wait(1s)
}

pub fn arcs(tab: BrowserTab) -> List<Text?> {
  List.filled_by(
    tab.count(css(".span")),
    i => tab.attribute(css(".span:nth-of-type({i + 3})"), "d"),
  )
}

// The speeds are in hundredths. This waits for the search to finish.
pub fn search_between(tab: BrowserTab, slowest: Int, fastest: Int) {
  tab.type("Slowest launch", "{slowest}")
  tab.type("Fastest launch", "{fastest}")
  wait(1s)
}

pub fn open_shelf(tab: BrowserTab, title: Str) { tab.click(css("[role=tab]", showing: title)) }

pub fn card(number: Int) -> Text { css(".shelf li:nth-child({number}) button") }

// The card of `Sample.four_petals`, which a search between 35 and 45 finds.
pub const flower_card = "4 petals: 3 turns counterclockwise round Ember, 0 turns round Pearl"
pub const flower_picture = css("[aria-label='{flower_card}'] canvas")

pub const world_size_slider = css(".world-size input")

pub fn world_size_shown(tab: BrowserTab) -> Text { text_of(tab, css(".world-size .reading")) }

// How many paths the print says that it has.
pub fn path_count(tab: BrowserTab) -> Int {
  tab.name_of(css("#print")).split(' ').list()[3].to_int()
    else panic("the print's name has changed")
}

// The browser packs the picture in real time, which a long wait on the page's clock would skip. So
// this takes many short ones.
pub fn download_file(tab: BrowserTab) -> TestFile {
  before = tab.downloads().size
  tab.click("Download")
  for _ in 0..5000 {
    if tab.downloads().get(before) is some(file) { return file }
    wait(10ms)
  }

  panic("nothing was downloaded")
}
