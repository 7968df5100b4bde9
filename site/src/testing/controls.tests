// Using and reading the page's controls.
import test_tabs { BrowserTab, TestFile, css, wait }

// Scrolls the page until the top of this is `y` pixels down the screen, or as near as it can be.
pub fn scroll_to(tab: BrowserTab, target: Str, y: F64) {
  tab.scroll_by(css("#overlay"), 0.0, tab.bounding_box(target).y - y)
  wait(100ms)
}

pub fn card(number: Int) -> Text { css(".shelf li:nth-child({number}) button") }

// How many paths the print says that it has.
pub fn path_count(tab: BrowserTab) -> Int {
  tab.name_of(css("#print")).split(' ').list()[3].to_int()
    else panic("the print's name has changed")
}

// The browser packs the picture in real time, which a long wait on the page's clock would skip. So
// this takes many short ones.
pub fn download_file(tab: BrowserTab) -> TestFile {
  before = tab.downloads().size
  tab.click("Download")
  for _ in 0..5000 {
    if tab.downloads().get(before) is some(file) { return file }
    wait(10ms)
  }

  panic("nothing was downloaded")
}
