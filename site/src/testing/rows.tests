// Reading the list of layers. Its rows are counted from 1.
import test_tabs { BrowserTab, css }
import ./controls { text_of }

// The rows of a first visit's print, and that of the first card to be picked.
pub const gold = 1
pub const violet = 2
pub const blue = 3
pub const pink = 4
pub const picked = 5

pub fn layer_names(tab: BrowserTab) -> List<Text> { tab.texts(css(".layer b")) }

pub fn part(row: Int, selector: Str) -> Text { css(".layer:nth-child({row}) {selector}") }
pub fn size_slider(row: Int) -> Text { part(row, ".size input") }
pub fn remove_button(row: Int) -> Text { part(row, "[aria-label^=Remove]") }

pub fn size_remark(tab: BrowserTab, row: Int) -> Text { text_of(tab, part(row, ".remark")) }

pub fn height_of(tab: BrowserTab, row: Int) -> F64 {
  text_of(tab, part(row, ".reading")).cut(' ').0.to_float() else panic("it has no height")
}

// A row's name and height, and its Reset if it has one.
pub fn summary(tab: BrowserTab, row: Int) -> Text {
  text_of(tab, part(row, ":is(b, .reading, .reset)"))
}

pub fn figures(tab: BrowserTab, row: Int) -> List<Text> {
  tab.click(part(row, "[aria-label^=Figures]"))
  shown = tab.texts(part(row, "dd"))
  tab.press("escape")
  shown
}
