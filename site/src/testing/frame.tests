// Finds a place among the worlds on the print. These figures are the tests' own, and mustn't be
// taken from the painter that they check.
import test_tabs { BrowserTab, TestColor, css }
import ./picture { Picture }

// Of the print's 1000 units across, the lace takes 860 and has 70 on each side. The worlds are 510
// down.
const print_units = 1000.0
const lace_units = 860.0
const margin_units = 70.0
const units_to_worlds = 510.0

// How far down the line through the worlds is, in a print that's this wide.
pub fn worlds_y(width: F64) -> F64 { units_to_worlds * width / print_units }

// The places that are at the two sides of the lace. Unless a path or a large Pearl goes farther,
// the right one is 0.1 beyond Pearl's center.
pub data Frame { left: F64, right: F64 = 1.1 }

// The ring and the flower with four petals both set out from their leftmost point.
pub const ring_frame = Frame { left: -0.575 }

// How far across and down a place is, in a print that's this wide.
pub fn Frame.locate(self, width: F64, x: F64, y: F64) -> (F64, F64) {
  unit = width / print_units
  scale = unit * lace_units / (@right - @left)
  (unit * margin_units + (x - @left) * scale, worlds_y(width) - y * scale)
}

pub fn print_width(tab: BrowserTab) -> F64 { tab.bounding_box(css("#print")).width }

// The brightest color within half a pixel of a place, on one of the print's canvases.
pub fn Frame.color_on_screen(self, tab: BrowserTab, canvas: Str, x: F64, y: F64) -> TestColor {
  (across, down) = @locate(print_width(tab), x, y)
  around = [(0.0, 0.0), (0.5, 0.0), (-0.5, 0.0), (0.0, 0.5), (0.0, -0.5)]
  brightest(around.map(((dx, dy)) => tab.color_at(css(canvas), across + dx, down + dy)))
}

// The brightest of the four pixels of a download that are nearest to a place.
pub fn Frame.color_in_file(self, picture: Picture, x: F64, y: F64) -> TestColor {
  (across, down) = @locate(2400.0, x, y)
  around = [(-0.5, -0.5), (0.5, -0.5), (-0.5, 0.5), (0.5, 0.5)]
  brightest(around.map(((dx, dy)) => picture.color_at(Int(across + dx), Int(down + dy))))
}

fn brightest(colors: [TestColor]) -> TestColor {
  colors.max_by(it => it.a * (it.r + it.g + it.b)) else TestColor {}
}
