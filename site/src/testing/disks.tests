// Measures the worlds in a print, from the row of pixels that runs through both.
import test_tabs { BrowserTab, TestColor, css }
import ./frame { print_width, worlds_y }
import ./picture { Picture }

// A disk's edges, as parts of the print's width.
pub data Disk { left: F64, right: F64 }

pub data Disks { ember: Disk, pearl: Disk }

pub fn Disks.on_screen(tab: BrowserTab) -> Disks {
  width = print_width(tab)
  count = tab.attribute(css("#print"), "width")?.to_int() else panic("it's been painted")
  Disks.in_row(
    List.filled_by(
      count,
      x => tab.color_at(css("#print"), (F64(x) + 0.5) * width / F64(count), worlds_y(width)),
    )
  )
}

pub fn Disks.in_file(picture: Picture) -> Disks {
  Disks.in_row(List.filled_by(picture.width, x => picture.color_at(x, Int(worlds_y(2400.0)))))
}

fn Disks.in_row(row: [TestColor]) -> Disks {
  Disks { ember: find_disk(row, 255, 157, 66), pearl: find_disk(row, 169, 212, 255) }
}

// A disk is the longest bright stretch that ends in about its world's color, since the highlight of
// a small one reaches nearly to its rim. It has to have both edges.
fn find_disk(row: [TestColor], r: Int, g: Int, b: Int) -> Disk {
  var stretches = List<(Int, Int)>(), from = 0
  for at, color in row {
    if max(color.r, color.b) >= 225 { continue }
    if from > 0 and at - from >= 4 {
      rim = row[at - 2..at]
      if rim.any(it => (it.r - r).abs() + (it.g - g).abs() + (it.b - b).abs() < 60) {
        stretches.push((from, at))
      }
    }

    from = at + 1
  }

  (left, right) = stretches.max_by(it => it.1 - it.0) else panic("a world isn't whole in the print")
  Disk { left: F64(left) / F64(row.size), right: F64(right) / F64(row.size) }
}

pub fn Disk.middle(self) -> F64 { (@left + @right) / 2.0 }

// The part of the print's width that lies between the worlds' centers.
pub fn Disks.unit(self) -> F64 { @pearl.middle() - @ember.middle() }

// The worlds are 1 apart. The screen's pixels are about 0.005 wide, and the file's about 0.0013.
pub fn Disks.expect_radii(self, ember: F64, pearl: F64, within: F64 = 0.005) {
  for (disk, radius) in [(@ember, ember), (@pearl, pearl)] {
    expect ((disk.right - disk.left) / 2.0 / @unit()).is_near(radius, within)
  }
}
