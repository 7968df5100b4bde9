// A plain measure for tests, which shares nothing with the page's own.
import ./flight { Point }

// How far a point is from the straight line that's drawn between two others.
pub fn distance_to_stride(point: Point, from: Point, to: Point) -> F64 {
  (dx, dy, x, y) = (to.x - from.x, to.y - from.y, point.x - from.x, point.y - from.y)
  part = ((x * dx + y * dy) / (dx * dx + dy * dy + 1e-30)).clamp(0.0, 1.0)
  (x - part * dx).hypot(y - part * dy)
}
