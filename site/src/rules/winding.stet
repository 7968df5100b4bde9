// Counts how many times a loop goes round a world.
import ./flight { Point }
import ./worlds { World }

// Counterclockwise turns count as positive. The last point is joined to the first.
//
// Each turn crosses the line through the worlds once on the world's right, so no angles are needed,
// and nothing is rounded to get a whole number.
pub fn winding(points: [Point], world: World) -> Int {
  // Going round means passing on both sides. Counting on the left instead gives the same number.
  claim result == -left_crossings(points, world)

  var turns = 0
  for i, from in points {
    // The crossings so far, on both sides, add up to the change of side since the first point.
    invariant if points.size > 0 {
      turns + range_list(0, i).sum(j => left_crossing(points, j, world))
        == rise(points[0], points[if i == points.size { 0 } else { i }])
    }

    to = points[next(i, points.size)]
    if passes_right(from, to, world) { turns += rise(from, to) }
  }

  turns
}

fn next(index: Int, size: Int) -> Int {
  if index + 1 == size { 0 } else { index + 1 }
}

// 1 for a stride that crosses the line upward, -1 for one that crosses it downward, and
// otherwise 0.
fn rise(from: Point, to: Point) -> Int { side(to) - side(from) }

fn side(point: Point) -> Int {
  if point.y > 0.0 { 1 } else { 0 }
}

// For a stride that crosses the line, whether it does so on the world's right.
fn passes_right(from: Point, to: Point, world: World) -> Bool {
  from.x + (to.x - from.x) * (from.y / (from.y - to.y)) > world.x
}

spec fn left_crossings(points: [Point], world: World) -> Int {
  range_list(0, points.size).sum(i => left_crossing(points, i, world))
}

spec fn left_crossing(points: [Point], index: Int, world: World) -> Int {
  if index < 0 or index >= points.size { return 0 }
  (from, to) = (points[index], points[if index + 1 == points.size { 0 } else { index + 1 }])
  if passes_right(from, to, world) { 0 } else { rise(from, to) }
}
