// Counts how many times a loop goes round a world.
import ./flight { Point }
import ./worlds { World }

// Counterclockwise turns count as positive. The last point is joined to the first.
//
// Each turn crosses the line through the worlds once on the world's right, so no angles are needed,
// and nothing is rounded to get a whole number.
pub fn winding(points: [Point], world: World) -> Int {
  claim result == crossings(points, world, :right)

  // Going round means passing on both sides. Counting on the left instead gives the same number.
  claim result == -crossings(points, world, :left)

  var turns = 0
  for i, from in points {
    invariant turns == range_list(0, i).sum(j => crossing(points, j, world, :right))

    // The crossings so far, on both sides, add up to the change of side since the first point.
    invariant if points.size > 0 {
      turns + range_list(0, i).sum(j => crossing(points, j, world, :left))
        == rise(points[0], points[if i == points.size { 0 } else { i }])
    }

    to = points[next(i, points.size)]
    if passes_right(from, to, world) { turns += rise(from, to) }
  }

  turns
}

fn next(index: Int, size: Int) -> Int {
  if index + 1 == size { 0 } else { index + 1 }
}

// 1 for a stride that crosses the line upward, -1 for one that crosses it downward, and
// otherwise 0.
fn rise(from: Point, to: Point) -> Int { side(to) - side(from) }

fn side(point: Point) -> Int {
  if point.y > 0.0 { 1 } else { 0 }
}

// For a stride that crosses the line, whether it does so on the world's right.
fn passes_right(from: Point, to: Point, world: World) -> Bool {
  from.x + (to.x - from.x) * (from.y / (from.y - to.y)) > world.x
}

// What's below says what a crossing is without the helpers above, so one slip can't change both.
type Hand = left | right

spec fn crossings(points: [Point], world: World, hand: Hand) -> Int {
  range_list(0, points.size).sum(i => crossing(points, i, world, hand))
}

// 1 if this stride goes up across the line on that hand of the world, and -1 if it goes down.
spec fn crossing(points: [Point], index: Int, world: World, hand: Hand) -> Int {
  if index < 0 or index >= points.size { return 0 }
  (from, to) = (points[index], points[if index + 1 == points.size { 0 } else { index + 1 }])
  if (from.y > 0.0) == (to.y > 0.0) { return 0 }
  place = from.x + (to.x - from.x) * (from.y / (from.y - to.y))
  if (place > world.x) != (hand == :right) { return 0 }
  if to.y > 0.0 { 1 } else { -1 }
}
