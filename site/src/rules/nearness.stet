// Tells whether two paths look nearly the same, wherever along them their moons may be.
import ./flight { Point }
import ./orbit { Orbit, norm }
import ./worlds { length }

// Each of the points is within `reach` of one of the others.
pub spec fn all_within(points: [Point], others: [Point], reach: F64) -> Bool {
  every point in points {
    any other in others { norm(other.x - point.x, other.y - point.y) <= reach }
  }
}

// The label changes, or some part of either path is over `reach` from all of the other.
pub fn leaps(from: Orbit, to: Orbit, reach: F64) -> Bool {
  not (to.winds_like(from) and are_within(from.flight.points, to.flight.points, reach))
}

fn are_within(a: [Point], b: [Point], reach: F64) -> Bool {
  claim result == (all_within(a, b, reach) and all_within(b, a, reach))

  stays_near(a, b, reach) and stays_near(b, a, reach)
}

// Similar paths run side by side, so each search begins where the last one ended, and is short.
fn stays_near(points: [Point], others: [Point], reach: F64) -> Bool {
  claim result == all_within(points, others, reach)

  var at = 0
  for point in points {
    at = find_near(point, others, at, others.size, reach)
      else find_near(point, others, 0, at, reach)
      else return false
  }

  true
}

fn find_near(point: Point, others: [Point], from: Int, to: Int, reach: F64) -> Int? {
  require 0 <= from <= to <= others.size

  for at in from..to {
    if length(others[at].x - point.x, others[at].y - point.y) <= reach { return at }
  }

  none
}
