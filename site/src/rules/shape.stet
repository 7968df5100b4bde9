// Tells what an orbit looks like, so that it can be named and shelved.
import math { pi, tau }
import ./flight { Point }
import ./orbit { Orbit }
import ./worlds { World, length }

pub table Shape | title: Str   | noun: Str   | hint: Str {
  petals        | "Petals"     | "Flower"    | "They swing out from a world and back, again and again."
  bean          | "Beans"      | "Bean"      | "Each is one plain loop, dented or squashed."
  horseshoe     | "Horseshoes" | "Horseshoe" | "They creep up on Pearl, turn back, and creep up from the other side."
  wreath        | "Wreaths"    | "Wreath"    | "They go right round both worlds, with loops on the way."
  knot          | "Knots"      | "Knot"      | "They cross themselves, in coils and figures of eight."
  ring          | "Rings"      | "Ring"      | "They keep to a nearly even distance."
}

// The box round a path. Every path mirrors itself, so it reaches as far down as up.
pub data Bounds { left: F64, right: F64, top: F64 }

pub fn Bounds.of(points: [Point]) -> Bounds {
  var bounds = Bounds { left: F64.infinity(), right: -F64.infinity(), top: 0.0 }
  for point in points {
    bounds = bounds.join(Bounds { left: point.x, right: point.x, top: point.y.abs() })
  }

  bounds
}

pub fn Bounds.join(self, other: Bounds) -> Bounds {
  Bounds {
    left: min(@left, other.left),
    right: max(@right, other.right),
    top: max(@top, other.top),
  }
}

pub fn Bounds.size(self) -> F64 { max(@right - @left, 2.0 * @top) }

// `lobes` is how often the path swings out from its middle, and `spins` is how many whole turns its
// heading makes, which is 1 or -1 for a plain loop. `tangle` is its length, where a circle of its
// size has a length of 1.
pub data Look { shape: Shape, lobes: Int, spins: Int, tangle: F64, bounds: Bounds }

pub fn Look.of(orbit: Orbit) -> Look {
  points = orbit.flight.points[..]
  bounds = Bounds.of(points)
  world = if orbit.ember_turns == 0 and orbit.pearl_turns != 0 { World.pearl } else { World.ember }
  distances = points.map(point => world.distance(point.x, point.y))
  (left, right) = bending(points)
  traits = Traits {
    lobes: count_lobes(distances),
    spins: ((left - right) / tau).round().to_int_clamped(),
    dent: min(left, right),
    evenness: (distances.min() else 0.0) / (distances.max() else 1.0),
  }

  Look {
    shape: classify(orbit, bounds, traits),
    lobes: traits.lobes,
    spins: traits.spins,
    tangle: path_length(points) / (pi * bounds.size()),
    bounds,
  }
}

pub fn path_length(points: [Point]) -> F64 {
  var total = 0.0
  for i in 1..points.size {
    total += length(points[i].x - points[i - 1].x, points[i].y - points[i - 1].y)
  }

  total
}

// `dent` is the angle that the path bends against its usual way. `evenness` is its least distance
// from the world that it goes round over its greatest.
data Traits { lobes: Int, spins: Int, dent: F64, evenness: F64 }

fn classify(orbit: Orbit, bounds: Bounds, traits: Traits) -> Shape {
  (ember, pearl) = (orbit.ember_turns, orbit.pearl_turns)
  is_plain =
    traits.spins.abs() == 1 and ember.abs() <= 1 and pearl.abs() <= 1 and ember * pearl >= 0
  holds_both = ember < 0 and pearl < 0 and bounds.left < -0.3 and bounds.right > 1.0
  squash = (bounds.right - bounds.left) / (2.0 * bounds.top)
  is_smooth = traits.dent < 0.05
  is_round = 0.8 < squash < 1.25

  if ember == 0 and pearl == 0 and is_horseshoe(orbit.flight.points, bounds) { return :horseshoe }
  if is_plain and is_smooth and is_round { return :ring }
  if not is_plain and is_smooth and traits.evenness > 0.6 { return :ring }
  if is_plain and traits.lobes <= 2 and traits.dent < pi { return :bean }
  if holds_both { return :wreath }
  if traits.lobes >= 3 and (ember != 0 or is_smooth) { return :petals }
  :knot
}

// A horseshoe keeps away from Ember, and reaches more than halfway round it from the far side.
fn is_horseshoe(points: [Point], bounds: Bounds) -> Bool {
  bounds.left < -0.8
    and bounds.right > 0.2
    and points.all(it => World.ember.distance(it.x, it.y) > 0.55)
}

// The total angles by which a loop bends to the left and to the right.
fn bending(points: [Point]) -> (F64, F64) {
  // The last point is the first one again.
  count = points.size - 1
  var left = 0.0, right = 0.0
  for i in 0..count {
    (a, b, c) = (points[i], points[(i + 1) % count], points[(i + 2) % count])
    (ux, uy, vx, vy) = (b.x - a.x, b.y - a.y, c.x - b.x, c.y - b.y)
    angle = (ux * vy - uy * vx).atan2(ux * vx + uy * vy)
    if angle > 0.0 { left += angle } else { right -= angle }
  }

  (left, right)
}

// Counts the peaks in a loop of distances, apart from slight ones.
fn count_lobes(distances: [F64]) -> Int {
  farthest = distances.max() else return 0
  start = distances.find(farthest) else return 0
  slight = 0.06 * farthest
  var lobes = 0, is_falling = true, extreme = farthest
  for i in 1..=distances.size {
    distance = distances[(start + i) % distances.size]
    extreme = if is_falling { min(extreme, distance) } else { max(extreme, distance) }
    if (distance - extreme).abs() > slight {
      if is_falling { lobes += 1 }
      (is_falling, extreme) = (not is_falling, distance)
    }
  }

  lobes
}

pub fn Look.name(self) -> Text {
  if @shape == :petals { "{@lobes} petals" } else { @shape.noun }
}
