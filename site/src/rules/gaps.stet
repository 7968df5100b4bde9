// Measures how far apart two paths are, by flying a moon along each. The stops of a slider, the
// threads of a ribbon and the steps of a track are placed by these.
//
// Each measure picks its moments in its own way. Saved slides depend on the last digit of the
// answers, so don't make one way do for another, even where they differ only in rounding.
import ./flight { Point }
import ./orbit { Orbit }
import ./worlds { length }

// The second half of a lap only mirrors the first, so most measures leave it out.
const steps_per_half_lap = 100
const steps_per_lap = 2 * steps_per_half_lap

fn part_of_lap(step: Int) -> F64 { 0.5 * F64(step) / F64(steps_per_half_lap) }

fn place_at_step(orbit: Orbit, step: F64) -> Point {
  orbit.place_at(orbit.seed.period * step / F64(steps_per_lap))
}

fn distance(a: Point, b: Point) -> F64 { length(a.x - b.x, a.y - b.y) }

// How far `other` is to the side of a moon that's going from `here` to `ahead`.
fn distance_across(here: Point, ahead: Point, other: Point) -> F64 {
  (dx, dy) = (other.x - here.x, other.y - here.y)
  (along_x, along_y) = (ahead.x - here.x, ahead.y - here.y)
  (along_x * dy - along_y * dx).abs() / length(along_x, along_y)
}

// A moon that runs ahead along the same line hardly shows. So a gap is measured across the line,
// and only this part of the distance between the moons counts.
const weight_of_lead = 0.15

// About how far one path's line is from the other's, where they're farthest apart.
pub fn widest_gap(a: Orbit, b: Orbit) -> F64 {
  var widest = 0.0
  for step in 0..=steps_per_half_lap {
    (here, other) = (place_at_step(a, F64(step)), place_at_step(b, F64(step)))
    across = distance_across(here, place_at_step(a, F64(step) + 0.01), other)
    widest = max(widest, max(across, weight_of_lead * distance(here, other)))
  }

  widest
}

// About how far one path's line is from the other's, on the whole. `head_start` is how much of a
// lap the second moon has flown when the first sets out.
pub fn typical_gap(a: Orbit, b: Orbit, head_start: F64 = 0.0) -> F64 {
  var across_squared = 0.0, farthest = 0.0
  for step in 0..steps_per_half_lap {
    time = part_of_lap(step) * a.seed.period
    (here, other) = (a.place_at(time), b.place_at((part_of_lap(step) + head_start) * b.seed.period))
    across_squared += distance_across(here, a.place_at(time + 0.001), other).powi(2)
    farthest = max(farthest, distance(here, other))
  }

  max((across_squared / F64(steps_per_half_lap)).sqrt(), weight_of_lead * farthest)
}

// Where a moon is at even times after its launch.
pub type Outline = List<Point>

pub fn lap_outline(orbit: Orbit) -> Outline {
  List.filled_by(steps_per_lap, step => place_at_step(orbit, F64(step)))
}

pub fn half_lap_outline(orbit: Orbit) -> Outline {
  List.filled_by(
    steps_per_half_lap + 1,
    step => orbit.place_at(part_of_lap(step) * orbit.seed.period),
  )
}

// How far apart two moons get, even along the same line. The outlines are of the same kind.
pub fn moons_apart(a: Outline, b: Outline) -> F64 {
  var farthest = 0.0
  for step, here in a { farthest = max(farthest, distance(here, b[step])) }
  farthest
}

// A path crosses the line through the worlds at right angles twice a lap, and can be launched from
// either place. So to tell if two are the same, one moon is also given a start of half a lap.
const head_starts = [0.0, 0.5]

// The lines of the two paths are typically less than `room` apart.
pub fn lines_coincide(a: Orbit, b: Orbit, room: F64) -> Bool {
  head_starts.any(head_start => typical_gap(a, b, head_start: head_start) < room)
}

// The moons of two whole laps are always less than `room` apart.
pub fn moons_coincide(a: Outline, b: Outline, room: F64) -> Bool {
  head_starts.any(head_start => {
    lead = Int(head_start * F64(steps_per_lap))
    every step in 0..steps_per_lap { distance(a[step], b[(step + lead) % steps_per_lap]) < room }
  })
}
