// What it takes for a path to be called closed. Only `close` can make an Orbit, and the page draws,
// labels and lists nothing but Orbits.
import ./flight { Flight, Launch, Point, finish_of, fly, records }
import ./motion { State }
import ./scout { scout }
import ./winding { winding }
import ./worlds { World, Worlds, length, own_size }

// A closed path comes back this near to where it began, and to the velocity that it had.
pub const tolerance = 1e-6

// A launch, and the time after which it's expected back.
pub data Seed { launch: Launch, period: F64 }

pub type Orbit {
  pub readonly worlds: Worlds,
  pub readonly seed: Seed,
  pub readonly flight: Flight,
  pub readonly ember_turns: Int,
  pub readonly pearl_turns: Int,
}
  // The record is of this launch, flown past these worlds for the whole period.
  claim @seed.period > 0.0 and identical(fly(@worlds, @seed.launch, @seed.period), some(@flight))
  // Its points run from the launch to the finish, and leave out no part of the period.
  claim records(@flight.points, @seed.launch, @flight.finish, @seed.period)
  // The moon is back, in both position and velocity, to within a millionth.
  claim norm(@flight.finish.x - @seed.launch.x, @flight.finish.y) <= 0.000001
  claim norm(@flight.finish.vx, @flight.finish.vy - @seed.launch.speed) <= 0.000001
  // No stride is long enough to reach either world from where it begins. That includes the one from
  // the last point back to the first, which is drawn too.
  claim keeps_off(@flight.points, 0.0, @worlds.ember_radius)
  claim keeps_off(@flight.points, 1.0, @worlds.pearl_radius)
  // The labels are this path's own.
  claim @ember_turns == winding(@flight.points, :ember)
  claim @pearl_turns == winding(@flight.points, :pearl)

// The claims measure with these, and not with the code's helpers, so one slip can't change both.
pub spec fn norm(x: F64, y: F64) -> F64 { (x * x + y * y).sqrt() }

spec fn keeps_off(points: [Point], center: F64, radius: F64) -> Bool {
  every i, from in points {
    to = points[if i + 1 == points.size { 0 } else { i + 1 }]
    norm(from.x - center, from.y) > radius + norm(to.x - from.x, to.y - from.y)
  }
}

pub spec fn misses(orbit: Orbit, worlds: Worlds) -> Bool {
  keeps_off(orbit.flight.points, 0.0, worlds.ember_radius)
    and keeps_off(orbit.flight.points, 1.0, worlds.pearl_radius)
}

// Flies the whole path, and gives none unless it keeps every rule.
pub fn close(worlds: Worlds, seed: Seed) -> Orbit? {
  claim if result is some(orbit) {
    identical(orbit.worlds, worlds) and identical(orbit.seed, seed)
  }

  flight = try fly(worlds, seed.launch, seed.period)
  if not (position_gap(seed.launch, flight.finish) <= tolerance) { return none }
  if not (velocity_gap(seed.launch, flight.finish) <= tolerance) { return none }
  if hits(worlds, :ember, flight.points) or hits(worlds, :pearl, flight.points) { return none }
  if not goes_anywhere(seed.launch, flight.points) or repeats_itself(worlds, seed) { return none }
  if is_too_touchy(worlds, seed, flight.finish) { return none }
  ember_turns = winding(flight.points, :ember)
  pearl_turns = winding(flight.points, :pearl)
  Orbit { worlds, seed, flight, ember_turns, pearl_turns }
}

fn position_gap(launch: Launch, finish: State) -> F64 { length(finish.x - launch.x, finish.y) }

fn velocity_gap(launch: Launch, finish: State) -> F64 {
  length(finish.vx, finish.vy - launch.speed)
}

pub fn Orbit.position_gap(self) -> F64 { position_gap(@seed.launch, @flight.finish) }
pub fn Orbit.velocity_gap(self) -> F64 { velocity_gap(@seed.launch, @flight.finish) }

// Where the moon is at any time, as it goes round and round.
pub fn Orbit.place_at(self, time: F64) -> Point {
  points = @flight.points[..]
  within = time.floor_mod(@seed.period)
  after = points.partition_point(point => point.time <= within).clamp(1, points.size - 1)
  (from, to) = (points[after - 1], points[after])
  part = ((within - from.time) / (to.time - from.time)).min_ignoring_nan(1.0)
  Point { x: from.x + (to.x - from.x) * part, y: from.y + (to.y - from.y) * part, time }
}

pub fn Orbit.winds_like(self, other: Orbit) -> Bool {
  @ember_turns == other.ember_turns and @pearl_turns == other.pearl_turns
}

// This allows for the whole length of the stride, so a hit can't hide between two points.
fn is_clear(worlds: Worlds, world: World, from: Point, to: Point) -> Bool {
  world.distance(from.x, from.y) > worlds.radius(world) + length(to.x - from.x, to.y - from.y)
}

fn hits(worlds: Worlds, world: World, points: [Point]) -> Bool {
  claim result == not keeps_off(points, world.x, worlds.radius(world))

  for i, from in points {
    to = points[if i + 1 == points.size { 0 } else { i + 1 }]
    if not is_clear(worlds, world, from, to) { return true }
  }

  false
}

// The world that a launch would hit within its period. It's flown through them, as if they were
// points, so one that's aimed dead at a center can't be flown, and gives none.
pub fn world_in_the_way(worlds: Worlds, seed: Seed) -> World? {
  points = Worlds { ..worlds, ember_radius: 0.0, pearl_radius: 0.0 }
  flight = try fly(points, seed.launch, seed.period)
  World.all.first_where(world => hits(worlds, world, flight.points))
}

// The world that this path would hit, if the worlds were as large as these.
pub fn Orbit.world_hit(self, worlds: Worlds) -> World? {
  claim (result is none) == misses(self, worlds)
  claim if result is some(world) { not keeps_off(@flight.points, world.x, worlds.radius(world)) }

  if hits(worlds, :ember, @flight.points) { return :ember }
  if hits(worlds, :pearl, @flight.points) { return :pearl }
  none
}

// A moon that has hardly moved is near its start too, but it hasn't come back from anywhere.
fn goes_anywhere(launch: Launch, points: [Point]) -> Bool {
  points.any(point => length(point.x - launch.x, point.y) > 0.01)
}

// Some paths magnify the least error a billionfold. They may close as they're computed here, but
// that's no evidence that a moon would come back. So a launch that's off by far more than rounding
// has to finish within the tolerance of this one.
fn is_too_touchy(worlds: Worlds, seed: Seed, finish: State) -> Bool {
  launch = Launch { x: seed.launch.x + 1e-13, speed: seed.launch.speed }
  other = finish_of(worlds, launch, seed.period)
  apart = max(
    length(other.x - finish.x, other.y - finish.y),
    length(other.vx - finish.vx, other.vy - finish.vy),
  )
  not (apart <= tolerance)
}

// A shorter path that's flown twice closes too, but its labels would be doubled. It gives itself
// away by crossing the line at right angles well before half of the period is over.
fn repeats_itself(worlds: Worlds, seed: Seed) -> Bool {
  report = scout(worlds, seed.launch, 0.3 * seed.period, Int.max_value())
  report.crossings.any(crossing => crossing.drift.abs() < 1e-4)
}

// The harm that the rule about strides is there to prevent: no point that's drawn is inside a
// world, or on its surface.
pub proof fn stays_outside(orbit: Orbit, index: Int) {
  require 0 <= index < orbit.flight.points.size

  spec point = orbit.flight.points[index]
  claim norm(point.x - 0.0, point.y) > orbit.worlds.ember_radius
  claim norm(point.x - 1.0, point.y) > orbit.worlds.pearl_radius
}

// The harm that the tolerance is there to prevent: the line that's drawn has no gap between its
// ends.
pub proof fn ends_meet(orbit: Orbit) {
  spec points = orbit.flight.points
  spec first = points[0]
  spec last = points[points.size - 1]
  claim norm(last.x - first.x, last.y) <= 0.000001 and first.y == 0.0
}

// At 1×, the print has no need to check a path again.
pub proof fn misses_own(orbit: Orbit, worlds: Worlds) {
  require orbit.worlds == worlds

  claim misses(orbit, worlds.enlarged(own_size))

  prove worlds.enlarged(own_size) == worlds
}
