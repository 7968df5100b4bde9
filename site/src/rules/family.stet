// The stops of a Size slider, which are closed paths of one family, in order. They're all worked
// out from the starting path, so a stop always gives the same path, however the slider got there.
import ./bearing { Bearing }
import ./gaps { Outline, lap_outline, moons_apart, moons_coincide, widest_gap }
import ./nearness { all_within, leaps }
import ./orbit { Orbit, Seed, close, world_in_the_way }
import ./shape { Look, path_length }
import ./worlds { World, Worlds }

// On each side of the starting path.
pub const most_stops = 150

pub data Stop { seed: Seed, name: Text }

// The stops on one side, going outward from the starting path, which is the first of them. `hit` is
// the world that the next would hit, if that's why there are no more.
pub data Side { stops: List<Stop>, hit: World? }

// Stop 0 is the starting path. Those to its left have negative numbers.
pub type Family { pub readonly worlds: Worlds, pub readonly left: Side, pub readonly right: Side }
  claim is_run(@worlds, @left.stops) and is_run(@worlds, @right.stops)
  claim identical(@left.stops[0], @right.stops[0])

spec fn is_run(worlds: Worlds, stops: [Stop]) -> Bool {
  stops.size >= 1
    and close(worlds, stops[0].seed) is not none
    and every i in 1..stops.size { are_neighbors(worlds, stops[i - 1].seed, stops[i].seed) }
}

// Both close, they have the same label, and no point of either is over 0.1 from the other.
spec fn are_neighbors(worlds: Worlds, seed: Seed, other_seed: Seed) -> Bool {
  a = close(worlds, seed) else return false
  b = close(worlds, other_seed) else return false
  a.ember_turns == b.ember_turns
    and a.pearl_turns == b.pearl_turns
    and all_within(a.flight.points, b.flight.points, 0.1)
    and all_within(b.flight.points, a.flight.points, 0.1)
}

pub fn Family.first(self) -> Int { 1 - @left.stops.size }
pub fn Family.last(self) -> Int { @right.stops.size - 1 }

pub fn Family.at(self, number: Int) -> Stop {
  require @first() <= number <= @last()

  if number < 0 { @left.stops[-number] } else { @right.stops[number] }
}

// The harm that the runs are there to prevent: a slider that makes its layer leap, or changes its
// label, as it goes from any stop to the next.
pub proof fn never_leaps(family: Family, number: Int) {
  require family.first() <= number < family.last()

  claim are_neighbors(family.worlds, family.at(number).seed, family.at(number + 1).seed)
}

// This gives none if the seed doesn't close.
pub fn Family.of(worlds: Worlds, seed: Seed) -> Family? {
  claim (result is none) == (close(worlds, seed) is none)
  claim if result is some(family) {
    identical(family.worlds, worlds) and identical(family.at(0).seed, seed)
  }

  start = try close(worlds, seed)
  bearing = Bearing.of(worlds, seed)
  var passed: List<Outline> = [lap_outline(start)]
  one = walk(start, bearing, edit passed)
  other = walk(start, bearing?.reversed(), edit passed)
  if first_length(worlds, one) >= first_length(worlds, other) {
    Family { worlds, left: other, right: one }
  } else {
    Family { worlds, left: one, right: other }
  }
}

// The length of the path at a side's first stop, or of the starting path if there's none.
fn first_length(worlds: Worlds, side: Side) -> F64 {
  stop = side.stops.get(1) else side.stops[0]
  path_length((close(worlds, stop.seed) else panic("every stop closes")).flight.points)
}

fn Stop.of(orbit: Orbit) -> Stop { Stop { seed: orbit.seed, name: Look.of(orbit).name() } }

const largest_move_per_stop = 0.1

// `passed` has the outline of every stop so far, on either side.
fn walk(start: Orbit, bearing: Bearing?, edit passed: List<Outline>) -> Side {
  proved require identical(close(start.worlds, start.seed), some(start))
  claim is_run(start.worlds, result.stops) and identical(result.stops[0], Stop.of(start))

  var stops: List<Stop> = [Stop.of(start)]
  var walker = Walker { orbit: start, bearing: bearing else return Side { stops, hit: none } }
  while stops.size <= most_stops {
    invariant identical(close(start.worlds, stops[stops.size - 1].seed), some(walker.orbit))

    next = match walker.next_stop() {
      :arrived(it) => it
      :stopped(hit) => return Side { stops, hit }
    }

    if leaps(walker.orbit, next.orbit, largest_move_per_stop) { break }

    // A family that has turned back lands on an earlier stop, or halfway between two at the worst.
    here = lap_outline(next.orbit)
    room = 0.6 * moons_apart(lap_outline(walker.orbit), here)
    if passed.any(earlier => moons_coincide(earlier, here, room)) { break }
    passed.push(here)
    stops.push(Stop.of(next.orbit))
    walker = next
  }

  Side { stops, hit: none }
}

// `stride` is for the next step along the bearing.
data Walker { orbit: Orbit, bearing: Bearing, stride: F64 = 0.005 }

type Progress = arrived(Walker) | stopped(hit: World?)

// The widest gap between the paths of two neighboring stops is about this.
const stop_spacing = 0.02

const most_tries = 100
const shortest_stride = 1e-7

// Takes one step if it can, and otherwise more and shorter ones.
fn Walker.next_stop(self) -> Progress {
  claim if result is :arrived(walker) {
    identical(close(@orbit.worlds, walker.orbit.seed), some(walker.orbit))
  }

  worlds = @orbit.worlds
  var bearing = @bearing, stride = @stride, moved = 0.0, hit: World? = none
  for _ in 0..most_tries {
    if stride < shortest_stride { break }
    ahead = bearing.step(worlds, stride) else {
      stride /= 2.0
      continue
    }

    found = close(worlds, ahead.seed())
    if found is none { hit = world_in_the_way(worlds, ahead.seed()) }
    if found is not some(orbit) or not orbit.winds_like(@orbit) {
      stride /= 2.0
      continue
    }

    gap = widest_gap(@orbit, orbit)
    pace = stride / (gap - moved).abs()
    if gap > 1.2 * stop_spacing {
      stride = pace * (stop_spacing - moved)
    } else if gap > 0.8 * stop_spacing {
      next_stride = min(pace * stop_spacing, 2.0 * stride)
      return :arrived(Walker { orbit, bearing: ahead, stride: next_stride })
    } else {
      (bearing, moved, stride) = (ahead, gap, min(pace * (stop_spacing - gap), 2.0 * stride))
    }
  }

  :stopped(hit)
}
