// Follows a closed path as the mass dial turns. At each step, its launch is changed as little as
// will close it again. The whole track is worked out from the notch where the path was found, so a
// notch always gives the same path, however the dial got there.
import ./gaps { half_lap_outline, moons_apart }
import ./nearness { all_within, leaps }
import ./orbit { Orbit, Seed, close }
import ./refine { directions, nudged, refine }
import ./worlds { Notch, Worlds, last_notch }

// `seeds` has the launch for each notch from `first` on.
pub type Track { pub readonly first: Notch, pub readonly seeds: List<Seed> }
  claim 1 <= @seeds.size <= last_notch + 1 - @first
  // The path closes at every notch, and turning the dial by one never makes it leap.
  claim every i, seed in @seeds { closed_at(@first + i, seed) is not none }
  claim every i in 1..@seeds.size {
    is_smooth(@first + i - 1, @seeds[i - 1], @first + i, @seeds[i])
  }

spec fn closed_at(notch: Int, seed: Seed) -> Orbit? {
  if 0 <= notch <= last_notch { close(Worlds.at(notch), seed) } else { none }
}

// Both close, they have the same label, and no point of either is over 0.2 from the other.
spec fn is_smooth(notch: Int, seed: Seed, other_notch: Int, other_seed: Seed) -> Bool {
  a = closed_at(notch, seed) else return false
  b = closed_at(other_notch, other_seed) else return false
  a.ember_turns == b.ember_turns
    and a.pearl_turns == b.pearl_turns
    and all_within(a.flight.points, b.flight.points, 0.2)
    and all_within(b.flight.points, a.flight.points, 0.2)
}

pub fn Track.at(self, notch: Notch) -> Seed? {
  claim (result is not none) == (@first <= notch < @first + @seeds.size)
  claim if result is some(seed) { identical(seed, @seeds[notch - @first]) }

  @seeds.get(notch - @first)
}

pub fn Track.last(self) -> Int { @first + @seeds.size - 1 }

// This gives none if the seed doesn't close at its own notch.
pub fn follow(home: Notch, seed: Seed) -> Track? {
  claim (result is none) == (closed_at(home, seed) is none)
  claim if result is some(track) { identical(track.at(home), some(seed)) }

  orbit = try close(Worlds.at(home), seed)
  lighter = walk(orbit, home, -1)
  heavier = walk(orbit, home, 1)
  Track { first: home + 1 - lighter.size, seeds: lighter.reversed() + heavier[1..] }
}

// Even a path that keeps to its family can move fast, as it's about to run out. It's let go before
// that looks like a leap.
const largest_move_per_notch = 0.2

// The seeds for one notch after another, beginning with `home`, until the path hits a world, won't
// close, leaps or can't be found.
fn walk(start: Orbit, home: Notch, direction: Int) -> List<Seed> {
  proved require direction is 1 | -1 and identical(closed_at(home, start.seed), some(start))
  claim result.size >= 1 and identical(result[0], start.seed)
  claim is_walk(result, home, direction)

  var walker = Walker { orbit: start }
  var seeds: List<Seed> = [start.seed]
  while Notch.of(home + direction * seeds.size) is some(notch) {
    invariant identical(
      closed_at(home + direction * (seeds.size - 1), seeds[seeds.size - 1]),
      some(walker.orbit),
    )

    next = walker.walk_to(Worlds.at(notch)) else break
    if leaps(walker.orbit, next.orbit, largest_move_per_notch) { break }
    seeds.push(next.orbit.seed)
    walker = next
  }

  seeds
}

spec fn is_walk(seeds: [Seed], home: Int, direction: Int) -> Bool {
  every i in 1..seeds.size {
    is_smooth(home + direction * (i - 1), seeds[i - 1], home + direction * i, seeds[i])
  }
}

// `rate` is how far the launch last had to be nudged for each unit of mass.
data Walker { orbit: Orbit, rate: F64 = 0.0 }

// A path that passes close by another family needs very short steps for a moment. Those lengthen
// again once they work, and a notch gets only so many tries, or some paths would crawl for minutes.
const usual_halvings = 5
const most_halvings = 11
const most_tries = 100

// A step that needs more than this, changes the period by more or moves the moon farther may have
// jumped to another path. The launch alone doesn't tell, since the launches of two touchy paths can
// be a hair apart.
const largest_correction = 0.004
const largest_change_of_period = 0.02
const largest_moon_move = 0.1

// Takes one step if it can, and otherwise more and shorter ones.
fn Walker.walk_to(self, worlds: Worlds) -> Walker? {
  claim if result is some(walker) {
    identical(close(worlds, walker.orbit.seed), some(walker.orbit))
  }

  if @step_to(worlds) is some(next) { return next }
  var walker = self, steps_left = 2, halvings = 1
  for _ in 0..most_tries {
    stride = (worlds.share - walker.orbit.worlds.share) / F64(steps_left)
    on_the_way = Worlds(worlds.share - stride * F64(steps_left - 1))
    if walker.step_to(if steps_left == 1 { worlds } else { on_the_way }) is some(next) {
      if steps_left == 1 { return next }
      (walker, steps_left) = (next, steps_left - 1)
      if halvings > usual_halvings and steps_left % 2 == 0 {
        (halvings, steps_left) = (halvings - 1, steps_left / 2)
      }
    } else {
      if halvings == most_halvings { return none }
      (halvings, steps_left) = (halvings + 1, 2 * steps_left)
    }
  }

  none
}

fn Walker.step_to(self, worlds: Worlds) -> Walker? {
  claim if result is some(walker) {
    identical(close(worlds, walker.orbit.seed), some(walker.orbit))
  }

  (from, change) = (@orbit.seed, worlds.share - @orbit.worlds.share)
  nudge = try directions(@orbit.worlds, from)?.steepest
  guess = Seed { ..from, launch: nudged(from.launch, nudge, @rate * change) }
  seed = try refine(worlds, guess, nudge, largest_correction)
  if (seed.period / from.period - 1.0).abs() > largest_change_of_period { return none }
  orbit = try close(worlds, seed)
  moon_move = moons_apart(half_lap_outline(@orbit), half_lap_outline(orbit))
  if moon_move > largest_moon_move { return none }
  Walker { orbit, rate: nudge.amount(from.launch, seed.launch) / change }
}
