// Follows a closed path as the mass dial turns. At each step, its launch is changed as little as
// will close it again. The whole track is worked out from the notch where the path was found, so a
// notch always gives the same path, however the dial got there.
import ./orbit { Orbit, Seed, close }
import ./refine { directions, nudged, refine }
import ./worlds { Notch, Worlds, last_notch }

// `seeds` has the launch for each notch from `first` on.
pub data Track { first: Notch, seeds: List<Seed> }

pub fn Track.at(self, notch: Notch) -> Seed? { @seeds.get(notch - @first) }
pub fn Track.last(self) -> Int { @first + @seeds.size - 1 }

// This gives none if the seed doesn't close at its own notch.
pub fn follow(home: Notch, seed: Seed) -> Track? {
  orbit = try close(Worlds.at(home), seed)
  lighter = walk(orbit, home, -1)
  Track { first: home - lighter.size, seeds: lighter.reversed() + [seed] + walk(orbit, home, 1) }
}

// The seeds for one notch after another, until the path hits a world, won't close or winds
// otherwise.
fn walk(start: Orbit, home: Notch, direction: Int) -> List<Seed> {
  var walker = Walker { share: start.worlds.share, seed: start.seed }
  var seeds = List<Seed>()
  while Notch.of(home + direction * (seeds.size + 1)) is some(notch) {
    worlds = Worlds.at(notch)
    walker = walker.walk_to(worlds.share) else break
    orbit = close(worlds, walker.seed) else break
    if not orbit.winds_like(start) { break }
    seeds.push(walker.seed)
  }

  seeds
}

// `rate` is how far the launch last had to be nudged for each unit of mass.
data Walker { share: F64, seed: Seed, rate: F64 = 0.0 }

const most_halvings = 5

// A step that needs more than this, or changes the period by more, has jumped to another path.
const largest_correction = 0.004
const largest_change_of_period = 0.02

// Takes one step if it can, and otherwise more and shorter ones.
fn Walker.walk_to(self, share: F64) -> Walker? {
  var walker = self, steps_left = 1, halvings = 0
  while steps_left > 0 {
    stride = (share - walker.share) / F64(steps_left)
    if walker.step_to(share - stride * F64(steps_left - 1)) is some(next) {
      (walker, steps_left) = (next, steps_left - 1)
    } else {
      if halvings == most_halvings { return none }
      (halvings, steps_left) = (halvings + 1, 2 * steps_left)
    }
  }

  walker
}

fn Walker.step_to(self, share: F64) -> Walker? {
  nudge = try directions(Worlds(@share), @seed)?.steepest
  guess = Seed { ..@seed, launch: nudged(@seed.launch, nudge, @rate * (share - @share)) }
  seed = try refine(Worlds(share), guess, nudge, largest_correction)
  if (seed.period / @seed.period - 1.0).abs() > largest_change_of_period { return none }
  Walker { share, seed, rate: nudge.amount(@seed.launch, seed.launch) / (share - @share) }
}
