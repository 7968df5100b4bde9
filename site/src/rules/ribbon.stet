// A closed path is one of a family, whose members nest like the lines of a fingerprint. A ribbon is
// a path together with its neighbors, each of which is refined and checked in its own right.
import ./gaps { lines_coincide, typical_gap }
import ./orbit { Orbit, Seed, close, misses }
import ./refine { Directions, directions, nudged, refine }
import ./shape { Bounds }
import ./worlds { Worlds }

pub const most_threads = 15
pub type ThreadCount = Int where 1 <= it <= most_threads

pub type Ribbon { pub readonly middle: Orbit, pub readonly sides: List<Orbit> }
  // One label is true of every thread, and they all belong with the same worlds.
  claim every thread in @sides {
    thread.worlds == @middle.worlds
      and thread.ember_turns == @middle.ember_turns
      and thread.pearl_turns == @middle.pearl_turns
  }

pub fn Ribbon.thread_count(self) -> Int { 1 + @sides.size }

pub spec fn all_miss(ribbon: Ribbon, worlds: Worlds) -> Bool {
  misses(ribbon.middle, worlds) and every thread in ribbon.sides { misses(thread, worlds) }
}

// The threads that miss these larger worlds. There's no ribbon without its middle.
pub fn Ribbon.clear_of(self, worlds: Worlds) -> Ribbon? {
  claim (result is none) == not misses(@middle, worlds)
  claim if result is some(ribbon) { all_miss(ribbon, worlds) }
  claim if result is some(ribbon) {
    identical(ribbon.middle, @middle)
      and identical(ribbon.sides, @sides.filter(thread => misses(thread, worlds)))
  }

  if @middle.world_hit(worlds) is not none { return none }
  Ribbon { middle: @middle, sides: @sides.filter(thread => thread.world_hit(worlds) is none) }
}

// The typical gap between two threads, for a path of size 1. It grows more slowly than the path
// does, so that small and large ones look well together.
const thread_spacing = 0.015

// This adds threads on each side in turn. There are fewer than `count` if the family runs out.
pub fn weave(worlds: Worlds, seed: Seed, count: ThreadCount) -> Ribbon? {
  claim (result is none) == (close(worlds, seed) is none)
  claim if result is some(ribbon) {
    identical(ribbon.middle.worlds, worlds) and ribbon.sides.size < count
  }

  claim if result is some(ribbon) { identical(ribbon.middle.seed, seed) }

  middle = try close(worlds, seed)
  gap = thread_spacing * Bounds.of(middle.flight.points).size().sqrt()
  var sides = List<Orbit>()
  var edges = Deque<Edge>()
  for stride in [first_stride, -first_stride] { edges.push_back(Edge { orbit: middle, stride }) }
  while sides.size + 1 < count {
    edge = edges.pop_front() else break
    next = edge.next(gap) else continue
    if not are_kin(next.orbit, middle) { continue }

    // At its end, a family turns back over the paths that it has been through.
    room = 0.5 * typical_gap(edge.orbit, next.orbit)
    if lines_coincide(middle, next.orbit, room) { continue }
    if sides.any(it => lines_coincide(it, next.orbit, room)) { continue }

    sides.push(next.orbit)
    edges.push_back(next)
  }

  Ribbon { middle, sides }
}

fn are_kin(a: Orbit, b: Orbit) -> Bool { a.worlds == b.worlds and a.winds_like(b) }

// The outermost thread on one side, and how far to nudge its launch to get the next.
data Edge { orbit: Orbit, stride: F64 }

const first_stride = 0.002

// A small change of launch can move a touchy path a long way, so the stride is adjusted until the
// next thread is about `gap` away. Failing that, a nearer one will do.
fn Edge.next(self, gap: F64) -> Edge? {
  ways = try directions(@orbit.worlds, @orbit.seed)
  var stride = @stride, second_best: Edge? = none
  for _ in 0..6 {
    orbit = neighbor(@orbit, ways, stride) else {
      stride /= 4.0
      continue
    }

    ratio = gap / typical_gap(@orbit, orbit)
    if 0.85 < ratio < 1.15 { return Edge { orbit, stride: stride * ratio } }
    if 1.0 < ratio < 8.0 { second_best = Edge { orbit, stride } }
    stride *= ratio.clamp(0.1, 20.0)
  }

  second_best
}

fn neighbor(orbit: Orbit, ways: Directions, stride: F64) -> Orbit? {
  guess = Seed { ..orbit.seed, launch: nudged(orbit.seed.launch, ways.level, stride) }
  close(orbit.worlds, try refine(orbit.worlds, guess, ways.steepest, stride.abs()))
}
