// A closed path is one of a family, whose members nest like the lines of a fingerprint. A ribbon is
// a path together with its neighbors, each of which is refined and checked in its own right.
import ./orbit { Orbit, Seed, close }
import ./refine { Directions, directions, nudged, refine }
import ./shape { Bounds }
import ./worlds { Worlds, length }

pub const most_threads = 15
pub type ThreadCount = Int where 1 <= it <= most_threads

pub type Ribbon { pub readonly middle: Orbit, pub readonly sides: List<Orbit> }
  // One label is true of every thread, and they all belong with the same worlds.
  claim every thread in @sides {
    thread.worlds == @middle.worlds
      and thread.ember_turns == @middle.ember_turns
      and thread.pearl_turns == @middle.pearl_turns
  }

pub fn Ribbon.thread_count(self) -> Int { 1 + @sides.size }

// The gap between two threads where it's widest, as a part of the path's size.
const spacing = 0.014

// This adds threads on each side in turn. There are fewer than `count` if the family runs out.
pub fn weave(worlds: Worlds, seed: Seed, count: ThreadCount) -> Ribbon? {
  claim (result is none) == (close(worlds, seed) is none)
  claim if result is some(ribbon) {
    identical(ribbon.middle.worlds, worlds) and ribbon.sides.size < count
  }

  middle = try close(worlds, seed)
  gap = spacing * Bounds.of(middle.flight.points).size()
  var sides = List<Orbit>()
  var edges = Deque<Edge>()
  for stride in [first_stride, -first_stride] { edges.push_back(Edge { orbit: middle, stride }) }
  while sides.size + 1 < count {
    invariant sides.size < count and every thread in sides { are_kin(thread, middle) }

    edge = edges.pop_front() else break
    next = edge.next(gap) else continue
    if not are_kin(next.orbit, middle) { continue }
    sides.push(next.orbit)
    edges.push_back(next)
  }

  Ribbon { middle, sides }
}

fn are_kin(a: Orbit, b: Orbit) -> Bool { a.worlds == b.worlds and a.winds_like(b) }

// The outermost thread on one side, and how far to nudge its launch to get the next.
data Edge { orbit: Orbit, stride: F64 }

const first_stride = 0.002

// A small change of launch can move a touchy path a long way, so the stride is adjusted until the
// next thread is about `gap` away.
fn Edge.next(self, gap: F64) -> Edge? {
  ways = try directions(@orbit.worlds, @orbit.seed)
  var stride = @stride
  for _ in 0..5 {
    orbit = neighbor(@orbit, ways, stride) else {
      stride /= 4.0
      continue
    }

    ratio = gap / separation(@orbit, orbit)
    stride *= ratio.clamp(0.1, 20.0)
    if 0.85 < ratio < 1.15 { return Edge { orbit, stride } }
  }

  none
}

fn neighbor(orbit: Orbit, ways: Directions, stride: F64) -> Orbit? {
  guess = Seed { ..orbit.seed, launch: nudged(orbit.seed.launch, ways.level, stride) }
  close(orbit.worlds, try refine(orbit.worlds, guess, ways.steepest, stride.abs()))
}

// The farthest that two moons get from each other, at the same parts of their laps.
fn separation(a: Orbit, b: Orbit) -> F64 {
  var widest = 0.0
  for i in 0..=100 {
    part = F64(i) / 200.0
    (one, other) = (a.place_at(part * a.seed.period), b.place_at(part * b.seed.period))
    widest = max(widest, length(one.x - other.x, one.y - other.y))
  }

  widest
}
