import ./flight { Launch }
import ./model { expect_true_to_its_label, fly_slowly }
import ./samples { Sample }
import ./search { Speeds, search_spot }
import ./shape { Bounds }
import ./starter { starter_layers }
import ./strides { distance_to_stride }
import ./track { follow }

// The layers of a first visit's print.
type Starter = gold | violet | blue | pink

fn Starter.seed(self) -> Seed { starter_layers[Int(self)].origin.seed }

fn family_of(notch: Int, seed: Seed) -> Family {
  Family.of(Worlds.at(notch), seed) else panic("it closes")
}

fn orbits_of(family: Family) -> List<Orbit> {
  List.filled_by(
    family.last() - family.first() + 1,
    i => close(family.worlds, family.at(family.first() + i).seed) else panic("a stop closes"),
  )
}

fn height(orbit: Orbit) -> F64 { 2.0 * Bounds.of(orbit.flight.points).top }

test "the blue bean runs from a small ring at Pearl to a large bean at Ember, with one label" {
  set_time_limit(120s)
  family = family_of(100, Starter.blue.seed())
  orbits = orbits_of(family)
  expect family.at(0).seed == Starter.blue.seed() and family.at(0).name == "Bean"
  expect height(orbits[-family.first()]).is_near(1.65, 0.005)
  expect height(orbits[orbits.size - 1]) > 3.0 and family.right.hit == :ember
  expect height(orbits[0]) < 0.15 and family.left.hit == :pearl
  expect family.at(family.first()).name == "Ring"
  expect orbits.all(orbit => (orbit.ember_turns, orbit.pearl_turns) == (0, -1))
}

// A saved slide names its stop by number. Each stop is worked out from the one before, so the ends
// show a change in any.
test "the stops keep their last digits" {
  set_time_limit(120s)
  family = family_of(100, Starter.blue.seed())
  expect family.at(-44).seed.launch == Launch { x: 0.9738553441070708, speed: 0.7090544398320497 }
  expect family.at(59).seed.launch == Launch { x: 0.0753721181085541, speed: 4.94792940378391 }
}

test "the pink bean shrinks to a point beyond Ember, and doesn't grow again" {
  set_time_limit(120s)
  family = family_of(100, Starter.pink.seed())
  orbits = orbits_of(family)
  expect height(orbits[-family.first()]).is_near(1.59, 0.005)
  for i in 1..orbits.size { expect height(orbits[i - 1]) < height(orbits[i]) }
  smallest = Bounds.of(orbits[0].flight.points)
  expect height(orbits[0]) < 0.15 and family.left.hit is none
  expect ((smallest.left + smallest.right) / 2.0).is_near(-0.99, 0.005)
}

test "wherever the steps fall, the pink bean doesn't pass through its point and grow again" {
  set_time_limit(120s)
  pink = family_of(100, Starter.pink.seed())
  var bearing = Bearing.of(pink.worlds, pink.at(pink.first() + 2).seed) else panic("it closes")
  for _ in 0..8 {
    bearing = bearing.step(pink.worlds, 0.003) else panic("it's a short step")
    heights = orbits_of(family_of(100, bearing.seed())).map(height)
    expect heights == heights.sorted() and heights[0] < 0.15
  }
}

test "the gold flower is tallest to the left, where it can't be followed to twins" {
  set_time_limit(120s)
  family = family_of(100, Starter.gold.seed())
  orbits = orbits_of(family)
  expect height(orbits[-family.first()]).is_near(1.14, 0.006)
  expect height(orbits[0]) > 1.33 and family.left.hit == :ember
  track = follow(100, orbits[0].seed) else panic("a stop closes")
  expect track.last() < 300
}

test "for twins, the blue layer runs from Pearl to Ember" {
  set_time_limit(120s)
  seed = follow(100, Starter.blue.seed())?.at(300) else panic("it goes this far")
  family = family_of(300, seed)
  orbits = orbits_of(family)
  expect height(orbits[-family.first()]).is_near(0.81, 0.006) and family.at(0).name == "Ring"
  expect height(orbits[0]) < 0.25 and family.left.hit == :pearl
  expect height(orbits[orbits.size - 1]) > 3.5 and family.right.hit == :ember
}

test "a seed that doesn't close has no family" {
  expect Family.of(Worlds.at(101), Sample.bean.seed()) is none
}

test "a side has no more than 150 stops" {
  set_time_limit(120s)
  launch = Launch { x: 1.4069265945073324, speed: -0.985878525456546 }
  family = family_of(200, Seed { launch, period: 21.023364408522642 })
  expect family.last() == 150 and family.right.hit is none
}

test "a touchy path, whose steps are blurred by rounding, isn't cut short" {
  set_time_limit(240s)

  // It has 164 if every step has to meet the finest limit.
  family = family_of(100, Sample.horseshoe.seed())
  expect family.last() - family.first() > 190
}

// How far the first path gets from the second's line. Every 10th point of half a lap is tried.
fn farthest_from_line(orbit: Orbit, other: Orbit) -> F64 {
  line = other.flight.points[..]
  var farthest = 0.0
  for at in 0..=orbit.flight.points.size / 2 by 10 {
    var nearest = 9.0
    for i in 1..line.size {
      nearest = min(nearest, distance_to_stride(orbit.flight.points[at], line[i - 1], line[i]))
    }

    farthest = max(farthest, nearest)
  }

  farthest
}

test "the stops of the paths that a search finds keep the rules, and are about 0.02 apart" {
  set_time_limit(240s)
  notch = each(0, 100, 200, 300)
  found = search_spot(Worlds.at(notch), 4, Speeds { slowest: 0, fastest: 200 }).orbits
  var moves = List<F64>(), hit_count = 0
  for start in found.filter(orbit => orbit.seed.period < 13.0) {
    family = family_of(notch, start.seed)
    orbits = orbits_of(family)
    expect orbits.all(orbit => orbit.winds_like(start))
    for i in 1..orbits.size by 4 { moves.push(farthest_from_line(orbits[i], orbits[i - 1])) }

    // Right is the way in which it gets longer.
    lengths = orbits.map(orbit => path_length(orbit.flight.points))
    here = -family.first()
    expect lengths[max(here - 1, 0)] < lengths[min(here + 1, orbits.size - 1)]

    for (end, side) in [(orbits[0], family.left), (orbits[orbits.size - 1], family.right)] {
      expect_true_to_its_label(end)

      // The plain model agrees that the world that's named is about a stop away.
      world = side.hit else continue
      nearest = fly_slowly(end.worlds.share, end.seed.launch.state(), end.seed.period).nearest
      expect nearest[Int(world)] - end.worlds.radius(world) < 0.03
      hit_count += 1
    }
  }

  expect moves.size >= 40 and hit_count >= 2 and moves.all(move => 0.002 < move < 0.03)
  expect moves.count(move => move > 0.012) > moves.size * 3 / 4
}

test "no stop is an earlier one again" {
  set_time_limit(120s)

  // This family ends on a shorter path that's flown twice, and turns back there.
  launch = Launch { x: 0.7152475841800001, speed: -0.17288155765133126 }
  orbits = orbits_of(family_of(100, Seed { launch, period: 6.3287537537188445 }))
  expect orbits.size > 3
  for i, orbit in orbits {
    expect orbits[..i].all(earlier => farthest_from_line(orbit, earlier) > 0.005)
  }
}
