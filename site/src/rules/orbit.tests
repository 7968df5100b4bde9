import math { pi, tau }
import ./samples { Sample }

// With no Pearl to disturb it, a moon can go round Ember in a circle, at a rate that Kepler gives.
fn circle(radius: F64) -> Seed {
  rate = radius.pow(-1.5) - 1.0
  Seed { launch: Launch { x: -radius, speed: -radius * rate }, period: tau / rate.abs() }
}

const lone = Worlds(0.0)

test "a circle closes, and is labeled by the worlds that it holds" {
  inner = close(lone, circle(0.25)) else panic("a circle closes")
  expect (inner.ember_turns, inner.pearl_turns) == (1, 0)

  // Beyond Pearl, a moon falls behind the turning view, so it seems to go backward.
  outer = close(lone, circle(2.0)) else panic("a circle closes")
  expect (outer.ember_turns, outer.pearl_turns) == (-1, -1)
}

test "a moon that's back in velocity but not in position hasn't closed" {
  // On this wide, slow circle, the gap in position is 1/0.646 times the gap in velocity.
  seed = circle(2.0)
  late_by = 1e-6 / seed.launch.speed
  expect close(lone, Seed { ..seed, period: seed.period + 0.9 * late_by }) is not none
  expect close(lone, Seed { ..seed, period: seed.period + 1.1 * late_by }) is none
}

test "a moon that's back in position but not in velocity hasn't closed" {
  // On this tight one, the gap in velocity is 7 times the gap in position.
  seed = circle(0.25)
  late_by = 1e-6 / (7.0 * 1.75)
  expect close(lone, Seed { ..seed, period: seed.period + 0.9 * late_by }) is not none
  expect close(lone, Seed { ..seed, period: seed.period + 1.1 * late_by }) is none
}

test "a path that closes inside a world is discarded" {
  expect close(lone, circle(0.075)) is not none
  expect close(lone, circle(0.0699)) is none

  // Arenstorf's orbit closes, but it passes 0.006 from the center of Pearl, whose radius is 0.016.
  share = 0.012277471
  launch = Launch { x: 0.994 + share, speed: -2.0015851063790825 }
  expect close(Worlds(share), Seed { launch, period: 17.065216560157963 }) is none
}

test "a stride right through a world is a hit, though both of its ends are outside" {
  worlds = Worlds.at(300)
  for world in World.all {
    through = [-0.1, 0.1].map(y => Point { x: world.x, y, time: 0.0 })
    expect hits(worlds, world, through)
    expect not hits(worlds, world, through.map(it => Point { ..it, x: it.x + 0.4 }))
  }
}

test "a path that's flown twice or more isn't a new path" {
  seed = circle(0.25)
  for laps in 2..=5 {
    expect close(lone, Seed { ..seed, period: F64(laps) * seed.period }) is none
  }
}

test "a flight of no time, or of nonsense, isn't closed" {
  seed = circle(0.25)
  for period in [0.0, 1e-9, -pi, 1e300, F64.nan()] {
    expect close(lone, Seed { ..seed, period }) is none
  }

  for odd in [0.0, 1e100, 1e300, F64.infinity(), F64.nan()] {
    expect close(lone, Seed { ..seed, launch: Launch { x: odd, speed: 1.0 } }) is none
    expect close(lone, Seed { ..seed, launch: Launch { x: 0.5, speed: odd } }) is none
  }
}

test "the moon is a quarter of the way round a circle after a quarter of any lap" {
  orbit = close(lone, circle(0.25)) else panic("a circle closes")
  for lap in [-1.0, 0.0, 3.0] {
    place = orbit.place_at((lap + 0.25) * orbit.seed.period)
    expect length(place.x, place.y + 0.25) < 1e-4
  }
}

test "a path that only closes thanks to its rounding isn't called closed" {
  // This comes back as it's flown here, but the plain model misses by five times the tolerance.
  worlds = Worlds(0.025577992425367357)
  launch = Launch { x: 0.2755345470532664, speed: 2.0015694731498477 }
  flight = fly(worlds, launch, 34.801907933560685) else panic("it hits nothing")
  expect position_gap(launch, flight.finish) < 1e-6 and velocity_gap(launch, flight.finish) < 1e-6
  expect not hits(worlds, :ember, flight.points) and not hits(worlds, :pearl, flight.points)
  expect close(worlds, Seed { launch, period: 34.801907933560685 }) is none
}

test "a path that strays out of the picture is discarded" {
  expect close(lone, circle(2.85)) is not none
  expect close(lone, circle(2.95)) is none
}

test "a launch that would hit a world is told which" {
  worlds = Worlds.at(100)
  for (x, speed, world) in [(0.3, -0.1, World.ember), (1.03, 0.2, World.pearl)] {
    expect world_in_the_way(worlds, Seed { launch: Launch { x, speed }, period: 0.3 }) == world
  }

  expect world_in_the_way(worlds, Sample.eight.seed()) is none
}

test "a path names the larger world that it would hit" {
  worlds = Worlds.at(100)

  // The ring keeps 0.575 from Ember's center, and 0.425 from Pearl's.
  ring = Sample.ring.orbit()
  expect ring.world_hit(Worlds { ..worlds, ember_radius: 0.5, pearl_radius: 0.4 }) is none
  expect ring.world_hit(Worlds { ..worlds, ember_radius: 0.58 }) == World.ember
  expect ring.world_hit(Worlds { ..worlds, pearl_radius: 0.44 }) == World.pearl

  // A path that's wholly inside a world has hit it too.
  expect ring.world_hit(Worlds { ..worlds, ember_radius: 0.7 }) == World.ember
}
