import math { tau }
import ./orbit { close }

// With no Pearl, a circle of radius 1/4 has a speed of 7/4 in the turning view.
const rough = Seed { launch: Launch { x: -0.25, speed: -1.7 }, period: 0.85 }
const faster = Nudge { x: 0.0, speed: 1.0 }

test "a rough launch is refined into the circle that Kepler gives" {
  seed = refine(Worlds(0.0), rough, faster, 0.1) else panic("the circle is within reach")
  expect seed.launch.x == -0.25 and seed.launch.speed.is_near(-1.75, 1e-9)
  expect seed.period.is_near(tau / 7.0, 1e-9)
}

test "it gives up rather than go beyond its reach" {
  expect refine(Worlds(0.0), rough, faster, 0.01) is none
}

test "the steepest nudge closes a path with a smaller change" {
  worlds = Worlds(0.0)
  nudge = directions(worlds, rough)?.steepest else panic("the moon crosses the line")
  seed = refine(worlds, rough, nudge, 0.1) else panic("a circle is within reach")
  expect close(worlds, seed) is not none

  // Changing only the speed takes 0.05. The place is measured against the distance to Ember.
  expect length((seed.launch.x + 0.25) / 0.25, seed.launch.speed + 1.7) < 0.04
}
