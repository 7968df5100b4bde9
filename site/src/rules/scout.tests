import math { pi }
import ./model { fly_slowly }

test "each crossing is on the line, with the moon's velocity there" {
  worlds = Worlds.at(200)
  launch = Launch { x: -0.6, speed: -0.7 }
  report = scout(worlds, launch, 50.0, 3)
  expect report.fate == :flew_on and report.crossings.size == 3
  for crossing in report.crossings {
    model = fly_slowly(worlds.share, launch.state(), crossing.time).finish
    expect model.y.abs() < 1e-8 and (model.x - crossing.x).abs() < 1e-8
    expect (model.vx - crossing.drift).abs() < 1e-8 and (model.vy - crossing.speed).abs() < 1e-8
  }
}

test "a moon that falls in has hit, and one that's flung out has escaped" {
  expect scout(Worlds.at(0), Launch { x: -0.5, speed: 0.5 }, 9.0, 9).fate == :hit
  expect scout(Worlds.at(0), Launch { x: -1.0, speed: -2.0 }, 9.0, 9).fate == :escaped
}

test "the crossing that's nearest in time is chosen, unless it's far off" {
  // With no Pearl, a circle of radius 1/4 turns at a rate of 8, which is 7 in the turning view.
  (worlds, launch) = (Worlds(0.0), Launch { x: -0.25, speed: -1.75 })
  third = crossing_near(worlds, launch, 1.4) else panic("it crosses every π/7")
  expect third.time.is_near(3.0 * pi / 7.0, 1e-12) and third.x.is_near(0.25, 1e-12)
  expect crossing_near(worlds, launch, 0.2) is none
}
