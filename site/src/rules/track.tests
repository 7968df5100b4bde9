import ./flight { Launch }
import ./model { expect_true_to_its_label, fly_slowly }
import ./refine { Nudge }
import ./samples { Sample }
import ./shape { Bounds }

test "at every notch of its track, a path closes, winds as it did, and has hardly moved" {
  set_time_limit(120s)
  sample = each(Sample.four_petals, Sample.bean, Sample.wreath, Sample.eight)
  track = follow(100, sample.seed()) else panic("a sample closes")
  expect track.at(100) == sample.seed() and track.first < 50 and track.last() > 130

  var before: Bounds? = none
  for notch in track.first..=track.last() {
    orbit = close(Worlds.at(notch), track.at(notch) else panic("it's on the track"))
      else panic("it doesn't close at {notch}")
    expect orbit.winds_like(sample.orbit())
    if notch % 25 == 0 or notch == track.last() { expect_true_to_its_label(orbit) }
    bounds = Bounds.of(orbit.flight.points)
    if before is some(last) {
      expect (bounds.left - last.left).abs() < 0.05 and (bounds.top - last.top).abs() < 0.05
    }

    before = bounds
  }
}

test "a track ends where the path would hit Ember" {
  track = follow(100, Sample.eight.seed()) else panic("a sample closes")
  expect track.last() < last_notch and track.at(track.last() + 1) is none
  worlds = Worlds.at(track.last())
  seed = track.seeds[track.seeds.size - 1]
  nearest = fly_slowly(worlds.share, seed.launch.state(), seed.period).nearest[0]
  expect 1.0 < nearest / worlds.ember_radius < 1.06
}

test "a small path round Pearl keeps to the speed that suits it, over the whole dial" {
  guess = Seed { launch: Launch { x: 1.03, speed: -0.67 }, period: 0.28 }
  seed = refine(Worlds.at(100), guess, Nudge { x: 0.0, speed: 1.0 }, 0.1) else panic("it closes")
  track = follow(100, seed) else panic("it closes")
  expect track.first == 0 and track.last() == last_notch

  // So near to Pearl, the speed is about Kepler's, plus that of the turning view.
  for notch in [0, 200, last_notch] {
    launch = track.seeds[notch].launch
    radius = launch.x - 1.0
    kepler = (Worlds.at(notch).share / radius).sqrt() + radius
    expect (-launch.speed / kepler).is_near(1.0, 0.03)
  }
}

test "a seed that doesn't close at its own notch has no track" {
  expect follow(101, Sample.bean.seed()) is none
}
