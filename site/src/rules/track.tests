import ./flight { Launch, Point }
import ./model { expect_true_to_its_label, fly_slowly }
import ./refine { Nudge }
import ./samples { Sample }
import ./search { Speeds, search_spot }
import ./shape { Bounds }

test "at every notch of its track, a path closes, winds as it did, and has hardly moved" {
  set_time_limit(120s)
  sample = each(Sample.four_petals, Sample.bean, Sample.wreath, Sample.eight)
  track = follow(100, sample.seed()) else panic("a sample closes")
  expect track.at(100) == sample.seed() and track.first < 50 and track.last() > 130

  var before: Bounds? = none
  for notch in track.first..=track.last() {
    orbit = close(Worlds.at(notch), track.at(notch) else panic("it's on the track"))
      else panic("it doesn't close at {notch}")
    expect orbit.winds_like(sample.orbit())
    if notch % 25 == 0 or notch == track.last() { expect_true_to_its_label(orbit) }
    bounds = Bounds.of(orbit.flight.points)
    if before is some(last) {
      expect (bounds.left - last.left).abs() < 0.05 and (bounds.top - last.top).abs() < 0.05
    }

    before = bounds
  }
}

test "a track keeps its last digits" {
  track = follow(100, Sample.bean.seed()) else panic("a sample closes")
  expect track.at(0)?.launch == Launch { x: 0.5465547679690926, speed: 1.085502896795166 }
  expect track.at(300)?.launch == Launch { x: 0.6276390062053896, speed: 1.6097531890189045 }
}

test "a track ends where the path would hit Ember" {
  track = follow(100, Sample.eight.seed()) else panic("a sample closes")
  expect track.last() < last_notch and track.at(track.last() + 1) is none
  worlds = Worlds.at(track.last())
  seed = track.seeds[track.seeds.size - 1]
  nearest = fly_slowly(worlds.share, seed.launch.state(), seed.period).nearest[0]
  expect 1.0 < nearest / worlds.ember_radius < 1.06
}

test "a small path round Pearl keeps to the speed that suits it, over the whole dial" {
  guess = Seed { launch: Launch { x: 1.03, speed: -0.67 }, period: 0.28 }
  seed = refine(Worlds.at(100), guess, Nudge { x: 0.0, speed: 1.0 }, 0.1) else panic("it closes")
  track = follow(100, seed) else panic("it closes")
  expect track.first == 0 and track.last() == last_notch

  // So near to Pearl, the speed is about Kepler's, plus that of the turning view.
  for notch in [0, 200, last_notch] {
    launch = track.seeds[notch].launch
    radius = launch.x - 1.0
    kepler = (Worlds.at(notch).share / radius).sqrt() + radius
    expect (-launch.speed / kepler).is_near(1.0, 0.03)
  }
}

test "a seed that doesn't close at its own notch has no track" {
  expect follow(101, Sample.bean.seed()) is none
}

fn seed_of(x: F64, speed: F64, period: F64) -> Seed { Seed { launch: Launch { x, speed }, period } }

fn orbit_on(track: Track, notch: Notch) -> Orbit {
  close(Worlds.at(notch), track.at(notch) else panic("the track doesn't reach {notch}"))
    else panic("it doesn't close at {notch}")
}

// How far a path moves from this notch to the next. Every 10th point is tried against all others.
fn move_after(track: Track, notch: Notch) -> F64 {
  (a, b) = (orbit_on(track, notch).flight.points, orbit_on(track, notch + 1).flight.points)
  max(farthest_from_points(a, b), farthest_from_points(b, a))
}

fn farthest_from_points(points: [Point], others: [Point]) -> F64 {
  var farthest = 0.0
  for i in 0..points.size by 10 {
    gaps = others.map(it => (it.x - points[i].x).powi(2) + (it.y - points[i].y).powi(2))
    farthest = max(farthest, gaps.min() else 9.0)
  }

  farthest.sqrt()
}

// These cards for the Earth and the Moon each once leapt to another path, by 0.31 to 0.75.
table Leaper | x: F64         | speed: F64           | period: F64        | notch: Notch {
  ring       | -1.45          | 0.5580004374069453   | 32.06440852217548  | 214
  wreath     | -1.06          | -0.07566453884628423 | 35.666044379178906 | 284
  going_down | -1.06          | 0.11071330637333784  | 57.63746774360017  | 99
  going_up   | -1.03639320226 | 0.1595207608298344   | 73.34470368967217  | 100
  far_along  | -1.07458980339 | -0.04462626498249657 | 60.208418848751876 | 240
  longest    | 1.48951216271  | -0.7143748755971986  | 123.19109370187209 | 124
}

test "where another path's launch is a hair away, a path goes on, and keeps to its own shape" {
  set_time_limit(120s)
  it = each(Leaper.all)
  track = follow(100, seed_of(it.x, it.speed, it.period)) else panic("a card closes")
  for notch in it.notch - 3..=it.notch { expect move_after(track, notch) < 0.07 }
}

test "the paths of a search can be followed a long way, and move little between notches" {
  set_time_limit(480s)
  home = each(100, 300)
  var moves = List<F64>()
  for orbit in search_spot(Worlds.at(home), 0, Speeds { slowest: 0, fastest: 200 }).orbits {
    track = follow(home, orbit.seed) else panic("it has just closed")
    for notch in track.first..track.last() by 20 { moves.push(move_after(track, notch)) }
  }

  // Each move that's measured stands for 20 notches.
  expect moves.size >= 60 and moves.all(move => move < 0.05)
}

test "a step that needs a large correction is taken as shorter ones" {
  walker = Walker { orbit: Sample.ring.orbit() }
  expect walker.step_to(Worlds.at(110)) is not none
  expect walker.step_to(Worlds.at(140)) is none

  // It's only the correction that's too large.
  there = walker.walk_to(Worlds.at(140))?.orbit else panic("the ring goes on")
  expect moons_apart(half_lap_outline(walker.orbit), half_lap_outline(there)) < 0.05
  expect there.seed.period.is_near(Sample.ring.period, 0.019)
}

test "a path that's too small for its moves to count doesn't leap in its period" {
  set_time_limit(120s)
  track = follow(200, seed_of(1.1207879229468978, 1.0884623321512272, 3.2823215414385762))
    else panic("a card closes")
  expect track.first == 0 and track.last() == last_notch
  for i in 1..track.seeds.size {
    expect (track.seeds[i].period / track.seeds[i - 1].period).is_near(1.0, 0.025)
  }
}

test "a change of shape is a leap, even with the same label" {
  ring = Sample.ring.orbit()
  near = Walker { orbit: ring }.walk_to(Worlds.at(101))?.orbit else panic("the ring goes on")
  bean = close(Worlds.at(100), seed_of(-0.575, -0.9885470954338244, 6.22513595411155))
    else panic("it's in the starter")
  expect not leaps(ring, near, largest_move_per_notch)
  expect bean.winds_like(Sample.horseshoe.orbit())
  expect leaps(bean, Sample.horseshoe.orbit(), largest_move_per_notch)
}

test "a path gets through a tight spot where it needs very short steps" {
  set_time_limit(120s)
  seed = each(
    seed_of(0.8565410931603475, 0.408377714119587, 5.7056783017931),
    seed_of(-1.45, 0.6047954806317974, 12.644645896337515),
  )

  // The tight spots are at notches 153 and 163.
  track = follow(100, seed) else panic("a card closes")
  expect track.last() == last_notch
  for notch in 150..170 { expect move_after(track, notch) < 0.07 }
  expect_true_to_its_label(orbit_on(track, last_notch))
}

// Whether a path goes on for ten notches from this one, if it's only ever asked for a tiny step.
fn creeps_on(track: Track, from: Int, direction: Int) -> Bool {
  var walker = Walker { orbit: orbit_on(track, from) }
  for count in 1..=10 {
    notch = Notch.of(from + direction * count) else return false
    start = copy walker.orbit
    change = Worlds.at(notch).share - start.worlds.share
    for step in 1..=256 {
      walker =
        walker.step_to(Worlds(start.worlds.share + change * F64(step) / 256.0)) else return false
    }

    if leaps(start, walker.orbit, largest_move_per_notch) { return false }
  }

  true
}

test "a track doesn't end where patience would take it on" {
  set_time_limit(240s)
  orbits = search_spot(Worlds.at(100), each(2, 5), Speeds { slowest: 0, fastest: 100 }).orbits
  var end_count = 0
  for orbit in orbits {
    track = follow(100, orbit.seed) else panic("it has just closed")
    expect not creeps_on(track, track.first, -1) and not creeps_on(track, track.last(), 1)
    if track.first > 0 or track.last() < last_notch { end_count += 1 }
  }

  expect end_count >= 3
}
