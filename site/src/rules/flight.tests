import ./model { are_near, fly_slowly }
import ./samples { Sample }
import ./worlds { Notch }

test "each point is where the moon is at that time" {
  worlds = Worlds.at(200)
  launch = Launch { x: -0.6, speed: -0.7 }
  flight = fly(worlds, launch, 3.0) else panic("this launch hits nothing")
  expect are_near(flight.finish, fly_slowly(worlds.share, launch.state(), 3.0).finish, 1e-9)
  expect flight.points[flight.points.size - 1].time.is_near(3.0, 1e-12)
  for i in 0..flight.points.size by 10 {
    point = flight.points[i]
    model = fly_slowly(worlds.share, launch.state(), point.time).finish
    expect length(point.x - model.x, point.y - model.y) < 1e-9
  }
}

test "a moon that falls into Ember has no flight" {
  // At this speed it's at rest among the stars, so it drops straight in.
  expect fly(Worlds.at(0), Launch { x: -0.5, speed: 0.5 }, 2.0) is none
}

// The model goes from each point's time to the next, and never takes its place from the record.
fn expect_every_point_on_the_way(worlds: Worlds, launch: Launch, flight: Flight) {
  var model = State { x: launch.x, y: 0.0, vx: 0.0, vy: launch.speed }
  for i in 1..flight.points.size {
    (from, to) = (flight.points[i - 1], flight.points[i])
    model = fly_slowly(worlds.share, model, to.time - from.time).finish
    expect (to.x - model.x).hypot(to.y - model.y) < 1e-7
    expect (to.x - from.x).hypot(to.y - from.y) < 0.021
  }
}

test "every point of a whole lap is on the model's path, a short stride from the last" {
  orbit = each(Sample.all).orbit()
  expect_every_point_on_the_way(orbit.worlds, orbit.seed.launch, orbit.flight)
}

test "any flight's points are on the model's path, and keeping them doesn't change its finish" (
  notch: Notch,
  x: i8,
  speed: i8,
) {
  (worlds, launch) = (Worlds.at(notch), Launch { x: F64(x) / 80.0, speed: F64(speed) / 64.0 })
  flight = fly(worlds, launch, 1.5) else return
  expect flight.finish == finish_of(worlds, launch, 1.5)
  expect_every_point_on_the_way(worlds, launch, flight)
}

test "a flight lasts for some time, and no longer than 160" {
  (worlds, launch) = (Worlds.at(100), Sample.ring.seed().launch)
  expect fly(worlds, launch, 160.0) is not none
  for duration in [0.0, -1.0, 160.1, F64.nan()] { expect fly(worlds, launch, duration) is none }
}
