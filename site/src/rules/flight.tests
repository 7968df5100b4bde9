import ./model { are_near, fly_slowly }

test "each point is where the moon is at that time" {
  worlds = Worlds.at(200)
  launch = Launch { x: -0.6, speed: -0.7 }
  flight = fly(worlds, launch, 3.0) else panic("this launch hits nothing")
  expect are_near(flight.finish, fly_slowly(worlds.share, launch.state(), 3.0).finish, 1e-9)
  expect flight.points[flight.points.size - 1].time.is_near(3.0, 1e-12)
  for i in 0..flight.points.size by 10 {
    point = flight.points[i]
    model = fly_slowly(worlds.share, launch.state(), point.time).finish
    expect length(point.x - model.x, point.y - model.y) < 1e-9
  }
}

test "a moon that falls into Ember has no flight" {
  // At this speed it's at rest among the stars, so it drops straight in.
  expect fly(Worlds.at(0), Launch { x: -0.5, speed: 0.5 }, 2.0) is none
}
