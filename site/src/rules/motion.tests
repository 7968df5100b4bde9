import ./model { are_near, fly_slowly }
import ./worlds { Notch }

test "a moon at rest at the tip of an equal-sided triangle stays there" (notch: Notch) {
  start = State { x: 0.5, y: 0.75.sqrt(), vx: 0.0, vy: 0.0 }
  expect are_near(advance(Worlds.at(notch), start, 5.0), start, 1e-12)
}

// These figures are published, in Hairer, Nørsett and Wanner's "Solving Ordinary Differential
// Equations I". They measure x from the center of mass.
test "Arenstorf's orbit comes back to its start" {
  share = 0.012277471
  start = State { x: 0.994 + share, y: 0.0, vx: 0.0, vy: -2.0015851063790825 }
  expect are_near(advance(Worlds(share), start, 17.065216560157963), start, 1e-8)
}

test "a flight agrees with plain gravity among the fixed stars" (
  notch: Notch,
  x: i8,
  vx: i8,
  vy: i8,
) {
  worlds = Worlds.at(notch)
  start = State { x: F64(x) / 80.0, y: 0.4, vx: F64(vx) / 100.0, vy: F64(vy) / 100.0 }
  model = fly_slowly(worlds.share, start, 1.5)

  // The page discards a flight that goes inside a world.
  if model.nearest[0] > worlds.radius(:ember) and model.nearest[1] > worlds.radius(:pearl) {
    expect are_near(advance(worlds, start, 1.5), model.finish, 1e-7)
  }
}

test "a flight straight into a world's center comes to an end" {
  finish = advance(Worlds.at(0), State { x: 1.001, y: 0.0, vx: 0.0, vy: -0.001 }, 0.1)
  expect (finish.x - 1.0).hypot(finish.y) < 1e-6
}
