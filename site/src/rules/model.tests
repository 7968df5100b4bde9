// A slow, plain model of a moon's flight, for tests to compare with. It shares no arithmetic with
// the page. It works in the frame of the fixed stars, where the worlds move and there's only
// gravity.
import math { tau }
import ./motion { State }
import ./orbit { Orbit }

// `turns` and `nearest` are for Ember and then Pearl. A turn is measured in the turning view.
pub data Outcome { finish: State, turns: [F64; 2], nearest: [F64; 2] }

data Body { x: F64 = 0.0, y: F64 = 0.0, vx: F64 = 0.0, vy: F64 = 0.0 }
Body is vector

fn slope(share: F64, time: F64, body: Body) -> Body {
  var change = Body { x: body.vx, y: body.vy }
  (cos, sin) = (time.cos(), time.sin())
  for (mass, reach) in [(1.0 - share, -share), (share, 1.0 - share)] {
    (dx, dy) = (reach * cos - body.x, reach * sin - body.y)
    cube = (dx * dx + dy * dy).sqrt().powi(3)
    change.vx += mass * dx / cube
    change.vy += mass * dy / cube
  }

  change
}

fn runge_kutta(share: F64, time: F64, body: Body, step: F64) -> Body {
  a = slope(share, time, body)
  b = slope(share, time + step / 2.0, body + a * (step / 2.0))
  c = slope(share, time + step / 2.0, body + b * (step / 2.0))
  d = slope(share, time + step, body + c * step)
  body + (a + b * 2.0 + c * 2.0 + d) * (step / 6.0)
}

fn in_turning_view(share: F64, time: F64, body: Body) -> State {
  (cos, sin) = (time.cos(), time.sin())
  (x, y) = (body.x * cos + body.y * sin, body.y * cos - body.x * sin)
  State {
    x: x + share,
    y,
    vx: body.vx * cos + body.vy * sin + y,
    vy: body.vy * cos - body.vx * sin - x,
  }
}

// A smaller `pace` takes smaller steps. They also shrink near a world.
pub fn fly_slowly(share: F64, start: State, duration: F64, pace: F64 = 0.001) -> Outcome {
  from_center = start.x - share
  var body = Body { x: from_center, y: start.y, vx: start.vx - start.y, vy: start.vy + from_center }
  var outcome = Outcome { finish: start, turns: [0.0, 0.0], nearest: [9.0, 9.0] }
  var time = 0.0
  while time < duration {
    before = copy outcome.finish
    room = min(min(before.x.hypot(before.y), (before.x - 1.0).hypot(before.y)), 1.0)
    next_time = min(time + pace * room, duration)
    body = runge_kutta(share, time, body, next_time - time)
    time = next_time
    after = in_turning_view(share, time, body)
    for world in 0..2 {
      (x0, x1) = (before.x - F64(world), after.x - F64(world))
      outcome.turns[world] += (x0 * after.y - before.y * x1).atan2(x0 * x1 + before.y * after.y)
        / tau
      outcome.nearest[world] = min(outcome.nearest[world], x1.hypot(after.y))
    }

    outcome.finish = after
  }

  outcome
}

pub fn are_near(a: State, b: State, within: F64) -> Bool {
  (a.x - b.x).hypot(a.y - b.y) <= within and (a.vx - b.vx).hypot(a.vy - b.vy) <= within
}

// Flies the orbit's launch afresh, and holds it to each rule of the brief.
pub fn expect_true_to_its_label(orbit: Orbit) {
  start = State { x: orbit.seed.launch.x, y: 0.0, vx: 0.0, vy: orbit.seed.launch.speed }
  model = fly_slowly(orbit.worlds.share, start, orbit.seed.period, pace: 0.0005)
  expect are_near(model.finish, start, 1e-6)
  expect model.nearest[0] > orbit.worlds.ember_radius
    and model.nearest[1] > orbit.worlds.pearl_radius
  expect (model.turns[0] - F64(orbit.ember_turns)).abs() < 0.001
  expect (model.turns[1] - F64(orbit.pearl_turns)).abs() < 0.001
}
