// Quick flights that keep no record of the path, and only note where it crosses the line through
// the worlds.
//
// The motion looks the same in a mirror along that line, with time run backward. So if a launch
// ever crosses the line at right angles again, the rest of its path mirrors the first part, and
// closes.
import ./flight { Launch, has_escaped, is_inside_a_world }
import ./motion { Arc, State }
import ./worlds { Worlds }

// `drift` is the moon's velocity along the line, which is 0 for a crossing at right angles.
pub data Crossing { time: F64, x: F64, drift: F64, speed: F64 }

pub type Fate = hit | escaped | flew_on
pub data Report { crossings: List<Crossing>, fate: Fate }

// Flies until the moon has crossed the line `most_crossings` times, or for about `duration`.
export fn scout(worlds: Worlds, launch: Launch, duration: F64, most_crossings: Int) -> Report {
  var state = launch.state(), time = 0.0, crossings = List<Crossing>()
  while time < duration and crossings.size < most_crossings {
    if is_inside_a_world(worlds, state) { return Report { crossings, fate: :hit } }
    if has_escaped(worlds, state) { return Report { crossings, fate: :escaped } }

    arc = Arc(worlds, state)
    step = min(arc.duration(), duration - time)
    end = arc.at(step)
    if state.y * end.y < 0.0 { crossings.push(crossing_within(arc, step, time)) }
    state = end
    time += step
  }

  Report { crossings, fate: :flew_on }
}

// Finds the crossing in an arc that begins at the time `began`, and ends on the other side.
fn crossing_within(arc: Arc, duration: F64, began: F64) -> Crossing {
  starts_above = arc.at(0.0).y > 0.0
  var early = 0.0, late = duration, time = duration / 2.0
  for _ in 0..50 {
    state = arc.at(time)
    if state.y.abs() < 1e-14 { break }
    if (state.y > 0.0) == starts_above { early = time } else { late = time }

    // Newton's method is quick, and halving takes over if that would leave the arc.
    guess = time - state.y / state.vy
    time = if early < guess < late { guess } else { (early + late) / 2.0 }
  }

  crossing_at(arc.at(time), began + time)
}

fn crossing_at(state: State, time: F64) -> Crossing {
  Crossing { time, x: state.x, drift: state.vx, speed: state.vy }
}

// The crossing that's nearest to the time `expected`, if there's one close to it.
pub fn crossing_near(worlds: Worlds, launch: Launch, expected: F64) -> Crossing? {
  leeway = min(0.3 * expected, 3.0)
  report = scout(worlds, launch, expected + leeway, Int.max_value())
  nearest = try report.crossings.min_by(it => (it.time - expected).abs())
  if nearest.time < expected - leeway { return none }
  nearest
}
