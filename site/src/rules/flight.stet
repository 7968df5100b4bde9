// Launches a moon, and records where it goes.
import ./motion { Arc, State, advance }
import ./worlds { World, Worlds, length }

// Every launch is from the line through both worlds, and at right angles to it. A positive speed is
// toward positive y.
pub data Launch { x: F64, speed: F64 }

pub fn Launch.state(self) -> State { State { x: @x, y: 0.0, vx: 0.0, vy: @speed } }

// Where the moon is at a time after its launch.
pub data Point { x: F64, y: F64, time: F64 }

pub data Flight { points: List<Point>, finish: State }

// That's a little over 25 of the worlds' years.
const longest_flight = 160.0

// These keep a record's points close enough together to look like a curve.
const longest_stride = 0.02
const longest_pause = 0.04

// Near a world, a stride is at most this part of the distance to its center.
const stride_per_distance = 0.04

pub fn is_inside_a_world(worlds: Worlds, state: State) -> Bool {
  World.all.any(world => world.distance(state.x, state.y) <= worlds.radius(world))
}

// A moon that's this far from the center of mass has left the picture.
const farthest = 2.9

pub fn has_escaped(worlds: Worlds, state: State) -> Bool {
  length(state.x - worlds.share, state.y) > farthest
}

// The points begin at the launch, end at the finish after `duration`, and skip no time in between.
pub spec fn records(points: [Point], launch: Launch, finish: State, duration: F64) -> Bool {
  first = points.first() else return false
  last = points[points.size - 1]
  identical((first.x, first.y), (launch.x, 0.0))
    and identical((last.x, last.y), (finish.x, finish.y))
    and first.time == 0.0
    and last.time == duration
    and skips_no_time(points)
}

// Both limits leave room for rounding.
spec fn skips_no_time(points: [Point]) -> Bool {
  every i in 1..points.size { -1e-12 <= points[i].time - points[i - 1].time <= 0.0401 }
}

// Flies for `duration`, unless that's too long. This gives up if the moon escapes, or is seen to be
// inside a world, where arcs get ever shorter. It may not notice a glancing hit.
export fn fly(worlds: Worlds, launch: Launch, duration: F64) -> Flight? {
  claim if result is some(flight) {
    duration > 0.0 and records(flight.points, launch, flight.finish, duration)
  }

  if not (0.0 < duration <= longest_flight) { return none }
  var state = launch.state(), left = duration
  var points: List<Point> = [Point { x: state.x, y: state.y, time: 0.0 }]
  while left > 0.0 {
    invariant 0.0 <= left <= duration and records(points, launch, state, duration - left)

    if is_inside_a_world(worlds, state) or has_escaped(worlds, state) { return none }
    arc = Arc(worlds, state)
    step = min(arc.duration(), left)

    // A launch that's nonsense gives no step, or one that isn't a number.
    if not (step > 0.0) { return none }
    end = arc.at(step)
    (began, ended) = (duration - left, duration - (left - step))
    record_middle(edit points, arc, began, step, stride_count(state, end, step))
    prove -1e-12 <= ended - points[points.size - 1].time <= 0.0401
    points.push(Point { x: end.x, y: end.y, time: ended })
    state = end
    left -= step
  }

  Flight { points, finish: state }
}

// Records the points between the two ends of an arc.
fn record_middle(edit points: List<Point>, arc: Arc, began: F64, step: F64, strides: Int) {
  proved require 0.0 <= began <= longest_flight and 0.0 < step <= 0.5
  proved require 1 <= strides <= 1000 and step / F64(strides) <= 0.04001
  proved require points.size >= 1
    and points[points.size - 1].time == began
    and skips_no_time(points)
  claim points.size >= 1 and identical(points[0], (old points)[0]) and skips_no_time(points)
  claim -1e-13 <= began + step - points[points.size - 1].time <= 0.04005

  for i in 1..strides {
    invariant points.size >= 1 and identical(points[0], (old points)[0]) and skips_no_time(points)
    invariant points[points.size - 1].time == began + step * (F64(i - 1) / F64(strides))

    time = step * (F64(i) / F64(strides))
    here = arc.at(time)
    points.push(Point { x: here.x, y: here.y, time: began + time })
  }
}

// Where a flight ends, with no record of the way there.
export fn finish_of(worlds: Worlds, launch: Launch, duration: F64) -> State {
  advance(worlds, launch.state(), duration)
}

fn stride_count(from: State, to: State, time: F64) -> Int {
  claim 1 <= result <= 1000
  claim if 0.0 < time <= 0.5 { time / F64(result) <= 0.04001 }

  nearest = min(World.ember.distance(from.x, from.y), World.pearl.distance(from.x, from.y))
  stride = min(longest_stride, stride_per_distance * nearest)
  speed = max(length(from.vx, from.vy), length(to.vx, to.vy))

  // These are rounded apart, so that the pauses stay short even if the speed isn't a number.
  max(rounded_up(speed * time / stride), rounded_up(time / longest_pause))
}

fn rounded_up(count: F64) -> Int { count.ceil().to_int_clamped(1, 1000) }
