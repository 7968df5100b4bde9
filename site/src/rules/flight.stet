// Launches a moon, and records where it goes.
import ./motion { Arc, State, advance }
import ./worlds { World, Worlds, length }

// Every launch is from the line through both worlds, and at right angles to it. A positive speed is
// toward positive y.
pub data Launch { x: F64, speed: F64 }

pub fn Launch.state(self) -> State { State { x: @x, y: 0.0, vx: 0.0, vy: @speed } }

// Where the moon is at a time after its launch.
pub data Point { x: F64, y: F64, time: F64 }

pub data Flight { points: List<Point>, finish: State }

// These keep a record's points close enough together to look like a curve.
const longest_stride = 0.02
const longest_pause = 0.04

// Near a world, a stride is at most this part of the distance to its center.
const stride_per_distance = 0.04

pub fn is_inside_a_world(worlds: Worlds, state: State) -> Bool {
  World.all.any(world => world.distance(state.x, state.y) <= worlds.radius(world))
}

// A moon that's this far from the center of mass has left the picture.
const farthest = 2.9

pub fn has_escaped(worlds: Worlds, state: State) -> Bool {
  length(state.x - worlds.share, state.y) > farthest
}

// Flies for `duration`. This gives up if the moon escapes, or is seen to be inside a world, where
// arcs get ever shorter. It may not notice a glancing hit.
export fn fly(worlds: Worlds, launch: Launch, duration: F64) -> Flight? {
  var state = launch.state(), left = duration
  var points: List<Point> = [Point { x: state.x, y: state.y, time: 0.0 }]
  while left > 0.0 {
    if is_inside_a_world(worlds, state) or has_escaped(worlds, state) { return none }
    arc = Arc(worlds, state)
    step = min(arc.duration(), left)
    end = arc.at(step)
    strides = stride_count(state, end, step)
    for i in 1..=strides {
      time = step * (F64(i) / F64(strides))
      here = arc.at(time)
      points.push(Point { x: here.x, y: here.y, time: duration - left + time })
    }

    state = end
    left -= step
  }

  Flight { points, finish: state }
}

// Where a flight ends, with no record of the way there.
export fn finish_of(worlds: Worlds, launch: Launch, duration: F64) -> State {
  advance(worlds, launch.state(), duration)
}

fn stride_count(from: State, to: State, time: F64) -> Int {
  nearest = min(World.ember.distance(from.x, from.y), World.pearl.distance(from.x, from.y))
  stride = min(longest_stride, stride_per_distance * nearest)
  speed = max(length(from.vx, from.vy), length(to.vx, to.vy))
  max(speed * time / stride, time / longest_pause).ceil().to_int_clamped(1, 1000)
}
