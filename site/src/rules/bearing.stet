// Finds the way along a family of closed paths. This only proposes, and `orbit.close` decides.
//
// A path closes if, after half of its period, the moon is on the line through the worlds and isn't
// drifting along it. That's two conditions on three numbers, so the seeds of a family lie on a
// curve. `refine` looks for the crossing instead, and loses it where a petal's tip curls into a
// loop.
import vectors { Vec3, vec3 }
import ./flight { Launch, finish_of }
import ./motion { advance }
import ./orbit { Seed }
import ./worlds { Worlds }

// A launch's place and speed, and half of its period.
type Spot = Vec3<F64>

// A seed, and which way its family goes on from there. `way` has a length of 1, and `bend` is how
// fast that was changing over the last step.
pub type Bearing { spot: Spot, way: Vec3<F64>, bend: Vec3<F64> = Vec3.zero() }

pub fn Bearing.of(worlds: Worlds, seed: Seed) -> Bearing? {
  spot = vec3(seed.launch.x, seed.launch.speed, seed.period / 2.0)
  Bearing { spot, way: try Miss.at(worlds, spot).level().normalize() }
}

pub fn Bearing.reversed(self) -> Bearing { Bearing { ..self, way: @way * -1.0 } }

pub fn Bearing.seed(self) -> Seed { Seed { launch: launch_at(@spot), period: 2.0 * @spot.z } }

fn launch_at(spot: Spot) -> Launch { Launch { x: spot.x, speed: spot.y } }

// The miss that's small enough at each try. Rounding keeps a touchy path from ever reaching the
// first of them.
const small_enough_misses = [1e-11, 1e-11, 1e-11, 1e-11, 1e-10, 1e-9, 1e-8]

// A step that has to be corrected by more than this part of its stride, or that ends up facing
// another way, may have landed on another family.
const largest_correction = 0.25
const least_agreement = 0.9

// Goes on by `stride`, and then back to the curve by Newton's method.
pub fn Bearing.step(self, worlds: Worlds, stride: F64) -> Bearing? {
  guess = @spot + @way * stride + @bend * (0.5 * stride * stride)
  var spot = guess
  for small_enough in small_enough_misses {
    miss = Miss.at(worlds, spot)
    if miss.height.abs() < small_enough and miss.drift.abs() < small_enough {
      level = try miss.level().normalize()
      way = if level.dot(@way) > 0.0 { level } else { level * -1.0 }
      if not (way.dot(@way) >= least_agreement) { return none }
      return Bearing { spot, way, bend: (way - @way) * (1.0 / stride) }
    }

    spot = spot + miss.correction()
    if not ((spot - guess).length() <= largest_correction * stride) { return none }
  }

  none
}

// How far the moon is off the line at half time, how fast it's drifting along it, and how each of
// those changes with the spot.
data Miss { height: F64, drift: F64, height_slope: Vec3<F64>, drift_slope: Vec3<F64> }

const tiny_nudge = 1e-10

fn Miss.at(worlds: Worlds, spot: Spot) -> Miss {
  here = finish_of(worlds, launch_at(spot), spot.z)
  across = finish_of(worlds, Launch { x: spot.x + tiny_nudge, speed: spot.y }, spot.z)
  faster = finish_of(worlds, Launch { x: spot.x, speed: spot.y + tiny_nudge }, spot.z)
  later = advance(worlds, here, tiny_nudge)
  Miss {
    height: here.y,
    drift: here.vx,
    height_slope: vec3(across.y - here.y, faster.y - here.y, later.y - here.y) * (1.0 / tiny_nudge),
    drift_slope: vec3(across.vx - here.vx, faster.vx - here.vx, later.vx - here.vx)
      * (1.0 / tiny_nudge),
  }
}

// The direction in which neither changes.
fn Miss.level(self) -> Vec3<F64> { @height_slope.cross(@drift_slope) }

// The least change of spot that would bring both to 0, if their slopes held.
fn Miss.correction(self) -> Vec3<F64> {
  level = @level()
  (level.cross(@drift_slope) * @height + @height_slope.cross(level) * @drift)
    * (1.0 / level.length_squared())
}
