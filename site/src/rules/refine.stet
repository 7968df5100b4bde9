// Adjusts a launch that nearly closes until it does. This only proposes, and `orbit.close` decides.
import ./flight { Launch }
import ./orbit { Seed }
import ./scout { Crossing, crossing_near }
import ./worlds { Worlds, length }

// A way to change a launch: so much of its place for so much of its speed.
pub data Nudge { x: F64, speed: F64 }

pub fn nudged(launch: Launch, nudge: Nudge, amount: F64) -> Launch {
  Launch { x: launch.x + nudge.x * amount, speed: launch.speed + nudge.speed * amount }
}

// How much of this nudge leads from one launch to the other.
pub fn Nudge.amount(self, from: Launch, to: Launch) -> F64 {
  ((to.x - from.x) * @x + (to.speed - from.speed) * @speed) / (@x * @x + @speed * @speed)
}

const small_enough_drift = 1e-11
const most_tries = 9
const tiny_nudge = 1e-7

// Moves the launch along `nudge`, by no more than `reach`, until the moon crosses the line at right
// angles after half of the period. This is the secant method.
pub fn refine(worlds: Worlds, guess: Seed, nudge: Nudge, reach: F64) -> Seed? {
  var earlier = try halfway(worlds, guess), earlier_amount = 0.0, amount = tiny_nudge
  for _ in 0..most_tries {
    launch = nudged(guess.launch, nudge, amount)
    latest = try crossing_near(worlds, launch, earlier.time)
    if latest.drift.abs() < small_enough_drift { return Seed { launch, period: 2.0 * latest.time } }

    next = amount - latest.drift * (amount - earlier_amount) / (latest.drift - earlier.drift)
    if not (next.abs() <= reach) { return none }
    (earlier, earlier_amount, amount) = (latest, amount, next)
  }

  none
}

// Refining along `steepest` changes a launch least. `level` leaves the drift alone, and so leads to
// other closed paths of the same family.
pub data Directions { steepest: Nudge, level: Nudge }

pub fn directions(worlds: Worlds, seed: Seed) -> Directions? {
  unit = room(seed.launch)
  here = (try halfway(worlds, seed)).drift
  across = (try drift_after(worlds, seed, Nudge { x: unit, speed: 0.0 })) - here
  faster = (try drift_after(worlds, seed, Nudge { x: 0.0, speed: 1.0 })) - here
  size = length(across, faster)
  if not (size > 0.0) { return none }
  Directions {
    steepest: Nudge { x: unit * across / size, speed: faster / size },
    level: Nudge { x: unit * faster / size, speed: -across / size },
  }
}

// A change of place is measured against the distance to the nearer world. Otherwise a small path
// round Pearl would be pulled into it, rather than slow down, as Pearl gets lighter.
fn room(launch: Launch) -> F64 { min(launch.x.abs(), (launch.x - 1.0).abs()) }

fn drift_after(worlds: Worlds, seed: Seed, nudge: Nudge) -> F64? {
  halfway(worlds, Seed { ..seed, launch: nudged(seed.launch, nudge, tiny_nudge) })?.drift
}

fn halfway(worlds: Worlds, seed: Seed) -> Crossing? {
  crossing_near(worlds, seed.launch, seed.period / 2.0)
}
