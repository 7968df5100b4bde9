// How a moon moves under the pull of both worlds, in the turning view.
//
// The path is worked out an arc at a time, each as a Taylor series in time. That's accurate to
// nearly the last digit, and gives the moon's state at any moment within the arc.
import ./worlds { Worlds, length }

pub data State { x: F64, y: F64, vx: F64, vy: F64 }

const degree = 16
const error_per_arc = 1e-16
const longest_arc = 0.5

// The coefficient of t^k is at index k.
type Series = [F64; degree + 1]

const zeros: Series = [0.0; degree + 1]

pub type Arc { xs: Series, ys: Series }

// The arc that begins at `start`. Each term of the acceleration gives a later term of the position.
pub fn Arc.new(worlds: Worlds, start: State) -> Arc {
  var xs = zeros, ys = zeros
  (xs[0], xs[1], ys[0], ys[1]) = (start.x, start.vx, start.y, start.vy)

  // For each world, these are the series of the distance squared, and of its mass over the distance
  // cubed. `pull` is the sum of the latter two.
  var ember_square = zeros, pearl_square = zeros
  var ember_pull = zeros, pearl_pull = zeros, pull = zeros
  for k in 0..degree - 1 {
    ember_square[k] = product_term(xs, xs, k) + product_term(ys, ys, k)
    pearl_square[k] = if k == 0 {
      (start.x - 1.0) * (start.x - 1.0) + start.y * start.y
    } else {
      ember_square[k] - 2.0 * xs[k]
    }

    ember_pull[k] = pull_term(worlds.mass(:ember), ember_square, ember_pull, k)
    pearl_pull[k] = pull_term(worlds.mass(:pearl), pearl_square, pearl_pull, k)
    pull[k] = ember_pull[k] + pearl_pull[k]

    // Each acceleration is the Coriolis term, then the centrifugal one, and then gravity.
    from_center = if k == 0 { xs[0] - worlds.share } else { xs[k] }
    ax = 2.0 * F64(k + 1) * ys[k + 1] + from_center - product_term(xs, pull, k) + pearl_pull[k]
    ay = -2.0 * F64(k + 1) * xs[k + 1] + ys[k] - product_term(ys, pull, k)
    xs[k + 2] = ax / F64((k + 1) * (k + 2))
    ys[k + 2] = ay / F64((k + 1) * (k + 2))
  }

  Arc { xs, ys }
}

// Term k of the product of two series.
fn product_term(a: Series, b: Series, k: Int) -> F64 {
  var total = 0.0
  for j in 0..=k { total += a[j] * b[k - j] }
  total
}

// Term k of mass * square^-1.5, given the earlier terms in `pull`.
fn pull_term(mass: F64, square: Series, pull: Series, k: Int) -> F64 {
  if k == 0 { return mass / (square[0] * square[0].sqrt()) }
  var total = 0.0
  for j in 0..k {
    total += (0.5 * F64(j) - 1.5 * F64(k)) * square[k - j] * pull[j]
  }

  total / (F64(k) * square[0])
}

// How long the arc can be trusted, which is until its last terms begin to matter.
pub fn Arc.duration(self) -> F64 {
  last_terms = max(length(@xs[degree], @ys[degree]), length(@xs[degree - 1], @ys[degree - 1]))

  // Four square roots make a sixteenth root.
  min((error_per_arc / last_terms).sqrt().sqrt().sqrt().sqrt(), longest_arc)
}

// The moon's state at a time after the start of the arc.
pub fn Arc.at(self, time: F64) -> State {
  var x = @xs[degree], y = @ys[degree], vx = 0.0, vy = 0.0
  for k in reverse 0..degree {
    vx = vx * time + x
    vy = vy * time + y
    x = x * time + @xs[k]
    y = y * time + @ys[k]
  }

  State { x, y, vx, vy }
}

// Where a moon is after `time`. This treats the worlds as points, so it can't tell of a hit.
pub fn advance(worlds: Worlds, start: State, time: F64) -> State {
  var state = start, left = time
  while left > 0.0 {
    arc = Arc(worlds, state)
    step = min(arc.duration(), left)

    // A moon that falls straight onto a world's center gets no step, and stays there.
    if not (step > 0.0) { break }
    state = arc.at(step)
    left -= step
  }

  state
}
