// Finds where a function of one number crosses zero.

// A point, and the function's value there.
pub data Sample { at: F64, value: F64 }

// A search ends when its bracket has shrunk by its tolerance. This one is near a float's limit.
pub const fine = 1e-14

// Interpolation usually ends in about ten steps. If it stalls, halving is sure to end in the rest.
const interpolation_steps = 24
const max_steps = interpolation_steps + 48

// Narrows a bracket by the Illinois method. `f` is zero or more at `inside` and negative at
// `outside`, which may be in either order. Returns the last point that was still inside.
pub fn crossing(inside: Sample, outside: Sample, tolerance: F64 = fine, f: fn(F64) -> F64) -> F64 {
  claim identical(result, inside.at) or is_between(result, inside.at, outside.at)
  claim identical(result, inside.at) or f(result) >= 0.0

  min_width = (outside.at - inside.at).abs() * tolerance
  var near = inside, far = outside, was_inside: Bool? = none
  for step in 0..max_steps {
    invariant identical(near.at, inside.at) or is_between(near.at, inside.at, outside.at)
    invariant identical(far.at, outside.at) or is_between(far.at, inside.at, outside.at)

    if near.value == 0.0 or (far.at - near.at).abs() <= min_width { break }

    at = next_point(near, far, may_interpolate: step < interpolation_steps) else break
    value = f(at)
    is_inside = value >= 0.0

    // An end that has stayed put twice gets less weight, which draws the next point toward it.
    weight = if was_inside == is_inside { 0.5 } else { 1.0 }
    if is_inside {
      near = Sample { at, value }
      far.value *= weight
    } else {
      far = Sample { at, value }
      near.value *= weight
    }

    was_inside = is_inside
  }

  near.at
}

// Returns where a falling function reaches zero, or the nearer limit if it doesn't between them.
// `high` may be many powers of ten too high, so this brackets the answer from below, trying nothing
// between `low` and the positive `first_guess`.
pub fn crossing_above(
  low: F64,
  high: F64,
  first_guess: F64,
  tolerance: F64 = fine,
  f: fn(F64) -> F64,
) -> F64 {
  require 0.0 <= low <= high

  claim low <= result <= high
  claim identical(result, low) or not (f(result) < 0.0)

  var inside = Sample { at: low, value: f(low) }
  while inside.value > 0.0 and inside.at < high {
    invariant low <= inside.at <= high
    invariant identical(inside.at, low) or not (f(inside.at) < 0.0)

    at = min(first_guess.max_ignoring_nan(inside.at * 4.0), high)
    prove inside.at <= inside.at * 4.0
    next = Sample { at, value: f(at) }
    if next.value < 0.0 { return crossing(inside, next, tolerance, f) }
    inside = next
  }

  inside.at
}

// Returns a point strictly between the two, or none if they are neighboring floats.
fn next_point(near: Sample, far: Sample, may_interpolate: Bool) -> F64? {
  claim if result is some(at) { is_between(at, near.at, far.at) }

  width = far.at - near.at
  on_line = near.at + width * (near.value / (near.value - far.value))
  if may_interpolate and is_between(on_line, near.at, far.at) { return on_line }

  middle = near.at + width / 2.0
  if is_between(middle, near.at, far.at) { middle } else { none }
}

fn is_between(x: F64, a: F64, b: F64) -> Bool { a < x < b or b < x < a }
