// Launches particles, and says where one is at any age.
//
// The path is solved exactly and not integrated in steps, so it's the same at any frame rate, and a
// child effect starts exactly where its parent died.

import math { tau }
import vectors { vec3 }
import ./schedule { Micros }

pub type Vector = vectors.Vec3<F32>

// The forces on a particle. With a drag of k, its velocity changes by `acceleration - k * velocity`
// in a second.
pub data Forces { acceleration: Vector, drag: F32 }

// Returns how far a particle has moved, `seconds` after it was launched at this velocity.
pub fn Forces.travel(self, velocity: Vector, seconds: F32) -> Vector {
  @travel_with(velocity, seconds, drag_factors(@drag * seconds))
}

// The same, for a caller that has worked out `drag_factors(drag * seconds)`.
pub fn Forces.travel_with(self, velocity: Vector, seconds: F32, factors: (F32, F32)) -> Vector {
  (coasting, falling) = factors
  velocity * (seconds * coasting) + @acceleration * (seconds * seconds * falling)
}

// Returns (1 - e^-x) / x and (x - 1 + e^-x) / x^2, which are 1 and 1/2 when there's no drag.
pub inline fn drag_factors(x: F32) -> (F32, F32) {
  // Near 0 the subtractions would cancel every digit, so a series is used. Both forms are always
  // worked out, so that a loop of these can be vectorized.
  series = 0.5 - x * (1.0 / 6.0 - x * (1.0 / 24.0 - x * (1.0 / 120.0 - x * (1.0 / 720.0))))
  coasting = (1.0 - (-x).exp()) / x
  falling = (1.0 - coasting) / x
  if x < 0.25 { (1.0 - x * series, series) } else { (coasting, falling) }
}

// Returns a unit vector that's within `angle` of `axis`, which is a unit vector too. If `tilt` and
// `turn` are spread evenly from 0 to 1, the results are spread evenly over the cone.
pub fn direction_in_cone(axis: Vector, angle: F32, tilt: F32, turn: F32) -> Vector {
  // This is 1 - cos(angle), in a form that stays accurate for a narrow cone.
  drop = tilt * 2.0 * (angle / 2.0).sin().powi(2)
  radius = (drop * (2.0 - drop)).sqrt()
  (across, along) = perpendiculars(axis)
  around = turn * F32(tau)
  axis * (1.0 - drop) + across * (radius * around.cos()) + along * (radius * around.sin())
}

// Duff et al., "Building an Orthonormal Basis, Revisited" (2017).
fn perpendiculars(axis: Vector) -> (Vector, Vector) {
  sign = F32(1).copysign(axis.z)
  a = -1.0 / (sign + axis.z)
  b = axis.x * axis.y * a
  across = vec3(1.0 + sign * axis.x * axis.x * a, sign * b, -sign * axis.x)
  (across, vec3(b, sign + axis.y * axis.y * a, -axis.y))
}

// The straight line that an effect moves along in one tick.
pub data Stroke { from: Vector, to: Vector, start: Micros = 0, length: Micros = 0 }

// Returns where the effect is at a time within the tick.
pub fn Stroke.at(self, time: Micros) -> Vector {
  @from + (@to - @from) * (F32(time - @start) / F32(@length))
}
