// Works out how far a joint has turned a driven morph on.

import math { pi }
import vectors { Vec3 }
import extra/space { Quat }
import ./half_turn
import ./model
import ./morph_model
import ./problem { Problem }
import ./records { Driver }
import ./transforms { widened }

// The drivers that a skeleton with this many bones should accept.
pub spec fn is_valid(driver: Driver, bone_count: Int) -> Bool {
  axis = driver.axis
  0 <= driver.bone < bone_count
    and (every number in [axis.x, axis.y, axis.z, driver.start, driver.full] {
      model.is_finite(number)
    })
    and (axis.x != 0.0 or axis.y != 0.0 or axis.z != 0.0)
    and driver.start != driver.full
}

// `morph` is the number that a failure names.
pub fn check(driver: Driver, morph: Int, bone_count: Size) fails Problem {
  claim succeeds == is_valid(driver, bone_count)

  if not (0 <= driver.bone < bone_count) { fail :unknown_morph_bone(morph) }

  (x, y, z) = (driver.axis.x, driver.axis.y, driver.axis.z)
  is_finite = x.is_finite() and y.is_finite() and z.is_finite()
  if not is_finite or (x == 0.0 and y == 0.0 and z == 0.0) { fail :bad_axis(morph) }
  if not driver.start.is_finite() or not driver.full.is_finite() or driver.start == driver.full {
    fail :bad_angles(morph)
  }
}

// Returns a number from 0 to 1. The quaternions are the bone's, relative to its parent.
pub fn factor(driver: Driver, rest: Quat<F32>, posed: Quat<F32>) -> F64 {
  claim identical(result, morph_model.factor(driver, rest.parts, posed.parts))

  (start, full) = (F64(driver.start), F64(driver.full))
  at_half_a_turn = if start + full < 0.0 { -pi } else { pi }
  turned = angle(turn_between(rest, posed), driver.axis.to_f64(), at_half_a_turn)
  ((turned - start) / (full - start)).clamp(0.0, 1.0)
}

// Returns the unit quaternion for which rest × it = posed.
//
// A product of two F32s is exact in an F64, and these are paired so that they cancel exactly for a
// bone at rest. With `Quat.times`, rounding could leave its morphs very slightly on.
fn turn_between(rest: Quat<F32>, posed: Quat<F32>) -> Quat<F64> {
  ([ax, ay, az, aw], [bx, by, bz, bw]) = (widened(rest), widened(posed))
  x = (aw * bx - ax * bw) + (az * by - ay * bz)
  y = (aw * by - ay * bw) + (ax * bz - az * bx)
  z = (aw * bz - az * bw) + (ay * bx - ax * by)
  w = ax * bx + ay * by + az * bz + aw * bw
  length = (x * x + y * y + z * z + w * w).sqrt()
  Quat { parts: [x / length, y / length, z / length, w / length] }
}

// Returns the part of the turn that's about the axis, the short way around.
fn angle(turn: Quat<F64>, axis: Vec3<F64>, at_half_a_turn: F64) -> F64 {
  [x, y, z, w] = turn.parts
  along = (x * axis.x + y * axis.y + z * axis.z)
    / (axis.x * axis.x + axis.y * axis.y + axis.z * axis.z).sqrt()
  if w.abs() <= half_turn.tolerance {
    return if along.abs() <= half_turn.tolerance { 0.0 } else { at_half_a_turn }
  }

  2.0 * (if w < 0.0 { -along } else { along }).atan2(w.abs())
}
