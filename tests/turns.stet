// Rotations for the tests. Every angle that's passed to these is in degrees.

import random { Rng }
import skinning { Transform }
import vectors { Vec3, vec3 }
import extra/space { Quat }

pub const x_axis: Vec3<F32> = vec3(1.0, 0.0, 0.0)
pub const y_axis: Vec3<F32> = vec3(0.0, 1.0, 0.0)
pub const z_axis: Vec3<F32> = vec3(0.0, 0.0, 1.0)
pub const axes: [Vec3<F64>; 3] = [x_axis.to_f64(), y_axis.to_f64(), z_axis.to_f64()]

pub fn about(axis: Vec3<F64>, degrees: F64) -> Quat<F64> {
  Quat.from_axis_angle(axis, degrees.to_radians()) else panic("no axis")
}

// This is worked out in F32s, as a caller's would be, so 180 degrees isn't quite exact.
pub fn rotation(axis: Vec3<F32>, degrees: F32) -> Transform {
  turn = Quat.from_axis_angle(axis, degrees.to_radians()) else panic("no axis")
  Transform { turn, at: Vec3<F32>.zero() }
}

pub fn unit(turn: Quat<F32>) -> Quat<F64> {
  [x, y, z, w] = turn.parts
  Quat { parts: [F64(x), F64(y), F64(z), F64(w)] }.normalize() else panic("no rotation")
}

pub fn scaled(turn: Quat<F32>, factor: F32) -> Quat<F32> {
  [x, y, z, w] = turn.parts
  Quat { parts: [x * factor, y * factor, z * factor, w * factor] }
}

// Half are along x, y or z, as a person would choose.
pub fn random_axis(edit rng: Rng) -> Vec3<F64> {
  if rng.chance(0.5) {
    return axes[rng.below(3)] * (if rng.chance(0.5) { 1.0 } else { -1.0 })
  }

  [x, y, z, _] = random_quaternion(edit rng).parts
  vec3(x, y, z).to_f64().normalize() else panic("no axis")
}

// Half are by a whole number of right angles.
pub fn random_turn(edit rng: Rng) -> Quat<F64> {
  degrees = if rng.chance(0.5) { 90.0 * F64(rng.below(8)) } else { 720.0 * rng.float() }
  about(random_axis(edit rng), degrees)
}

// Every rotation is as likely as any other, and the length isn't 1.
pub fn random_quaternion(edit rng: Rng) -> Quat<F32> {
  ((x, y), (z, w)) = (rng.normal32_pair(), rng.normal32_pair())
  Quat { parts: [x, y, z, w] }
}
