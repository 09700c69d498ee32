// Works out a bone's transform part of the way between two others.

import vectors { Vec4, vec3, vec4 }
import extra/space { Quat }
import ./skeleton { Transform }

// This is far above an F64's rounding errors, and far below the 4e-8 by which an F32's 180 degrees
// misses half a turn.
const negligible = 1e-12

// Each term of the series in `share` is under half of the one before, so these leave an error
// that's far below an F32's.
const term_count = 30

internal fn transform(first: Transform, second: Transform, fraction: F32) -> Transform {
  (from, to, t) = (first.at, second.at, F64(fraction))
  Transform {
    turn: turn(first.turn, second.turn, t),
    at: vec3(along(from.x, to.x, t), along(from.y, to.y, t), along(from.z, to.z, t)),
  }
}

// In F32s, rounding could carry this out of range.
fn along(from: F32, to: F32, t: F64) -> F32 { F32(F64(from) + (F64(to) - F64(from)) * t) }

// Turns at a steady rate about one axis, the short way around. That's a slerp, but `Quat.slerp`
// lets rounding pick the way at half a turn, and nothing can be proved about the sines in it.
fn turn(first: Quat<F32>, second: Quat<F32>, t: F64) -> Quat<F32> {
  from = normalized(standardized(first))
  end = normalized(standardized(second))
  to = if from.dot(end) < -negligible { -end } else { end }

  // Rounding a bone that doesn't turn could leave the morphs that it drives very slightly on.
  if (to - from).max_abs_component() <= negligible { return first }

  cosine = from.dot(to)
  mixed = (from * share(1.0 - t, cosine) + to * share(t, cosine)).to_f32()
  Quat { parts: [mixed.x, mixed.y, mixed.z, mixed.w] }
}

// Returns the same four numbers for a rotation, whatever its quaternion's length and sign. The
// largest is 1 or -1, and the first of w, x, y and z that isn't zero is positive. That sign decides
// the way around at half a turn.
fn standardized(turn: Quat<F32>) -> Vec4<F64> {
  [x, y, z, w] = turn.parts
  q = vec4(x, y, z, w).to_f64()
  largest = q.max_abs_component()
  scaled = vec4(q.x / largest, q.y / largest, q.z / largest, q.w / largest)
  leading = if w != 0.0 { w } else if x != 0.0 { x } else if y != 0.0 { y } else { z }
  if leading < 0.0 { -scaled } else { scaled }
}

fn normalized(q: Vec4<F64>) -> Vec4<F64> { q * (1.0 / q.length()) }

// Returns sin(t × angle) / sin(angle), for the angle of up to 90 degrees that has this cosine.
//
// It's a power series in 1 - cosine, from Eberly's "A Fast and Accurate Algorithm for Computing
// SLERP", so a tiny angle is no special case.
fn share(t: F64, cosine: F64) -> F64 {
  var sum = 1.0
  for term in reverse 1..term_count {
    n = F64(term)
    sum = 1.0 + sum * (1.0 - cosine) * ((n * n - t * t) / (n * (2.0 * n + 1.0)))
  }

  t * sum
}
