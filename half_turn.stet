// What counts as half a turn, where both ways around are as short, and which way a blend then goes.

import extra/space { Quat }

// A part of a unit quaternion that's this near zero counts as zero, and a turn whose w is zero is
// half a turn. This is well above what rounding a pose to F32s can do to one.
pub const tolerance = 1e-6

// Whether a blend has to negate this unit turn from its lower bone to its higher, so as to go the
// short way around. At half a turn, it goes the way that makes the axis's first part positive.
pub inline fn is_backward(turn: Quat<F64>) -> Bool {
  [x, y, z, w] = turn.parts
  if w.abs() > tolerance { return w < 0.0 }
  if x.abs() > tolerance { return x < 0.0 }
  if y.abs() > tolerance { return y < 0.0 }
  z < 0.0
}
