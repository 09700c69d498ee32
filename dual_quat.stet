// Rigid motions as unit dual quaternions, which can be blended by a weighted sum.

import extra/space { Pose, Quat }
import ./model

// The x, y, z and w of the rotation, and then those of the dual part, which holds the translation.
pub data DualQuat { parts: [F32; 8] }

// A rotation's quaternion and its negative give the same result. Otherwise, the caller's choice of
// sign would decide which way a blend goes between bones that are exactly half a turn apart.
pub fn DualQuat.of(motion: Pose<F64>) -> DualQuat {
  claim identical(result.parts, model.as_motion(motion))

  half = motion.at * 0.5
  [x, y, z, w] = motion.turn.to_f32().parts
  [dx, dy, dz, dw] = Quat { parts: [half.x, half.y, half.z, 0.0] }.times(motion.turn).to_f32().parts

  either = DualQuat { parts: [x, y, z, w, dx, dy, dz, dw] }
  leading = if w != 0.0 { w } else if x != 0.0 { x } else if y != 0.0 { y } else { z }
  either.negated_if(leading < 0.0)
}

// Returns the same motion, with the sign that makes a blend with `other` take the short way around.
pub fn DualQuat.aligned_with(self, other: DualQuat) -> DualQuat {
  claim identical(result.parts, model.aligned(@parts, other.parts))

  (a, b) = (@parts, other.parts)
  @negated_if(a[0] * b[0] + a[1] * b[1] + a[2] * b[2] + a[3] * b[3] < 0.0)
}

const signs: [F32; 2] = [1.0, -1.0]

// This takes no branch, since the signs of a pose are hard to predict.
fn DualQuat.negated_if(self, is_negated: Bool) -> DualQuat {
  claim identical(result.parts, if is_negated { model.negated(@parts) } else { @parts })

  sign = signs[Int(is_negated)]
  var parts = @parts
  for edit part in parts { part *= sign }

  prove every k in 0..8 {
    identical(parts[k], if is_negated { -@parts[k] } else { @parts[k] })
  } by {
    signs_a_part(@parts[k])
  }

  DualQuat { parts }
}

proof fn signs_a_part(part: F32) {
  claim identical(part * 1.0, part)
  claim identical(part * -1.0, -part)
}
