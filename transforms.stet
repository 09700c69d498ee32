// Checks the caller's transforms, and widens them to the F64s in which bones are worked out.

import extra/space { Pose, Quat }
import ./model
import ./problem { Problem, is_in_range }
import ./records { Transform }

// The poses that a skeleton with this many bones should accept.
pub spec fn is_valid_pose(pose: [Transform], bone_count: Int) -> Bool {
  pose.size == bone_count and every transform in pose { is_valid_transform(transform) }
}

pub spec fn is_valid_transform(transform: Transform) -> Bool {
  at = transform.at
  is_rotation(transform.turn) and at.x.abs() <= 1e18 and at.y.abs() <= 1e18 and at.z.abs() <= 1e18
}

pub spec fn is_rotation(turn: Quat<F32>) -> Bool {
  q = turn.parts
  model.is_finite(q[0])
    and model.is_finite(q[1])
    and model.is_finite(q[2])
    and model.is_finite(q[3])
    and (q[0] != 0.0 or q[1] != 0.0 or q[2] != 0.0 or q[3] != 0.0)
}

pub fn check_pose(pose: [Transform], bone_count: Size) fails Problem {
  claim succeeds == is_valid_pose(pose, bone_count)

  if pose.size != bone_count { fail :wrong_pose_size }

  for bone, transform in pose {
    [x, y, z, w] = transform.turn.parts
    is_finite = x.is_finite() and y.is_finite() and z.is_finite() and w.is_finite()
    if not is_finite or (x == 0.0 and y == 0.0 and z == 0.0 and w == 0.0) {
      fail :bad_rotation(bone)
    }

    if not is_in_range(transform.at) { fail :bad_translation(bone) }
  }
}

// Widens a transform that has been checked, and makes its quaternion 1 long, so that one whose
// length has drifted can't scale the mesh.
pub fn normalized(transform: Transform) -> Pose<F64> {
  claim identical(result, model.normalized(transform))

  // An F32's square neither overflows nor underflows in an F64, so this is finite and above 0.
  [x, y, z, w] = widened(transform.turn)
  scale = 1.0 / (x * x + y * y + z * z + w * w).sqrt()
  turn = Quat { parts: [x * scale, y * scale, z * scale, w * scale] }
  Pose { turn, at: transform.at.to_f64() }
}

// Returns the quaternion's x, y, z and w.
pub fn widened(turn: Quat<F32>) -> [F64; 4] {
  [x, y, z, w] = turn.parts
  [F64(x), F64(y), F64(z), F64(w)]
}
