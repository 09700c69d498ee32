// Rigid motions as unit dual quaternions, which can be blended by a weighted sum.

import extra/space { Pose, Quat }
import ./catalog { Link }
import ./half_turn
import ./model

// The x, y, z and w of the rotation, and then those of the dual part, which holds the translation.
pub data DualQuat { parts: [F32; 8] }

// Returns the motion of each link's bone, with the sign that it has in that link's blends.
internal fn palette(links: [Link], motions: [Pose<F64>]) -> List<DualQuat> {
  proved require every link in links { link.is_within(motions.size) }
  claim is_palette(result, links, motions)

  bones = motions.map(motion => DualQuat.of(motion))
  links.map(link => bones[link.bone].negated_if(are_opposed(motions, link.bone, link.heaviest)))
}

// Whether the palette has the model's motion for each link.
pub spec fn is_palette(palette: [DualQuat], links: [Link], motions: [Pose<F64>]) -> Bool {
  palette.size == links.size and every i, link in links {
    link.is_within(motions.size)
      and identical(palette[i].parts, model.aligned(motions, link.bone, link.heaviest))
  }
}

fn DualQuat.of(motion: Pose<F64>) -> DualQuat {
  claim identical(result.parts, model.as_motion(motion))

  half = motion.at * 0.5
  [x, y, z, w] = motion.turn.to_f32().parts
  [dx, dy, dz, dw] = Quat { parts: [half.x, half.y, half.z, 0.0] }.times(motion.turn).to_f32().parts
  DualQuat { parts: [x, y, z, w, dx, dy, dz, dw] }
}

// Whether a blend of two bones takes the long way around, unless one's quaternion is negated.
//
// It goes by the turn from one to the other, which stays the same however their ancestors move. At
// half a turn both ways are as short, and the turn's axis decides. The lower bone always comes
// first, so that the two sides of a joint twist the same way.
inline fn are_opposed(motions: [Pose<F64>], a: Int, b: Int) -> Bool {
  require 0 <= a < motions.size, 0 <= b < motions.size
  claim result == model.are_opposed(motions, a, b)

  half_turn.is_backward(motions[min(a, b)].turn.inverse().times(motions[max(a, b)].turn))
}

const signs: [F32; 2] = [1.0, -1.0]

// This takes no branch, since the signs of a pose are hard to predict.
fn DualQuat.negated_if(self, is_negated: Bool) -> DualQuat {
  claim identical(result.parts, if is_negated { model.negated(@parts) } else { @parts })

  sign = signs[Int(is_negated)]
  var parts = @parts
  for edit part in parts { part *= sign }

  prove every k in 0..8 {
    identical(parts[k], if is_negated { -@parts[k] } else { @parts[k] })
  } by {
    signs_a_part(@parts[k])
  }

  DualQuat { parts }
}

proof fn signs_a_part(part: F32) {
  claim identical(part * 1.0, part)
  claim identical(part * -1.0, -part)
}
