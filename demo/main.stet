// A program that uses the package. It bends and twists an arm, and measures the elbow.

import math { tau }
import skinning { Bone, Influence, Skeleton, Skin, Transform, Vertex, WeightedVertex }
import vectors { vec3 }
import extra/space { Quat }

const upper_arm = 0
const forearm = 1

// The arm has a radius of 1, and runs along x from the shoulder at 0 to the wrist at 8. It has a
// ring of vertices at each whole x.
const elbow = 4
const ring_size = 12

fn arm_skeleton() -> Skeleton {
  Skeleton([
    Bone { parent: none, rest: Transform.identity() },
    Bone {
      parent: upper_arm,
      rest: Transform { turn: Quat.identity(), at: vec3(F32(elbow), 0.0, 0.0) },
    },
  ])
}

fn arm_vertex(ring: Int, step: Int) -> WeightedVertex {
  angle = F32(tau) * F32(step) / F32(ring_size)
  share = (0.5 + F32(ring - elbow) / 4.0).clamp(0.0, 1.0)
  WeightedVertex {
    position: vec3(F32(ring), angle.cos(), angle.sin()),
    normal: vec3(0.0, angle.cos(), angle.sin()),
    influences: [
      Influence { bone: upper_arm, weight: 1.0 - share },
      Influence { bone: forearm, weight: share },
    ],
  }
}

// Returns the shortest way across a ring.
fn thickness(ring: [Vertex]) -> F32 {
  var least = F32.infinity()
  for step in 0..ring_size / 2 {
    least = min(least, (ring[step].position() - ring[step + ring_size / 2].position()).length())
  }

  least
}

fn main() {
  skeleton = arm_skeleton()
  vertices =
    List.filled_by((2 * elbow + 1) * ring_size, i => arm_vertex(i / ring_size, i % ring_size))
  skin = Skin(skeleton, vertices)

  var pose = skeleton.rest_pose(), posed = List<Vertex>()
  for (bend, twist) in [(0, 0), (90, 0), (0, 170), (120, 90)] {
    twisted = Quat.from_rotation_vector(vec3(F32(twist).to_radians(), 0.0, 0.0))
    bent = Quat.from_rotation_vector(vec3(0.0, 0.0, F32(bend).to_radians()))
    pose[forearm].turn = bent.times(twisted)
    skin.deform_into(pose, edit posed)

    across = thickness(posed.chunk(elbow, ring_size)).to_fixed(2)
    wrist = posed[2 * elbow * ring_size].position()
    place = [wrist.x, wrist.y, wrist.z].map(part => part.to_fixed(2)).join(", ")
    Console.print("bend {bend}, twist {twist}: elbow {across} across, top of wrist at ({place})")
  }
}
