// Blends three bones that are so far apart that it matters which one decides the signs.

import skinning { Bone, Influence, Skeleton, Skin, Transform, WeightedVertex }
import vectors { Vec3, vec3 }
import extra/space { Quat }

fn weighted(weights: [(Int, F32)]) -> WeightedVertex {
  influences = weights.map(((bone, weight)) => Influence { bone, weight })
  WeightedVertex { position: vec3(0.0, 1.0, 0.0), normal: vec3(0.0, 1.0, 0.0), influences }
}

// Adding 0 turns a negative zero into a positive one.
fn describe(at: Vec3<F32>) -> Text {
  [at.x, at.y, at.z].map(part => ((part * 1000.0).round() / 1000.0 + 0.0).to_fixed(3)).join(" ")
}

fn main() {
  skeleton = Skeleton(List.filled(3, Bone { parent: none, rest: Transform.identity() }))
  var pose = skeleton.rest_pose()
  for bone, edit transform in pose {
    transform.turn = Quat.from_rotation_vector(vec3(F32(120 * bone).to_radians(), 0.0, 0.0))
  }

  uneven = weighted([(0, 1.0), (1, 2.0), (2, 1.0)])
  tied = weighted([(2, 1.0), (1, 1.0), (0, 1.0)])
  for vertex in Skin(skeleton, [uneven, tied]).deform(pose) {
    Console.print(describe(vertex.position()))
  }
}
