// Rests its own proofs on the claims about a pose between two poses, under the strictest `must`
// line.

must not panic

import skinning { Bone, Influence, Skeleton, Skin, Transform, Vertex, WeightedVertex }
import vectors { vec3, vec4 }

fn frame(
  skeleton: Skeleton,
  vertices: [WeightedVertex],
  key: [Transform],
  dial: F32,
) -> List<Vertex> {
  claim never panics
  claim terminates
  claim if dial > 1.0 or key.size != skeleton.bones.size { fails }

  pose = skeleton.pose_between(skeleton.rest_pose(), key, dial)

  // This relies on what `pose_between` claims of its ends.
  prove if dial == 1.0 { identical(pose, key) }
  skin = Skin(skeleton, vertices)

  // The new pose is always accepted.
  skin.deform(pose) catch _ { never }
}

// A guard of the package's may go unproved if the program runs a function that a spec function
// calls too. So this runs those of the library that these claims could well use.
fn size_of(transform: Transform) -> F64 {
  [x, y, z, w] = transform.turn.parts
  q = vec4(x, y, z, w).to_f64()
  max((-q * 0.5).dot(q - q).abs(), min(q.length(), q.max_abs_component()))
}

fn main() {
  skeleton = Skeleton([Bone { parent: none, rest: Transform.identity() }])
  vertex = WeightedVertex {
    position: vec3(1.0, 0.0, 0.0),
    normal: vec3(0.0, 1.0, 0.0),
    influences: [Influence { bone: 0, weight: 1.0 }],
  }

  key = Transform { ..Transform.identity(), at: vec3(8.0, 0.0, 0.0) }
  for posed in frame(skeleton, [vertex], [key], 0.25) {
    Console.print("{posed.position().x} {size_of(key)}")
  }
}
