// Deforms into a list that's reused, and then gives a pose of the wrong size.

import skinning { Bone, Influence, Skeleton, Skin, Transform, Vertex, WeightedVertex }
import vectors { vec3 }
import extra/space { Quat }

// Adding 0 turns a negative zero into a positive one.
fn describe(vertex: Vertex) -> Text {
  vertex.parts.map(part => ((part * 1000.0).round() / 1000.0 + 0.0).to_fixed(3)).join(" ")
}

fn main() {
  skeleton = Skeleton([
    Bone { parent: none, rest: Transform.identity() },
    Bone { parent: 0, rest: Transform { turn: Quat.identity(), at: vec3(1.0, 0.0, 0.0) } },
  ])

  hand = WeightedVertex {
    position: vec3(2.0, 0.0, 0.0),
    normal: vec3(1.0, 0.0, 0.0),
    influences: [Influence { bone: 1, weight: 1.0 }],
  }

  skin = Skin(skeleton, [hand])
  var pose = skeleton.rest_pose(), posed = List<Vertex>()
  skin.deform_into(pose, edit posed)
  pose[1].turn = Quat.from_rotation_vector(vec3(0.0, 0.0, F32(90).to_radians()))
  skin.deform_into(pose, edit posed)
  for vertex in posed { Console.print(describe(vertex)) }

  skin.deform_into(pose[..1], edit posed) catch problem { Console.print("{problem}") }
  for vertex in posed { Console.print(describe(vertex)) }
}
