// Makes every call that the package has. test/importer.sh releases this as a program of its own.

import skinning { Bone, Influence, Skeleton, Skin, Transform, Vertex, WeightedVertex, section_size }
import vectors { vec3 }

fn main() {
  skeleton = Skeleton([Bone { parent: none, rest: Transform.identity() }])
  vertex = WeightedVertex {
    position: vec3(1.0, 2.0, 3.0),
    normal: vec3(0.0, 1.0, 0.0),
    influences: [Influence { bone: skeleton.bones.size - 1, weight: 1.0 }],
  }

  // This is enough for several cores.
  skin = Skin(skeleton, List.filled(section_size + 1, vertex))
  var moved = skin.deform(skeleton.rest_pose())
  skin.deform_into(skeleton.rest_pose(), edit moved)

  last = moved[skin.vertex_count - 1]
  is_still = Vertex(last.position(), last.normal()) == Vertex(vertex.position, vertex.normal)
  Console.print(if is_still { "nothing moved" } else { "something moved" })

  _ = Skin(Skeleton([]), [vertex]) catch problem {
    Console.print("{problem}")
    return
  }
}
