// Makes every call that the package has. test/importer.sh releases this as a program of its own.

import skinning {
  Bone, Driver, Influence, Morph, MorphEntry, Skeleton, Skin, Transform, Vertex, WeightedVertex,
  section_size,
}
import vectors { vec3 }

fn main() {
  skeleton = Skeleton([Bone { parent: none, rest: Transform.identity() }])
  vertex = WeightedVertex {
    position: vec3(1.0, 2.0, 3.0),
    normal: vec3(0.0, 1.0, 0.0),
    influences: [Influence { bone: skeleton.bones.size - 1, weight: 1.0 }],
  }

  // This is enough for several cores.
  skin = Skin(skeleton, List.filled(section_size + 1, vertex))
  var moved = skin.deform(skeleton.rest_pose())
  skin.deform_into(skeleton.rest_pose(), edit moved)

  last = moved[skin.vertex_count - 1]
  is_still = Vertex(last.position(), last.normal()) == Vertex(vertex.position, vertex.normal)
  Console.print(if is_still { "nothing moved" } else { "something moved" })

  morph = Morph {
    entries: [MorphEntry { vertex: 0, position: vec3(4.0, 0.0, 0.0) }],
    driver: Driver { bone: 0, axis: vec3(0.0, 0.0, 1.0), start: -1.0, full: 1.0 },
  }

  morphed = Skin(skeleton, [vertex], [morph])
  morphed.deform_into(skeleton.rest_pose(), edit moved, [2.0])
  halved = morphed.deform(skeleton.rest_pose(), [1.0])
  Console.print("morphed to {moved[0].position().x} and {halved[0].position().x}")

  shifted = Transform { ..Transform.identity(), at: vec3(8.0, 0.0, 0.0) }
  between = skeleton.pose_between(skeleton.rest_pose(), [shifted], 0.25)
  Console.print("a quarter of the way is {between[0].at.x}")

  _ = Skin(Skeleton([]), [vertex]) catch problem {
    Console.print("{problem}")
    return
  }
}
