// Has a claim of its own on a function that calls the package.

import skinning { Bone, Influence, Skeleton, Skin, Transform, Vertex, WeightedVertex }
import vectors { vec3 }

fn at_rest(skeleton: Skeleton, vertices: [WeightedVertex]) -> List<Vertex> {
  claim if succeeds { result.size == vertices.size }

  Skin(skeleton, vertices).deform(skeleton.rest_pose())
}

fn main() {
  skeleton = Skeleton([Bone { parent: none, rest: Transform.identity() }])
  vertex = WeightedVertex {
    position: vec3(1.0, 2.0, 3.0),
    normal: vec3(0.0, 1.0, 0.0),
    influences: [Influence { bone: 0, weight: 1.0 }],
  }

  Console.print("{at_rest(skeleton, [vertex, vertex]).size}")
}
