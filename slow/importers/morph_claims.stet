// Rests its own proofs on the claims about morphs, under the strictest `must` line.

must not panic

import math { pi }
import skinning {
  Bone, Driver, Influence, Morph, MorphEntry, Skeleton, Skin, Transform, Vertex, WeightedVertex,
}
import vectors { Vec3, vec3 }

fn bind(skeleton: Skeleton, vertices: [WeightedVertex], morph: Morph) -> Skin {
  claim if succeeds {
    result.morphs.size == 1 and result.vertex_count == vertices.size
  }

  claim if morph.entries.any(entry => entry.vertex >= vertices.size) { fails }

  Skin(skeleton, vertices, [morph])
}

fn take_pose(skin: Skin, pose: [Transform], amounts: [F32], edit out: List<Vertex>) {
  claim never panics
  claim terminates
  claim if amounts.size != skin.morphs.size or amounts.any(amount => amount > 1000.0) { fails }
  claim if succeeds { skin.is_deformed_with(pose, amounts, out) } else { identical(out, old out) }

  skin.deform_into(pose, edit out, amounts)
}

// A guard of the package's may go unproved if the program runs a function that a spec function
// calls too. So this runs those of the library that the claims on morphs could well use.
fn steepness(v: Vec3<F32>) -> F64 {
  wide = v.to_f64()
  (wide.z.abs().atan2((wide.x * wide.x + wide.y * wide.y).sqrt()) / pi).clamp(0.0, 1.0)
}

fn main() {
  skeleton = Skeleton([Bone { parent: none, rest: Transform.identity() }])
  vertex = WeightedVertex {
    position: vec3(1.0, 0.0, 0.0),
    normal: vec3(0.0, 1.0, 0.0),
    influences: [Influence { bone: 0, weight: 1.0 }],
  }

  skin = bind(skeleton, [vertex], Morph {
    entries: [MorphEntry { vertex: 0, position: vec3(0.0, 0.0, 1.0) }],
    driver: Driver { bone: 0, axis: vec3(0.0, 0.0, 1.0), start: -1.0, full: 1.0 },
  })

  var out = List<Vertex>()
  take_pose(skin, skeleton.rest_pose(), [2.0], edit out)
  for posed in out {
    Console.print("{posed.position().z} {steepness(posed.position()).to_fixed(2)}")
  }
}
