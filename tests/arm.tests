// An arm of two bones, for the tests of morphs.

import skinning { Bone, Influence, Morph, MorphEntry, Skeleton, Skin, Transform, WeightedVertex }
import vectors { vec3 }
import extra/space { Quat }

pub fn arm() -> Skeleton {
  Skeleton([
    Bone { parent: none, rest: Transform.identity() },
    Bone { parent: 0, rest: Transform { turn: Quat.identity(), at: vec3(1.0, 0.0, 0.0) } },
  ])
}

pub fn elbow() -> WeightedVertex {
  WeightedVertex {
    position: vec3(1.0, 0.5, 0.0),
    normal: vec3(0.0, 1.0, 0.0),
    influences: [Influence { bone: 0, weight: 0.5 }, Influence { bone: 1, weight: 0.5 }],
  }
}
