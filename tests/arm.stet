// An arm of two bones, for the tests of morphs, poses between poses and half a turn.

import skinning { Bone, Influence, Morph, MorphEntry, Skeleton, Skin, Transform, WeightedVertex }
import vectors { vec3 }
import extra/space { Quat }

pub fn arm() -> Skeleton {
  Skeleton([
    Bone { parent: none, rest: Transform.identity() },
    Bone { parent: 0, rest: Transform { turn: Quat.identity(), at: vec3(1.0, 0.0, 0.0) } },
  ])
}

pub fn elbow() -> WeightedVertex {
  WeightedVertex {
    position: vec3(1.0, 0.5, 0.0),
    normal: vec3(0.0, 1.0, 0.0),
    influences: [Influence { bone: 0, weight: 0.5 }, Influence { bone: 1, weight: 0.5 }],
  }
}

// The first morph raises the elbow, and the second lists it twice.
pub fn with_two_morphs() -> Skin {
  raise = MorphEntry { vertex: 0, position: vec3(0.0, 0.5, 0.0) }
  push = MorphEntry { vertex: 0, position: vec3(0.2, 0.0, 0.0) }
  Skin(arm(), [elbow()], [Morph { entries: [raise] }, Morph { entries: [push, push] }])
}

// The pose that turns bone 1 about z.
pub fn bent(degrees: F32) -> List<Transform> {
  var pose = arm().rest_pose()
  pose[1].turn = Quat.from_rotation_vector(vec3(0.0, 0.0, degrees.to_radians()))
  pose
}

// The pose that gives bone 1 this quaternion.
pub fn turned(parts: [F32; 4]) -> List<Transform> {
  var pose = bent(0.0)
  pose[1].turn.parts = parts
  pose
}

// Returns bone 1's quaternion part of the way between these two.
pub fn turn_at(first: Quat<F32>, second: Quat<F32>, fraction: F32) -> Quat<F32> {
  arm().pose_between(turned(first.parts), turned(second.parts), fraction)[1].turn
}
