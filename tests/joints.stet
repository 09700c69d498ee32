// Random joints, each of which is a bone and its parent, for the tests of half a turn.

import random { Rng }
import skinning { Bone, Influence, Skeleton, Skin, Transform, WeightedVertex }
import vectors { Vec3, vec3 }
import extra/space { Quat }
import ./checks { is_near }
import ./plain
import ./turns { axes, random_turn }

// The skin's vertices have equal weights on the two, and their normals are the x, y and z axes.
pub data Joint { skeleton: Skeleton, skin: Skin, parent: Int, child: Int }

// The parent hangs from a third bone, and the three are numbered in any order.
pub fn Joint.random(edit rng: Rng) -> Joint {
  var numbers = [0, 1, 2]
  rng.shuffle(edit numbers)
  [root, parent, child] = numbers

  var bones = List.filled_by(3, _ => {
    turn = random_turn(edit rng).to_f32()
    Bone { parent: none, rest: Transform { turn, at: vec3(1.0, 0.0, 0.0) } }
  })

  (bones[parent].parent, bones[child].parent) = (root, parent)
  vertices = axes.map(axis => WeightedVertex {
    position: Vec3<F32>.zero(),
    normal: axis.to_f32(),
    influences: [Influence { bone: parent, weight: 1.0 }, Influence { bone: child, weight: 1.0 }],
  })

  skeleton = Skeleton(bones)
  Joint { skeleton, skin: Skin(skeleton, vertices), parent, child }
}

// Returns the pose that turns the child from its rest, in its own frame.
pub fn Joint.turned(self, turn: Quat<F64>) -> List<Transform> {
  var pose = @skeleton.rest_pose()
  [x, y, z, w] = pose[@child].turn.parts
  pose[@child].turn = Quat { parts: [F64(x), F64(y), F64(z), F64(w)] }.times(turn).to_f32()
  pose
}

// Whether the skin has turned by this much, about an axis in the mesh at rest.
pub fn Joint.has_turned(self, pose: [Transform], turn: Quat<F64>) -> Bool {
  moved = @skin.deform(pose)
  [0, 1, 2].all(i => is_near(moved[i].normal(), turn.rotate(axes[i]), 1e-4))
}

// Returns where an axis in the child's own frame lies in the mesh at rest.
pub fn Joint.in_mesh(self, axis: Vec3<F64>) -> Vec3<F64> {
  plain.place(@skeleton.bones, @skeleton.rest_pose(), @child).turn.rotate(axis)
}

// The inverse of `in_mesh`.
pub fn Joint.in_own_frame(self, axis: Vec3<F64>) -> Vec3<F64> {
  plain.place(@skeleton.bones, @skeleton.rest_pose(), @child).turn.inverse().rotate(axis)
}

// A jump takes the skin half a turn around, and so moves some normal by well over 1.
pub fn Joint.count_jumps(self, frames: [List<Transform>]) -> Int {
  moved = frames.map(pose => @skin.deform(pose))
  var jumps = 0
  for frame in 1..moved.size {
    (before, after) = (moved[frame - 1], moved[frame])
    jumps += Int([0, 1, 2].any(i => (after[i].normal() - before[i].normal()).length() > 1.0))
  }

  jumps
}
