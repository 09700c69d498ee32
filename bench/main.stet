// Times the package and the plain version on a generated figure, and checks that they agree.

import random
import skinning { Bone, Influence, Skeleton, Skin, Transform, Vertex, WeightedVertex }
import ../tests/plain
import ./figure { Figure }
import ./measure { Disagreement, median_ms }

const vertex_count = 100_000
const pose_count = 500

fn main() {
  figure = Figure()
  bones = figure.bones()
  poses = List.filled_by(pose_count, frame => figure.pose(frame))
  Console.print("{vertex_count} vertices, {bones.size} bones, {pose_count} poses")

  var rng = random.new(1), vertices = figure.vertices(vertex_count)
  compare("limb by limb", bones, vertices, poses)

  rng.shuffle(edit vertices)
  compare("shuffled", bones, vertices, poses)

  // This is the worst case for grouping, since hardly any two vertices share their bones.
  for edit vertex in vertices {
    vertex.influences = List.filled_by(4, _ => Influence {
      bone: rng.below(bones.size),
      weight: F32(1.0 - rng.float()),
    })
  }

  compare("four random bones each", bones, vertices, poses)
}

fn compare(title: Str, bones: List<Bone>, vertices: [WeightedVertex], poses: [List<Transform>]) {
  start = Clock.monotonic()
  skin = Skin(Skeleton(bones), vertices)
  setup_ms = (Clock.monotonic() - start).float_seconds() * 1000.0
  model = plain.Model(bones, vertices)

  var actual = List<Vertex>(), expected = List<Vertex>()
  for index, pose in poses {
    skin.deform_into(pose, edit actual)
    model.deform_into(pose, edit expected)
    if actual != expected { fail Disagreement { pose: index } }
  }

  grouped_ms = median_ms(poses.size, frame => skin.deform_into(poses[frame], edit actual))
  plain_ms = median_ms(poses.size, frame => model.deform_into(poses[frame], edit expected))
  Console.print(
    "{title}: {grouped_ms.to_fixed(3)} ms a pose, plain {plain_ms.to_fixed(3)} ms, "
      + "{(plain_ms / grouped_ms).to_fixed(1)}x, setup {setup_ms.to_fixed(0)} ms, results equal"
  )
}
