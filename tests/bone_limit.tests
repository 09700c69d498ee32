// A vertex may have weight on at most 256 different bones.

import skinning { Bone, Influence, Transform, WeightedVertex }
import vectors { Vec3, vec3 }
import extra/space { Pose, Quat }
import ./scenes { Scene }

fn vertex_at(position: Vec3<F32>, take influences: List<Influence>) -> WeightedVertex {
  WeightedVertex { position, normal: vec3(0.0, 1.0, 0.0), influences }
}

// The bones are roots that rest unturned at the origin.
fn on_roots(take pose: List<Transform>, take vertices: List<WeightedVertex>) -> Scene {
  Scene { bones: pose.map(_ => Bone { parent: none, rest: Pose.identity() }), vertices, pose }
}

// One vertex at (0, 1, 0). Each run is a number of bones, and the quaternion and weight of each.
fn on_runs(runs: [(Size, [F32; 4], F32)]) -> Scene {
  var pose = List<Transform>(), influences = List<Influence>()
  for (count, parts, weight) in runs {
    influences.extend(List.filled_by(count, i => Influence { bone: pose.size + i, weight }))
    pose.grow_by(count, Pose { ..Transform.identity(), turn: Quat { parts } })
  }

  on_roots(pose, [vertex_at(vec3(0.0, 1.0, 0.0), influences)])
}

test "a vertex with thousands of bones is refused, since rounding would put it in the wrong place" {
  scene = on_runs([
    (1, [0.6, 0.0, 0.0, 0.8], 1.0),
    (4090, [-0.8, 0.0, 0.0, 0.600001], 1.0),
    (7750, [-0.8, 0.0, 0.0, 0.600001], 0.000171),
    (4090, [0.800001, 0.0, 0.0, -0.6], 1.0),
  ])

  outcome = "it went to {scene.deformed()[0].position()}" catch problem { "{problem}" }
  expect outcome == "vertex 0 is weighted to more than 256 bones"
}
