// A vertex may have weight on at most 256 different bones.

import skinning { Bone, Influence, Transform, WeightedVertex, section_size }
import vectors { Vec3, vec3 }
import extra/space { Pose, Quat }
import ./scenes { Scene }

fn vertex_at(position: Vec3<F32>, take influences: List<Influence>) -> WeightedVertex {
  WeightedVertex { position, normal: vec3(0.0, 1.0, 0.0), influences }
}

// The bones are roots that rest unturned at the origin.
fn on_roots(take pose: List<Transform>, take vertices: List<WeightedVertex>) -> Scene {
  Scene { bones: pose.map(_ => Bone { parent: none, rest: Pose.identity() }), vertices, pose }
}

// One vertex at (0, 1, 0). Each run is a number of bones, and the quaternion and weight of each.
fn on_runs(runs: [(Size, [F32; 4], F32)]) -> Scene {
  var pose = List<Transform>(), influences = List<Influence>()
  for (count, parts, weight) in runs {
    influences.extend(List.filled_by(count, i => Influence { bone: pose.size + i, weight }))
    pose.grow_by(count, Pose { ..Transform.identity(), turn: Quat { parts } })
  }

  on_roots(pose, [vertex_at(vec3(0.0, 1.0, 0.0), influences)])
}

test "a vertex with thousands of bones is refused, since rounding would put it in the wrong place" {
  scene = on_runs([
    (1, [0.6, 0.0, 0.0, 0.8], 1.0),
    (4090, [-0.8, 0.0, 0.0, 0.600001], 1.0),
    (7750, [-0.8, 0.0, 0.0, 0.600001], 0.000171),
    (4090, [0.800001, 0.0, 0.0, -0.6], 1.0),
  ])

  expect scene.deformed() fails :too_many_bones(0)
  outcome = "it went to {scene.deformed()[0].position()}" catch problem { "{problem}" }
  expect outcome == "vertex 0 is weighted to more than 256 bones"
}

test "a vertex with 255 bones that nearly cancel lands where it should" {
  scene = on_runs([
    (1, [0.6, 0.0, 0.0, 0.8], 1.0),
    (127, [-0.8, 0.0, 0.0, 0.600002], 1.0),
    (127, [0.800002, 0.0, 0.0, -0.6], 1.0),
  ])

  expect (scene.deformed()[0].position() - vec3(F32(0), 0.28, 0.96)).length() < 0.001
}

test "254 bones that are within 1e-6 of half a turn from the first all pull forward" {
  scene = on_runs([
    (1, [0.6, 0.0, 0.0, 0.8], 1.0),
    (127, [-0.8, 0.0, 0.0, 0.600001], 1.0),
    (127, [0.800001, 0.0, 0.0, -0.6], 1.0),
  ])

  expect (scene.deformed()[0].position() - vec3(F32(0), -0.2876, -0.9578)).length() < 0.001
}

// Moves bone k by (0, 0, k).
fn ladder(bone_count: Size) -> List<Transform> {
  List.filled_by(bone_count, k => Pose { ..Transform.identity(), at: vec3(0.0, 0.0, F32(k)) })
}

// Has a weight of 1 on each of the first `count` bones.
fn evenly(count: Size) -> List<Influence> {
  List.filled_by(count, bone => Influence { bone, weight: 1.0 })
}

fn on_x_axis(take influences: List<Influence>) -> WeightedVertex {
  vertex_at(vec3(1.0, 0.0, 0.0), influences)
}

test "256 bones are accepted, however often they're listed, and a weight of 0 doesn't count" {
  unused: List<Influence> = [
    Influence { bone: 256, weight: 0.0 },
    Influence { bone: -1, weight: 0.0 },
  ]
  all = evenly(256)
  vertex = on_x_axis(each(all, all + unused, all + all + all + all))
  expect on_roots(ladder(257), [vertex]).deformed()[0].position() == vec3(1.0, 0.0, 127.5)
}

test "a 257th bone is refused however light it is, even if its share would round to 0" {
  set_time_limit(120s)
  vertex = on_x_axis(evenly(256) + [Influence { bone: 256, weight: each(1.0, 1e-30, 1e-45) }])
  vertices = List.filled(5000, on_x_axis(evenly(1))) + [vertex]
  expect on_roots(ladder(257), vertices).deformed() fails :too_many_bones(5000)
}

test "of a vertex with too many bones and one with another fault, the first is named" {
  (crowded, unweighted) = (on_x_axis(evenly(257)), on_x_axis([]))

  // The two are in the same batch, in different batches, or in different sections.
  (early, late) =
    each((0, 1), (3, 15), (15, 16), (3, section_size), (section_size - 1, section_size))
  var scene = on_roots(ladder(257), List.filled(late + 1, on_x_axis(evenly(1))))
  (scene.vertices[early], scene.vertices[late]) = (crowded, unweighted)
  expect scene.deformed() fails :too_many_bones(early)
  scene.vertices.swap(early, late)
  expect scene.deformed() fails :unweighted(early)
}

test "a skeleton may have any number of bones, and a mesh may use them all" {
  set_time_limit(120s)
  vertices = List.filled_by(70_000, bone => {
    vertex_at(Vec3<F32>.zero(), [Influence { bone, weight: 1.0 }])
  })

  for k, moved in on_roots(ladder(70_000), vertices).deformed() {
    expect moved.position() == vec3(0.0, 0.0, F32(k))
  }
}
