// Input is either refused, or gives finite results.

import skinning {
  Bone, Driver, Influence, Morph, MorphEntry, Skeleton, Skin, Transform, Vertex, WeightedVertex,
  section_size,
}
import vectors { vec3 }
import extra/space { Pose, Quat }
import ./checks { is_finite }
import ./scenes { Scene }

const still: Transform = Pose.identity()

fn vertex_on(bone: Int) -> WeightedVertex {
  influences: List<Influence> = [Influence { bone, weight: 1.0 }]
  WeightedVertex { position: vec3(1.0, 2.0, 3.0), normal: vec3(0.0, 1.0, 0.0), influences }
}

test "a refused mesh names the vertex at fault" {
  skeleton = Skeleton([Bone { parent: none, rest: still }])
  message = {
    _ = Skin(skeleton, [vertex_on(0), vertex_on(1)])
    ""
  } catch e {
    "{e}"
  }

  expect message == "vertex 1 is weighted to a bone that isn't in the skeleton"
}

test "a vertex in a later section is named by its place in the whole mesh" {
  vertices = List.filled(section_size + 1, vertex_on(0)) + [vertex_on(1)]
  skeleton = Skeleton([Bone { parent: none, rest: still }])
  expect Skin(skeleton, vertices) fails :unknown_bone(section_size + 1)
}

test "of several bad vertices, the first is named, though sections are checked at the same time" {
  var vertices = List.filled(2 * section_size + 1, vertex_on(0))
  vertices[section_size - 1] = vertex_on(1)
  vertices[2 * section_size].influences.clear()
  skeleton = Skeleton([Bone { parent: none, rest: still }])
  expect Skin(skeleton, vertices) fails :unknown_bone(section_size - 1)
}

test "a refused pose leaves the last results alone" {
  skin = Skin(Skeleton([Bone { parent: none, rest: still }]), [vertex_on(0)])
  before = List.filled(3, Vertex { parts: [7.0; 6] })
  var out = copy before
  expect skin.deform_into([], edit out) fails :wrong_pose_size
  expect skin.deform_into(
    [Pose { ..still, turn: Quat { parts: [0.0; 4] } }],
    edit out,
  ) fails :bad_rotation(0)
  expect out == before
}

test "any one number is refused, or gives finite results" (seed: u64, field: u8, number: F32) {
  var scene = Scene.random(seed)
  scene.vertices.push(vertex_on(0))
  match field % 7 {
    0 => scene.bones[0].rest.turn.parts[0] = number
    1 => scene.bones[0].rest.at.x = number
    2 => scene.pose[0].turn.parts[3] = number
    3 => scene.pose[0].at.y = number
    4 => scene.vertices[0].position.z = number
    5 => scene.vertices[0].normal.x = number
    else => scene.vertices[0].influences[0].weight = number
  }

  moved = scene.deformed() catch _ { return }
  expect moved.all(is_finite)
  expect moved == scene.deformed_plainly()
}

test "any one number of a morph is refused, or gives finite results" (
  seed: u64,
  field: u8,
  number: F32,
) {
  var scene = Scene.with_size(seed, 3), amount = F32(1000)
  var entry = MorphEntry { vertex: 0, position: vec3(1.0, 0.0, 0.0), normal: vec3(1.0, 0.0, 0.0) }
  var driver = Driver { bone: 0, axis: vec3(0.0, 0.0, 1.0), start: -4.0, full: 4.0 }
  match field % 7 {
    0 => entry.position.y = number
    1 => entry.normal.z = number
    2 => driver.axis.z = number
    3 => driver.start = number
    4 => driver.full = number
    5 => scene.pose[0].turn.parts[2] = number
    else => amount = number
  }

  (scene.morphs, scene.amounts) = ([Morph { entries: [entry], driver }], [amount])
  moved = scene.deformed() catch _ { return }
  expect moved.all(is_finite)
  expect moved == scene.deformed_plainly()
}

test "the largest coordinates stay finite, on a long chain whose end pulls on one vertex" {
  far = vec3(F32(1e18), 1e18, 1e18)
  count = 1000
  bones = List.filled_by(count, bone => {
    Bone { parent: if bone > 0 { bone - 1 } else { none }, rest: Pose { ..still, at: -far } }
  })

  influences = List.filled_by(256, i => Influence { bone: count - 1 - i, weight: F32.max_value() })
  pose = List.filled(count, Pose { turn: Quat { parts: [F32(1); 4] }, at: far })
  vertex = WeightedVertex { position: far, normal: -far, influences }
  expect is_finite(Scene { bones, vertices: [vertex], pose }.deformed()[0])
}
