// The results are in the caller's order, and are exactly those of the plain version.

import skinning { Bone, Skeleton, Skin, Vertex, section_size }
import ./checks { is_finite }
import ./scenes { Scene }

test "every vertex equals the plain version's" (seed: u64) {
  scene = Scene.random(seed)
  expect scene.deformed() == scene.deformed_plainly()
}

test "every vertex of an odd scene is finite, and equals the plain version's" (
  seed: u64,
  size: u8,
) {
  scene = Scene.odd(seed, size % 50)
  moved = scene.deformed()
  expect moved == scene.deformed_plainly()
  expect moved.all(is_finite)
}

test "every vertex equals the plain version's, even where the signs are close calls" (seed: u64) {
  scene = each(Scene.with_round_turns(seed), Scene.with_close_weights(seed))
  expect scene.deformed() == scene.deformed_plainly()
}

test "a reused list ends up with just the results, whatever it held" (seed: u64, size: u8) {
  scene = Scene.random(seed)
  var out = List.filled(size, Vertex { parts: [F32.nan(); 6] })
  Skin(Skeleton(scene.bones), scene.vertices).deform_into(scene.pose, edit out)
  expect out == scene.deformed_plainly()
}

test "a mesh may end at or near the edge of a section" {
  set_time_limit(120s)
  extra = each(-1, 0, 1, section_size + 1, 3 * section_size + 1)
  scene = Scene.with_size(1, section_size + extra)
  expect scene.deformed() == scene.deformed_plainly()
}

test "a vertex may have up to 256 bones, and a mesh any number" {
  set_time_limit(120s)
  scene = Scene.with_many_bones(1, each(5, 16, 17, 33, 65, 256, 257, 600))
  expect scene.deformed() == scene.deformed_plainly()
}

test "an empty mesh needs no bones" {
  expect Scene { bones: [], vertices: [], pose: [] }.deformed() == []
}

test "bones with large numbers aren't mixed up with those that have the same low bits" {
  set_time_limit(120s)
  var scene = Scene.with_size(5, 100)
  few = scene.bones.size
  scene.bones.extend(scene.pose.map(rest => Bone { parent: none, rest }))
  scene.pose.extend(scene.bones[..few].map(bone => bone.rest))
  for i in 0..scene.vertices.size by 2 { scene.vertices[i].influences[0].bone += few }
  expected = scene.deformed_plainly()

  // Unused bones push the second half up to 65,535 or 65,536.
  gap = each(65_535, 65_536) - few
  scene.bones.replace_range(few, few, List.filled(gap, scene.bones[few]))
  scene.pose.replace_range(few, few, List.filled(gap, scene.pose[few]))
  for i in 0..scene.vertices.size by 2 { scene.vertices[i].influences[0].bone += gap }
  expect scene.deformed() == expected
}
