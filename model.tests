// The proofs compare the package with model.stet, for vertices that are in scale. These tests check
// that real vertices are, and that the model is the same plain version as the other tests use.

import ./tests/scenes { Scene }

// This is none for a scene that the package refuses.
fn deformed_plainly(scene: Scene) -> List<Vertex>? {
  spec moves = motions(scene.bones, scene.pose)

  tested claim if result is some(moved) {
    (every vertex in scene.vertices { is_in_scale(vertex, moves) })
      and moved == scene.vertices.map(vertex => skinned(vertex, moves))
  }

  _ = scene.deformed() catch _ { return none }
  scene.deformed_plainly()
}

test "an ordinary scene is in scale, and the two plain versions agree on it" (seed: u64) {
  expect deformed_plainly(Scene.with_size(seed, 5)) is not none
}

test "an odd scene is in scale, and the two plain versions agree on it" (seed: u64) {
  expect deformed_plainly(Scene.odd(seed, 5)) is not none
}

test "a vertex that has many bones is in scale, and the two plain versions agree on it" {
  set_time_limit(120s)
  expect deformed_plainly(Scene.with_many_bones(1, 40)) is not none
}
