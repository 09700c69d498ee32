// The proofs compare the package with morph_model.stet, for shapes that are in scale. These tests
// check that real shapes are, and that the model is the same plain version as the other tests use.

import ./tests/plain_morphs
import ./tests/scenes { Scene }

// This is none for a scene that the package refuses.
fn morphed_plainly(scene: Scene) -> List<WeightedVertex>? {
  spec sums = offsets(
    scene.morphs,
    strengths(scene.morphs, scene.bones, scene.pose, scene.amounts),
    scene.vertices.size,
  )

  tested claim if result is some(shaped) {
    every i, vertex in shaped {
      is_in_scale(vertex) and vertex == morphed(scene.vertices[i], sums[i])
    }
  }

  _ = scene.deformed() catch _ { return none }
  plain_morphs.morphed(scene.vertices, scene.morphs, scene.strengths())
}

test "a morphed scene is in scale, and the two plain versions agree on it" (seed: u64) {
  expect morphed_plainly(Scene.with_size(seed, 5).with_morphs(seed)) is not none
}

test "a scene with odd morphs is in scale, and the two plain versions agree on it" (seed: u64) {
  expect morphed_plainly(Scene.odd(seed, 5).with_odd_morphs(seed)) is not none
}
