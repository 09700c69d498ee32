// Morphs on generated scenes.

import skinning { Morph, MorphEntry, Skeleton, Skin, Vertex, section_size }
import ./checks { bits, is_finite }
import ./scenes { Scene }

test "every morphed vertex equals the plain version's" (seed: u64) {
  scene = each(Scene.random(seed), Scene.with_round_turns(seed)).with_morphs(seed)
  expect scene.deformed() == scene.deformed_plainly()
}

test "every vertex of an odd scene with odd morphs is finite, and equals the plain version's" (
  seed: u64,
  size: u8,
) {
  scene = Scene.odd(seed, size % 50).with_odd_morphs(seed)
  moved = scene.deformed()
  expect moved == scene.deformed_plainly()
  expect moved.all(is_finite)
}

test "a morph may list every vertex of a mesh that ends near the edge of a section" {
  set_time_limit(120s)
  var scene = Scene.with_size(1, section_size + each(-1, 0, 1))
  entries = List.filled_by(scene.vertices.size, vertex => {
    MorphEntry {
      vertex,
      position: scene.vertices[vertex].normal,
      normal: scene.vertices[vertex].position,
    }
  })

  (scene.morphs, scene.amounts) = ([Morph { entries }], [0.5])
  expect scene.deformed() == scene.deformed_plainly()
}

// The plain version shares the package's formulas, so this follows the rule word for word.
test "a morphed vertex comes out as if the mesh had been bound in that shape" (seed: u64) {
  scene = Scene.random(seed).with_morphs(seed)
  strengths = scene.strengths()
  var shaped = Scene { ..scene, morphs: [], amounts: none }
  for i, edit vertex in shaped.vertices {
    var position = vertex.position.to_f64(), normal = vertex.normal.to_f64()
    length = normal.length()
    for number, morph in scene.morphs {
      for entry in morph.entries.filter(entry => entry.vertex == i) {
        position += entry.position.to_f64() * strengths[number]
        normal += entry.normal.to_f64() * strengths[number]
      }
    }

    vertex.position = position.to_f32()
    if normal.length() > length / 1000.0 {
      vertex.normal = (normal.normalize_or_zero() * length).to_f32()
    }
  }

  expected = shaped.deformed()
  for i, moved in scene.deformed() {
    expect (moved.position() - expected[i].position()).length() < 1e-5
    expect (moved.normal() - expected[i].normal()).length() < 1e-5
  }
}

test "earlier poses make no difference, even those with the largest amounts" (seed: u64) {
  scene = Scene.odd(seed, 40).with_odd_morphs(seed)
  skin = Skin(Skeleton(scene.bones), scene.vertices, scene.morphs)
  var out = List<Vertex>()
  skin.deform_into(scene.pose.reversed(), edit out, scene.morphs.map(_ => F32(1000)))
  skin.deform_into(scene.pose, edit out, scene.amounts)
  expect out.map(bits) == scene.deformed().map(bits)
}

test "a vertex that no morph in use lists has the very bits that it has with no morphs" (
  seed: u64,
) {
  scene = each(Scene.random(seed).with_morphs(seed), Scene.odd(seed, 40).with_odd_morphs(seed))
  var listed = Set<Int>()
  for number, strength in scene.strengths() {
    if strength != 0.0 {
      listed.extend(scene.morphs[number].entries.map(entry => entry.vertex))
    }
  }

  bare = Scene { ..scene, morphs: [], amounts: none }.deformed()
  for i, moved in scene.deformed() { expect listed.has(i) or bits(moved) == bits(bare[i]) }
}
