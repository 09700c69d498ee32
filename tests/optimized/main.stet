// Compares the package with the plain version on odd meshes and on very large ones. Tests run
// vector code a lane at a time and on one core, so test/odd_meshes.sh builds this as a program.

import parallel
import skinning { Bone, Morph, MorphEntry, Skeleton, Skin, Transform, Vertex, section_size }
import vectors { vec3 }
import ../checks { is_finite }
import ../scenes { Scene }

data WrongResults { title: Text }

WrongResults is Shown {
  fn text(self) -> Text { "the results are wrong for {@title}" }
}

fn main() {
  // These have every number of spare lanes, and from one block to ten.
  for seed in 0..6000 {
    compare("odd scene {seed}", Scene.odd(u64(seed), seed % 160))
    compare("odd morphs {seed}", Scene.odd(u64(seed), seed % 160).with_odd_morphs(u64(seed)))
  }

  for sections in [1, 2, 4, 5, 8, 9] {
    for extra in [-17, -16, -1, 0, 1, 16, 17] {
      size = sections * section_size + extra
      compare("{size} odd vertices", Scene.odd(u64(size), size))
      compare(
        "{size} oddly morphed vertices",
        Scene.odd(u64(size), size).with_odd_morphs(u64(size)),
      )
    }
  }

  for size in [65_535, 65_536, 65_537, 200_001, 262_145, 1_048_577, 2_500_000] {
    compare("{size} vertices", Scene.with_size(u64(size), size))
  }

  for size in [65_537, 1_048_577] {
    compare("{size} morphed vertices", Scene.with_size(u64(size), size).with_morphs(u64(size)))
  }

  for count in [17, 255, 256, 257, 4097] {
    compare("vertices with many of {count} bones", Scene.with_many_bones(1, count))
  }

  for seed in 0..2000 {
    compare("canceling scene {seed}", Scene.with_canceling_bones(u64(seed), 256 - seed % 4))
  }

  check_largest_numbers()
  check_largest_morph()
  check_poses_at_once()
  check_refusal()
  Console.print("results equal")
}

fn compare(title: Str, scene: Scene) {
  // A place that nothing wrote to would keep its NaNs, which equal nothing.
  var actual = List.filled(scene.vertices.size, Vertex { parts: [F32.nan(); 6] })
  skin = Skin(Skeleton(scene.bones), scene.vertices, scene.morphs)
  skin.deform_into(scene.pose, edit actual, scene.amounts)

  if not actual.all(is_finite) or actual != scene.deformed_plainly() { fail WrongResults { title } }
}

// This is beyond the scale that the proofs cover. A vertex's 255 bones nearly cancel, and half of
// them hang from a chain of a million, each of which moves as far as it may.
fn check_largest_numbers() {
  far = Transform { ..Transform.identity(), at: vec3(1e18, 1e18, 1e18) }
  for seed in 0..4 {
    var scene = Scene.with_canceling_bones(u64(seed), 255)
    (scene.vertices[0].position, scene.vertices[0].normal) = (far.at, -far.at)

    root = scene.bones.size
    for link in 0..1_000_000 {
      parent: Int? = if link > 0 { root + link - 1 } else { none }
      scene.bones.push(Bone { parent, rest: far.inverse() })
      scene.pose.push(far)
    }

    for bone in 0..root / 2 { scene.bones[bone].parent = scene.bones.size - 1 }
    if not is_finite(scene.deformed()[0]) { fail WrongResults { title: "the end of a long chain" } }
  }
}

// One vertex is listed a million times, with the largest offsets and amounts, and its bones nearly
// cancel. An F32 couldn't hold its normal's square, or add so many offsets accurately.
fn check_largest_morph() {
  far = vec3(F32(1e18), 1e18, 1e18)
  entries = List.filled(1_000_000, MorphEntry { vertex: 0, position: far, normal: -far })
  scene = Scene {
    ..Scene.with_canceling_bones(1, 256),
    morphs: [Morph { entries }],
    amounts: [1000.0],
  }

  compare("a vertex that's listed a million times", scene)
}

// One Skin takes many poses at the same time, each with its own amounts.
fn check_poses_at_once() {
  var scene = Scene.with_size(1, 20_000).with_morphs(1)
  skin = Skin(Skeleton(scene.bones), scene.vertices, scene.morphs)
  amounts = List.filled_by(32, i => List.filled_by(scene.morphs.size, m => F32((i + m) % 5)))
  results = parallel.map(amounts, given => skin.deform(scene.pose, given))
  for i, moved in results {
    scene.amounts = amounts[i]
    if moved != scene.deformed_plainly() or (i > 0 and moved == results[i - 1]) {
      fail WrongResults { title: "poses that are taken at once" }
    }
  }
}

// Of several bad vertices, the first is named, whichever core finds its own first.
fn check_refusal() {
  var scene = Scene.with_size(1, 50_000)
  for first in reverse 0..scene.vertices.size by 997 {
    scene.vertices[first].influences.clear()
    named: Int? = {
      _ = scene.deformed()
      none
    } catch :unweighted(vertex) {
      vertex
    }

    if named != first {
      fail WrongResults { title: "a mesh whose first bad vertex is {first}" }
    }
  }
}
