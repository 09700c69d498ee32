// The results are in the caller's order, and are exactly those of the plain version.

import skinning { Skeleton, Skin, Vertex }
import ./scenes { Scene }

test "every vertex equals the plain version's" (seed: u64) {
  scene = Scene.random(seed)
  expect scene.deformed() == scene.deformed_plainly()
}

test "a reused list ends up with just the results, whatever it held" (seed: u64, size: u8) {
  scene = Scene.random(seed)
  var out = List.filled(size, Vertex { parts: [F32.nan(); 6] })
  Skin(Skeleton(scene.bones), scene.vertices).deform_into(scene.pose, edit out)
  expect out == scene.deformed_plainly()
}

test "an empty mesh needs no bones" {
  expect Scene { bones: [], vertices: [], pose: [] }.deformed() == []
}
