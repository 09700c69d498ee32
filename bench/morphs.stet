// Times poses of a generated figure that has morphs, against binding its bare mesh, and checks them
// against the plain version.

import random
import skinning { Bone, Morph, MorphEntry, Skeleton, Skin, Transform, Vertex, WeightedVertex }
import ../tests/scenes { Scene }
import ./figure { Figure }
import ./measure { Disagreement, median_ms }

const vertex_count = 100_000
const pose_count = 500
const morph_count = 300
const morph_size = 2000

fn main() {
  figure = Figure()
  poses = List.filled_by(pose_count, frame => figure.pose(frame))
  vertices = figure.vertices(vertex_count)
  Console.print("{vertex_count} vertices, {morph_count} morphs of {morph_size}, {pose_count} poses")

  var scene = Scene { bones: figure.bones(), vertices, pose: [], morphs: bulges(vertices) }
  report("limb by limb", edit scene, poses)
  shuffle(edit scene)
  report("shuffled", edit scene, poses)
}

// Each morph swells a run of neighbors, and tilts their normals. They're spread over the figure.
fn bulges(vertices: [WeightedVertex]) -> List<Morph> {
  List.filled_by(morph_count, number => {
    first = number * (vertices.size - morph_size) / (morph_count - 1)
    entries = List.filled_by(morph_size, i => {
      normal = vertices[first + i].normal
      MorphEntry {
        vertex: first + i,
        position: normal * 0.01,
        normal: normal.cross(vertices[first].normal) * 0.2,
      }
    })

    Morph { entries }
  })
}

// Numbers the vertices at random, so that each morph has entries in every section.
fn shuffle(edit scene: Scene) {
  var rng = random.new(1), places = List.filled_by(scene.vertices.size, i => i)
  rng.shuffle(edit places)
  for i, vertex in copy scene.vertices { scene.vertices[places[i]] = vertex }
  for edit morph in scene.morphs {
    for edit entry in morph.entries { entry.vertex = places[entry.vertex] }
  }
}

// Every tenth morph is in use. Which tenth changes in every pose, and so do their amounts.
fn amounts_in(frame: Int) -> List<F32> {
  List.filled_by(morph_count, number => {
    if (number + frame) % 10 == 0 { F32(1.0 + 0.5 * F64(number + 7 * frame).sin()) } else { 0.0 }
  })
}

fn report(title: Str, edit scene: Scene, poses: [List<Transform>]) {
  skeleton = Skeleton(scene.bones)
  skin = Skin(skeleton, scene.vertices, scene.morphs)
  amounts = List.filled_by(poses.size, amounts_in)

  var out = List<Vertex>()
  for frame in 0..poses.size by 49 {
    (scene.pose, scene.amounts) = (poses[frame], amounts[frame])
    skin.deform_into(scene.pose, edit out, scene.amounts)
    if out != scene.deformed_plainly() { fail Disagreement { pose: frame } }
  }

  bare_ms = median_ms(21, _ => { _ = Skin(skeleton, scene.vertices) })
  bind_ms = median_ms(21, _ => { _ = Skin(skeleton, scene.vertices, scene.morphs) })
  idle_ms = median_ms(poses.size, frame => skin.deform_into(poses[frame], edit out))
  pose_ms = median_ms(poses.size, frame => skin.deform_into(poses[frame], edit out, amounts[frame]))
  Console.print(
    "{title}: {pose_ms.to_fixed(3)} ms a pose, {idle_ms.to_fixed(3)} ms with no morph in use, "
      + "{bind_ms.to_fixed(1)} ms to bind, {bare_ms.to_fixed(1)} ms to bind the bare mesh, "
      + "which is {(bare_ms / pose_ms).to_fixed(1)} poses, results equal"
  )
}
