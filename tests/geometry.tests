// What skinning should do to a shape. The plain version shares the package's formulas, so these
// tests work their answers out in other ways.

import skinning { Bone, Influence, Transform, Vertex, WeightedVertex }
import vectors { Vec3, vec3 }
import extra/space { Pose, Quat }
import ./checks { is_near }
import ./plain
import ./scenes { Scene, blended }
import ./turns { rotation, scaled, x_axis, y_axis, z_axis }

// The scenes reach some 10 units from the origin, where F32s are 1e-6 apart.
const tolerance = 1e-5

fn follows(moved: Vertex, vertex: WeightedVertex, motion: Pose<F64>) -> Bool {
  is_near(moved.position(), motion.transform_point(vertex.position.to_f64()), tolerance)
    and is_near(moved.normal(), motion.turn.rotate(vertex.normal.to_f64()), tolerance)
}

test "a vertex that's tied to one bone follows it rigidly" (seed: u64) {
  var scene = Scene.random(seed)
  for i in 0..scene.vertices.size by 2 { scene.vertices[i].influences.truncate(1) }

  moved = scene.deformed()
  for i in 0..moved.size by 2 {
    motion = plain.moved_by(scene.bones, scene.pose, scene.vertices[i].influences[0].bone)
    expect follows(moved[i], scene.vertices[i], motion)
  }
}

test "the rest pose leaves the mesh as it was" (seed: u64) {
  var scene = Scene.random(seed)
  scene.pose = scene.bones.map(bone => bone.rest)
  for i, moved in scene.deformed() { expect follows(moved, scene.vertices[i], Pose.identity()) }
}

// Averaging matrices would collapse this point onto the axis at 180 degrees.
test "a joint keeps its full radius, however far it's bent or twisted" {
  axis = each(x_axis, z_axis)
  for degrees in -360..=360 by 15 {
    for tenths in 0..=10 {
      weight = F32(tenths) / 10.0
      moved =
        blended(y_axis, [1.0 - weight, weight], [Pose.identity(), rotation(axis, F32(degrees))])
      expect moved.position().length().is_near(1.0, 1e-6)
      expect moved.position().dot(axis).abs() < 1e-6
      expect is_near(moved.normal(), moved.position().to_f64(), tolerance)
    }
  }
}

test "an even blend goes halfway along a screw motion" {
  screw = Pose { ..rotation(z_axis, 120.0), at: z_axis * 4.0 }
  moved = blended(x_axis, [1.0, 1.0], [Pose.identity(), screw])
  expect is_near(moved.position(), vec3(0.5, 0.75.sqrt(), 2.0), tolerance)
  expect is_near(moved.normal(), vec3(0.5, 0.75.sqrt(), 0.0), tolerance)
}

test "a blend takes the short way around, even past a far bone with hardly any weight" {
  pose: List<Transform> = [Pose.identity(), rotation(z_axis, 170.0), rotation(z_axis, -170.0)]
  moved = blended(x_axis, [each(0.0, 1e-6), 1.0, 1.0], pose)
  expect is_near(moved.position(), vec3(-1.0, 0.0, 0.0), tolerance)
}

// The bones are a third of a turn apart, so the blend lands where the one that decides would put
// it.
fn among_thirds(weights: [(Int, F32)]) -> Vec3<F32> {
  influences = weights.map(((bone, weight)) => Influence { bone, weight })
  bones = List.filled(3, Bone { parent: none, rest: Pose.identity() })
  pose = List.filled_by(3, bone => rotation(x_axis, F32(120 * bone)))
  vertex = WeightedVertex { position: y_axis, normal: y_axis, influences }
  Scene { bones, vertices: [vertex], pose }.deformed()[0].position()
}

test "the heaviest bone decides between a quaternion and its negative" {
  moved = among_thirds([(0, 1.0), (1, 2.0), (2, 1.0)])
  expect is_near(moved, vec3(0.0, -0.5, 0.75.sqrt()), tolerance)
}

test "the heaviest bone decides the signs, however slightly it's the heaviest" {
  // With the second ending, the vertex isn't handled in a batch.
  ending: List<(Int, F32)> = each([(2, 0.3)], [(2, 0.15), (2, 0.15)])
  slightly = among_thirds([(0, 0.42), (1, 0.42000002)] + ending)
  expect (slightly - vec3(F32(0), -0.256, 0.967)).length() < 0.001
}

test "of bones that tie, the one with the lowest index decides the signs, wherever it's listed" {
  expect is_near(among_thirds([(2, 1.0), (1, 1.0), (0, 1.0)]), vec3(0.0, 1.0, 0.0), tolerance)

  // A vertex that lists a bone twice isn't handled in a batch.
  moved = among_thirds([(2, 1.0), (1, 0.5), (1, 0.5), (0, 1.0)])
  expect is_near(moved, vec3(0.0, 1.0, 0.0), tolerance)
}

test "each of a vertex's bones pulls on it, however large the skeleton is" {
  set_time_limit(120s)
  count = each(17, 300, 70_000)
  used = min(count, 256)
  var weights = List.filled(count, F32(0)), pose = List.filled(count, Transform.identity())
  for i in 0..used { weights[i * (count - 1) / (used - 1)] = 1.0 }
  pose[each(0, count - 1)].at = z_axis * F32(used)
  moved = blended(x_axis, weights, pose)
  expect (moved.position() - (x_axis + z_axis)).length() < 0.01
}

test "negating any of the quaternions changes nothing" (seed: u64, at_rest: u16, posed: u16) {
  scene = Scene.random(seed)
  var negated = copy scene
  for bone in 0..scene.bones.size {
    edit rest = negated.bones[bone].rest.turn
    if ((at_rest >> bone) & 1) == 1 { rest = scaled(rest, -1.0) }
    edit turn = negated.pose[bone].turn
    if ((posed >> bone) & 1) == 1 { turn = scaled(turn, -1.0) }
  }

  expect negated.deformed() == scene.deformed()
}

test "moving the whole figure changes no joint's shape" (seed: u64) {
  var scene = Scene.with_round_turns(seed)
  root = scene.bones.size
  for edit bone in scene.bones { bone.parent = bone.parent else root }
  scene.bones.push(Bone { parent: none, rest: Pose.identity() })
  scene.pose.push(Pose.identity())
  before = scene.deformed()

  scene.pose[root] = Scene.random(seed +% 1).pose[0]
  motion = plain.moved_by(scene.bones, scene.pose, root)
  for i, moved in scene.deformed() {
    still = WeightedVertex {
      position: before[i].position(),
      normal: before[i].normal(),
      influences: [],
    }

    expect follows(moved, still, motion)
  }
}

// The textbook has no rule for half a turn, so there this follows README.md's.
fn is_far(motions: [Pose<F64>], bone: Int, heaviest: Int) -> Bool {
  w = motions[bone].turn.times(motions[heaviest].turn.inverse()).parts[3]
  if w.abs() > 1e-6 { return w < 0.0 }

  turn = motions[heaviest].turn.inverse().times(motions[bone].turn)
  leading = turn.parts.first_where(part => part.abs() > 1e-6) else panic("no axis")
  (leading < 0.0) == (heaviest < bone)
}

// Kavan et al.'s algorithm in F64: sum, normalize, and turn back into a rotation and a translation.
fn textbook_blend(weights: [F64], motions: [Pose<F64>]) -> Pose<F64> {
  heaviest = weights.find_max_by(weight => weight) else panic("no bones")
  var real = Quat { parts: [0.0; 4] }, dual = Quat { parts: [0.0; 4] }
  for bone, motion in motions {
    weight = if is_far(motions, bone, heaviest) { -weights[bone] } else { weights[bone] }
    product = Quat { parts: [motion.at.x, motion.at.y, motion.at.z, 0.0] }.times(motion.turn)
    for part in 0..4 {
      real.parts[part] += weight * motion.turn.parts[part]
      dual.parts[part] += weight * product.parts[part] / 2.0
    }
  }

  length = real.parts[0].hypot(real.parts[1]).hypot(real.parts[2].hypot(real.parts[3]))
  turn = real.normalize() else panic("the blend is zero")
  [x, y, z, _] = dual.times(turn.inverse()).parts
  Pose { turn, at: vec3(x, y, z) * (2.0 / length) }
}

test "every vertex is near the textbook's answer" (seed: u64) {
  scene = each(Scene.random(seed), Scene.with_close_weights(seed))
  motions = List.filled_by(scene.bones.size, bone => plain.moved_by(scene.bones, scene.pose, bone))
  for i, moved in scene.deformed() {
    var weights = List.filled(motions.size, 0.0)
    for influence in scene.vertices[i].influences { weights[influence.bone] += influence.weight }
    expect follows(moved, scene.vertices[i], textbook_blend(weights, motions))
  }
}

test "an accepted vertex is near the textbook's answer, however many of its bones cancel" (
  seed: u64,
) {
  set_time_limit(120s)
  count = each(3, 255, 256, 1 + Int(seed % 256), 257 + Int(seed % 8192))
  scene = Scene.with_canceling_bones(seed, count, each(2e-6, 1e-6, -1e-6))
  moved = scene.deformed() catch :too_many_bones(0) {
    expect count > 256
    return
  }

  vertex = scene.vertices[0]
  motions = scene.pose.map(transform => plain.moved_by(scene.bones[..1], [transform], 0))
  motion = textbook_blend(vertex.influences.map(influence => F64(influence.weight)), motions)

  // Each of 256 sums can be off by 3e-8, and what's left of them may be only 1/256 long.
  (position, normal) = (vertex.position.to_f64(), vertex.normal.to_f64())
  expect (moved[0].position().to_f64() - motion.transform_point(position)).length() < 0.01
  expect (moved[0].normal().to_f64() - motion.turn.rotate(normal)).length() < 0.01
}
