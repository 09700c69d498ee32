// The path that a bone takes from one pose to another, on drawn and odd input.

import math { pi }
import random { Rng }
import skinning { Bone, Problem, Skeleton, Skin, Transform }
import vectors { Vec3, vec3 }
import extra/space { Quat }
import ./arm { arm, bent, turned }
import ./scenes { Scene }

fn turn_at(first: Quat<F32>, second: Quat<F32>, fraction: F32) -> Quat<F32> {
  arm().pose_between(turned(first.parts), turned(second.parts), fraction)[1].turn
}

fn unit(turn: Quat<F32>) -> Quat<F64> {
  [x, y, z, w] = turn.parts
  Quat { parts: [F64(x), F64(y), F64(z), F64(w)] }.normalize() else panic("no rotation")
}

fn scaled(turn: Quat<F32>, factor: F32) -> Quat<F32> {
  [x, y, z, w] = turn.parts
  Quat { parts: [x * factor, y * factor, z * factor, w * factor] }
}

fn about(axis: Vec3<F64>, angle: F64) -> Quat<F64> {
  Quat.from_axis_angle(axis, angle) else panic("no axis")
}

// To within a few of an F32's rounding errors, in radians.
fn is_same_turn(actual: Quat<F32>, expected: Quat<F64>) -> Bool {
  unit(actual).inverse().times(expected).to_rotation_vector().length() <= 1e-6
}

fn random_turn(edit rng: Rng) -> Quat<F32> {
  ((x, y), (z, w)) = (rng.normal32_pair(), rng.normal32_pair())
  Quat { parts: [x, y, z, w] }
}

const fractions: [F32; 7] = [1e-45, 1e-7, 0.1, 0.4, 0.5, 0.75, 0.99999994]

// This builds the poses from their answer, so it shares no formula with the package.
test "a bone turns steadily about one axis, whatever its quaternions' lengths and signs" (
  seed: u64,
) {
  var rng = random.new(seed)
  (first, [x, y, z, _]) = (random_turn(edit rng), unit(random_turn(edit rng)).parts)
  angle = each(rng.float() * 3.14, 1e-5, pi - 1e-5)
  second = unit(first).times(about(vec3(x, y, z), angle)).to_f32()
  (a, b) = each((F32(1), F32(1)), (F32(-0.3), F32(7)), (F32(1e-30), F32(-3e38)))
  for fraction in fractions {
    expected = unit(first).times(about(vec3(x, y, z), angle * F64(fraction)))
    expect is_same_turn(turn_at(scaled(first, a), scaled(second, b), fraction), expected)
  }
}

test "a bone takes the short way around" {
  // An F32's 180 degrees is half a turn, where this bone goes forward.
  cases = [(0.0, 270.0, -45.0), (170.0, -170.0, 180.0), (0.0, 180.0, 90.0), (0.0, 180.5, -89.75)]
  for (from, to, middle) in cases {
    pose = arm().pose_between(bent(F32(from)), bent(F32(to)), 0.5)
    expect is_same_turn(pose[1].turn, about(vec3(0.0, 0.0, 1.0), middle.to_radians()))
  }
}

test "at exactly half a turn from unturned, a bone goes forward about the axis" {
  axis: Vec3<F32> = each(vec3(1.0, -2.0, -3.0), vec3(0.0, 1.0, -1.0), vec3(0.0, 0.0, 1.0))
  half_turn = scaled(Quat { parts: [axis.x, axis.y, axis.z, 0.0] }, each(1.0, -1.0))
  first = scaled(Quat.identity(), each(1.0, -1.0))
  expect is_same_turn(turn_at(first, half_turn, 0.25), about(axis.to_f64(), pi / 4.0))
}

test "at half a turn, a bone only keeps a key's own rotation within 2e-6 of that key" {
  (first, second) = (Quat<F32>.identity(), Quat { parts: [F32(0), 0.0, 1.0, 0.0] })
  expect turn_at(first, second, 1.9e-6) == first
  expect turn_at(first, second, 0.9999981) == second
  for fraction in [F32(2.1e-6), 0.1, 0.9999979] {
    expected = about(vec3(0.0, 0.0, 1.0), pi * F64(fraction))
    expect is_same_turn(turn_at(first, second, fraction), expected)
  }
}

// Small whole numbers scale exactly, so these stay exactly half a turn apart.
test "at exactly half a turn, no length, sign or swap of the poses changes the path" (seed: u64) {
  var rng = random.new(seed)
  whole = List.filled_by(7, _ => F32(rng.below(9) - 4))
  first = Quat { parts: [whole[0], whole[1], whole[2], whole[3]] }
  second = first.times(Quat { parts: [whole[4], whole[5], whole[6], 0.0] })
  if second.parts == [0.0; 4] { return }

  expected = unit(turn_at(first, second, 0.25))
  expect (unit(first).inverse().times(expected).to_rotation_vector().length() - pi / 4.0).abs()
    < 1e-6
  for (a, b) in [(F32(-1), F32(1)), (F32(3), F32(-7)), (F32(-1e-45), F32(-300))] {
    expect is_same_turn(turn_at(scaled(first, a), scaled(second, b), 0.25), expected)
    expect is_same_turn(turn_at(scaled(second, b), scaled(first, a), 0.75), expected)
  }
}

test "a bone that doesn't turn keeps its very quaternion, so its morphs stay exactly off" (
  seed: u64,
) {
  var rng = random.new(seed)
  first = random_turn(edit rng)
  for fraction in fractions {
    for factor in [F32(1), -1.0, 0.25] {
      expect turn_at(first, scaled(first, factor), fraction) == first
    }
  }

  whole = Quat { parts: [F32(1), 2.0, 3.0, 5.0] }
  expect turn_at(whole, scaled(whole, -7.0), 0.4) == whole
}

// An odd scene's rest and its pose have the largest and the smallest numbers that are allowed.
fn odd_scene(seed: u64) -> (Skeleton, Scene) {
  scene = Scene.odd(seed, 5).with_odd_morphs(seed)
  (Skeleton(scene.bones), scene)
}

test "a translation is that far along the line, and never beyond either end" (seed: u64) {
  (skeleton, scene) = odd_scene(seed)
  first = skeleton.rest_pose()
  for fraction in fractions {
    for bone, transform in skeleton.pose_between(first, scene.pose, fraction) {
      (from, to, at) =
        (first[bone].at.to_f64(), scene.pose[bone].at.to_f64(), transform.at.to_f64())
      expected = from * (1.0 - F64(fraction)) + to * F64(fraction)
      expect (at - expected).length() <= 1e-7 * (expected.length() + 1e-8 * from.length()) + 2e-45
      expect at.max(from.min(to)).min(from.max(to)) == at
    }
  }
}

test "a pose between odd poses is accepted and finite, and the ends have their very bits" (
  seed: u64,
) {
  (skeleton, scene) = odd_scene(seed)
  (skin, first) = (Skin(skeleton, scene.vertices, scene.morphs), skeleton.rest_pose())
  for fraction in fractions {
    moved = skin.deform(skeleton.pose_between(first, scene.pose, fraction))
    expect moved.all(vertex => vertex.parts.all(part => part.is_finite()))
  }

  for (fraction, end) in [(F32(0), first), (F32(1), scene.pose)] {
    expect bits(skin, skeleton.pose_between(first, scene.pose, fraction)) == bits(skin, end)
  }
}

fn bits(skin: Skin, pose: [Transform]) -> List<u32> {
  skin.deform(pose).flat_map(vertex => vertex.parts.map(part => part.bits()))
}

test "negating quaternions in either pose changes nothing in the mesh" (seed: u64) {
  var scene = Scene.with_round_turns(seed), rng = random.new(seed)
  skeleton = Skeleton(scene.bones)
  skin = Skin(skeleton, scene.vertices)
  var first = skeleton.rest_pose()
  before = skin.deform(skeleton.pose_between(first, scene.pose, 0.4))
  for bone in 0..first.size {
    if rng.chance(0.5) { first[bone].turn = scaled(first[bone].turn, -1.0) }
    if rng.chance(0.5) { scene.pose[bone].turn = scaled(scene.pose[bone].turn, -1.0) }
  }

  expect skin.deform(skeleton.pose_between(first, scene.pose, 0.4)) == before
}

fn damaged(take pose: List<Transform>, edit rng: Rng) -> List<Transform> {
  for _ in 0..rng.below(4) {
    edit transform = pose[rng.below(pose.size)]
    bad = [F32(0), 2e18, F32.nan(), -F32.infinity()][rng.below(4)]
    if rng.chance(0.5) { transform.turn.parts = [bad; 4] } else { transform.at.y = bad }
  }

  if rng.chance(0.1) { pose.push(pose[0]) } else if rng.chance(0.1) { _ = pose.pop() }
  pose
}

test "a pose is refused with the problem that posing a mesh gives" (seed: u64) {
  var rng = random.new(seed)
  scene = Scene.with_size(seed, 0)
  skeleton = Skeleton(scene.bones)
  (first, second) = (damaged(skeleton.rest_pose(), edit rng), damaged(scene.pose, edit rng))
  skin = Skin(skeleton, [])
  expected: Problem? = {
    _ = skin.deform(first)
    _ = skin.deform(second)
    none
  } catch problem {
    problem
  }

  actual: Problem? = {
    _ = skeleton.pose_between(first, second, each(0.0, 0.5, 1.0))
    none
  } catch problem {
    problem
  }

  expect actual == expected
}

test "a skeleton may have no bones" {
  expect Skeleton([]).pose_between([], [], each(0.0, 0.5, 1.0)).is_empty()
  expect Skeleton([]).pose_between([], [], 2.0) fails :bad_fraction
}
