// The path that a bone takes from one pose to another, on drawn and odd input.

import math { pi }
import random { Rng }
import skinning { Bone, Problem, Skeleton, Skin, Transform }
import vectors { Vec3, vec3 }
import extra/space { Quat }
import ./arm { arm, bent, turn_at }
import ./checks { bits, is_finite, radians_between }
import ./scenes { Scene }
import ./turns { about, random_quaternion, scaled, unit }

// This is a few of an F32's rounding errors, in radians.
const tolerance = 1e-6

const fractions: [F32; 7] = [1e-45, 1e-7, 0.1, 0.4, 0.5, 0.75, 0.99999994]

// This builds the poses from their answer, so it shares no formula with the package.
test "a bone turns steadily about one axis, whatever its quaternions' lengths and signs" (
  seed: u64,
) {
  var rng = random.new(seed)
  (first, [x, y, z, _]) = (random_quaternion(edit rng), unit(random_quaternion(edit rng)).parts)
  degrees = each(rng.float() * 3.14, 1e-5, pi - 1e-5).to_degrees()
  second = unit(first).times(about(vec3(x, y, z), degrees)).to_f32()
  (a, b) = each((F32(1), F32(1)), (F32(-0.3), F32(7)), (F32(1e-30), F32(-3e38)))
  for fraction in fractions {
    expected = unit(first).times(about(vec3(x, y, z), degrees * F64(fraction)))
    actual = turn_at(scaled(first, a), scaled(second, b), fraction)
    expect radians_between(actual, expected) <= tolerance
  }
}

test "a bone takes the short way around" {
  // An F32's 180 degrees is half a turn, where this bone goes forward.
  cases = [(0.0, 270.0, -45.0), (170.0, -170.0, 180.0), (0.0, 180.0, 90.0), (0.0, 180.5, -89.75)]
  for (from, to, middle) in cases {
    pose = arm().pose_between(bent(F32(from)), bent(F32(to)), 0.5)
    expect radians_between(pose[1].turn, about(vec3(0.0, 0.0, 1.0), middle)) <= tolerance
  }
}

test "a bone that doesn't turn keeps its very quaternion, so its morphs stay exactly off" (
  seed: u64,
) {
  var rng = random.new(seed)
  first = random_quaternion(edit rng)
  for fraction in fractions {
    for factor in [F32(1), -1.0, 0.25] {
      expect turn_at(first, scaled(first, factor), fraction) == first
    }
  }

  whole = Quat { parts: [F32(1), 2.0, 3.0, 5.0] }
  expect turn_at(whole, scaled(whole, -7.0), 0.4) == whole
}

// An odd scene's rest and its pose have the largest and the smallest numbers that are allowed.
fn odd_scene(seed: u64) -> (Skeleton, Scene) {
  scene = Scene.odd(seed, 5).with_odd_morphs(seed)
  (Skeleton(scene.bones), scene)
}

test "a translation is the fraction of the way along its line, and never beyond either end" (
  seed: u64,
) {
  (skeleton, scene) = odd_scene(seed)
  first = skeleton.rest_pose()
  for fraction in fractions {
    for bone, transform in skeleton.pose_between(first, scene.pose, fraction) {
      (from, to, at) =
        (first[bone].at.to_f64(), scene.pose[bone].at.to_f64(), transform.at.to_f64())
      expected = from * (1.0 - F64(fraction)) + to * F64(fraction)
      expect (at - expected).length() <= 1e-7 * (expected.length() + 1e-8 * from.length()) + 2e-45
      expect at.max(from.min(to)).min(from.max(to)) == at
    }
  }
}

test "a pose between odd poses is accepted and finite, and the ends have their very bits" (
  seed: u64,
) {
  (skeleton, scene) = odd_scene(seed)
  (skin, first) = (Skin(skeleton, scene.vertices, scene.morphs), skeleton.rest_pose())
  for fraction in fractions {
    moved = skin.deform(skeleton.pose_between(first, scene.pose, fraction))
    expect moved.all(is_finite)
  }

  for (fraction, end) in [(F32(0), first), (F32(1), scene.pose)] {
    pose = skeleton.pose_between(first, scene.pose, fraction)
    expect skin.deform(pose).map(bits) == skin.deform(end).map(bits)
  }
}

test "negating quaternions in either pose changes nothing in the mesh" (seed: u64) {
  var scene = Scene.with_round_turns(seed), rng = random.new(seed)
  skeleton = Skeleton(scene.bones)
  skin = Skin(skeleton, scene.vertices)
  var first = skeleton.rest_pose()
  before = skin.deform(skeleton.pose_between(first, scene.pose, 0.4))
  for bone in 0..first.size {
    if rng.chance(0.5) { first[bone].turn = scaled(first[bone].turn, -1.0) }
    if rng.chance(0.5) { scene.pose[bone].turn = scaled(scene.pose[bone].turn, -1.0) }
  }

  expect skin.deform(skeleton.pose_between(first, scene.pose, 0.4)) == before
}

fn damaged(take pose: List<Transform>, edit rng: Rng) -> List<Transform> {
  for _ in 0..rng.below(4) {
    edit transform = pose[rng.below(pose.size)]
    bad = [F32(0), 2e18, F32.nan(), -F32.infinity()][rng.below(4)]
    if rng.chance(0.5) { transform.turn.parts = [bad; 4] } else { transform.at.y = bad }
  }

  if rng.chance(0.1) { pose.push(pose[0]) } else if rng.chance(0.1) { _ = pose.pop() }
  pose
}

test "pose_between refuses a pose with the problem that posing a mesh gives" (seed: u64) {
  var rng = random.new(seed)
  scene = Scene.with_size(seed, 0)
  skeleton = Skeleton(scene.bones)
  (first, second) = (damaged(skeleton.rest_pose(), edit rng), damaged(scene.pose, edit rng))
  skin = Skin(skeleton, [])
  expected: Problem? = {
    _ = skin.deform(first)
    _ = skin.deform(second)
    none
  } catch problem {
    problem
  }

  actual: Problem? = {
    _ = skeleton.pose_between(first, second, each(0.0, 0.5, 1.0))
    none
  } catch problem {
    problem
  }

  expect actual == expected
}

test "a skeleton with no bones has empty poses between its poses" {
  expect Skeleton([]).pose_between([], [], each(0.0, 0.5, 1.0)).is_empty()
  expect Skeleton([]).pose_between([], [], 2.0) fails :bad_fraction
}
