// A pose part of the way between two others, and what's refused.

import skinning {
  Driver, Influence, Morph, MorphEntry, Problem, Skin, Transform, Vertex, WeightedVertex,
}
import vectors { vec3 }
import ./arm { arm, bent, elbow, turned }
import ./checks { is_roughly }

fn hand_in(pose: [Transform]) -> Vertex {
  hand = WeightedVertex {
    position: vec3(2.0, 0.0, 0.0),
    normal: vec3(0.0, 1.0, 0.0),
    influences: [Influence { bone: 1, weight: 1.0 }],
  }

  Skin(arm(), [hand]).deform(pose)[0]
}

test "half of the way to a right angle is 45 degrees" {
  pose = arm().pose_between(arm().rest_pose(), bent(90.0), 0.5)
  expect is_roughly(hand_in(pose).position(), 1.707, 0.707, 0.0)
}

test "a quarter of the fraction gives a quarter of the angle, from either end" {
  (rest, raised) = (arm().rest_pose(), bent(160.0))
  pose = each(arm().pose_between(rest, raised, 0.25), arm().pose_between(raised, rest, 0.75))
  expect is_roughly(hand_in(pose).position(), 1.766, 0.643, 0.0)
}

test "between two poses, each bone is worked out relative to its parent" {
  var second = bent(90.0)
  second[0] = Transform { turn: second[1].turn, at: vec3(4.0, 0.0, 2.0) }
  pose = arm().pose_between(arm().rest_pose(), second, 0.5)
  expect pose[0].at == vec3(2.0, 0.0, 1.0)
  expect pose[1].at == vec3(1.0, 0.0, 0.0)
  expect is_roughly(hand_in(pose).position(), 2.707, 1.707, 1.0)
}

test "two keys' quaternions may be of any length, and the fractions 0 and 1 are exact" {
  (first, second) = (turned([1.0, 0.0, 0.0, 1.0]), turned([0.0, 0.0, 300.0, 300.0]))
  expect is_roughly(hand_in(arm().pose_between(first, second, 0.5)).position(), 1.667, 0.667, 0.333)
  expect hand_in(arm().pose_between(first, second, each(0.0, -0.0))) == hand_in(first)
  expect hand_in(arm().pose_between(first, second, 1.0)) == hand_in(second)
}

test "a driven morph follows a pose that's between two others" {
  vertex = WeightedVertex {
    position: vec3(0.0, 0.0, 0.0),
    normal: vec3(0.0, 1.0, 0.0),
    influences: [Influence { bone: 0, weight: 1.0 }],
  }

  (start, full) = (F32(30).to_radians(), F32(90).to_radians())
  morph = Morph {
    entries: [MorphEntry { vertex: 0, position: vec3(0.0, 0.0, 1.0) }],
    driver: Driver { bone: 1, axis: vec3(0.0, 0.0, 1.0), start, full },
  }

  (fraction, z) = each((F32(0.25), 0.0), (F32(0.5), 0.5), (F32(0.75), 1.0))
  pose = arm().pose_between(arm().rest_pose(), bent(120.0), fraction)
  expect is_roughly(Skin(arm(), [vertex], [morph]).deform(pose)[0].position(), 0.0, 0.0, z)
}

test "a fraction that isn't from 0 to 1 is refused" {
  fraction: F32 = each(-0.001, 1.001, F32.infinity(), F32.nan(), -1e-45, 1.0000001)
  expect arm().pose_between(arm().rest_pose(), bent(90.0), fraction) fails :bad_fraction
  expect "{Problem.bad_fraction}" == "the fraction isn't a number from 0 to 1"
}

test "both poses are checked whatever the fraction is" {
  (rest, fraction) = (arm().rest_pose(), each(F32(0), 0.5, 1.0, 2.0))
  expect arm().pose_between(rest, rest[..1], fraction) fails :wrong_pose_size
  expect arm().pose_between(rest[..1], rest, fraction) fails :wrong_pose_size
}

test "a fault in the first pose is named first, then one in the second, and then the fraction" {
  var first = turned([0.0; 4]), second = arm().rest_pose()
  second[0].at = vec3(2e18, 0.0, 0.0)
  expect arm().pose_between(first, second, 2.0) fails :bad_rotation(1)
  expect arm().pose_between(first, second[..1], 2.0) fails :bad_rotation(1)

  first = arm().rest_pose()
  expect arm().pose_between(first, second, 2.0) fails :bad_translation(0)
}

// Returns what's wrong with the pose, as a mesh's pose and as each of two keys.
fn refusals_of(pose: [Transform]) -> List<Problem> {
  rest = arm().rest_pose()
  var problems = List<Problem>()
  _ = Skin(arm(), [elbow()]).deform(pose) catch problem { problems.push(problem) }
  _ = arm().pose_between(pose, rest, 0.5) catch problem { problems.push(problem) }
  _ = arm().pose_between(rest, pose, 0.5) catch problem { problems.push(problem) }
  problems
}

test "a pose is refused for its size first, and then bone by bone, rotation before translation" {
  var pose = turned([0.0; 4])
  pose[0].at = vec3(2e18, 0.0, 0.0)
  expect refusals_of(pose) == List.filled(3, Problem.bad_translation(0))

  (pose[0].turn, pose[1].turn) = (pose[1].turn, pose[0].turn)
  expect refusals_of(pose) == List.filled(3, Problem.bad_rotation(0))

  pose.push(Transform.identity())
  expect refusals_of(pose) == List.filled(3, Problem.wrong_pose_size)
}
