// What blends and poses between poses do at half a turn, where both ways around are as short.
// What a driver does there is tested with the other drivers, in driven_morphs.tests.

import math { pi }
import random { Rng }
import skinning { Bone, Influence, Skeleton, Skin, Transform, WeightedVertex }
import vectors { Vec3, vec3 }
import extra/space { Quat }
import ./arm { arm, elbow, turn_at, turned }
import ./checks { is_near, is_roughly, radians_between }
import ./joints { Joint }
import ./scenes { Scene, blended }
import ./turns { about, random_axis, random_turn, rotation, scaled, unit, x_axis, y_axis, z_axis }

fn arm_with_rest(bone: Int, parts: [F32; 4]) -> Skeleton {
  var bones = arm().bones
  bones[bone].rest.turn.parts = parts
  Skeleton(bones)
}

fn twist(degrees: F32) -> [F32; 4] {
  Quat.from_rotation_vector(vec3(degrees.to_radians(), 0.0, 0.0)).parts
}

fn elbow_in(
  skeleton: Skeleton,
  pose: [Transform],
  position: Vec3<F32> = elbow().position,
) -> Vec3<F32> {
  Skin(skeleton, [WeightedVertex { ..elbow(), position }]).deform(pose)[0].position()
}

test "a twisted elbow glides as it bends, though the forearm rests at an angle" {
  skeleton = arm_with_rest(1, [0.0, 1.0, 0.0, 10.0])
  (first, second) = (turned([10.0, 0.0, -1.0, 0.0]), turned([10.0, 10.0, -1.0, -1.0]))
  path = List.filled_by(101, step => {
    elbow_in(skeleton, skeleton.pose_between(first, second, F32(step) / 100.0))
  })

  for step in 1..path.size { expect (path[step] - path[step - 1]).length() <= 0.02 }
  expect is_roughly(path[0], 1.099, 0.0, 0.490)
  expect is_roughly(path[2], 1.107, 0.0, 0.488)
  expect is_roughly(path[50], 1.265, 0.073, 0.418)
  expect is_roughly(path[100], 1.315, 0.250, 0.297)
}

test "an F32's 180 degrees is half a turn, and 180.001 is over" {
  for (degrees, z) in [(F32(179.999), 0.5), (180.0, 0.5), (-180.0, 0.5), (180.001, -0.5)] {
    expect is_roughly(elbow_in(arm(), turned(twist(degrees))), 1.0, 0.0, z)
  }
}

test "a part of the axis that's within 1e-6 of zero counts as zero" {
  position: Vec3<F32> = vec3(1.0, 0.0, 0.5)
  expect is_roughly(elbow_in(arm(), turned([0.0, 1.0, 0.0, 0.0]), position), 1.5, 0.0, 0.0)
  expect is_roughly(elbow_in(arm(), turned([-1e-7, 1.0, 0.0, -1e-7]), position), 1.5, 0.0, 0.0)
  expect is_roughly(elbow_in(arm(), turned([-1e-5, 1.0, 0.0, 0.0]), position), 0.5, 0.0, 0.0)
}

test "negating a quaternion of exactly half a turn changes nothing" {
  axis = each(x_axis, y_axis, z_axis)
  var half_turn = Transform { turn: Quat { parts: [axis.x, axis.y, axis.z, 0.0] }, at: x_axis }
  point: Vec3<F32> = vec3(1.0, 2.0, 3.0)
  before = blended(point, [1.0, 1.0], [Transform.identity(), half_turn])
  half_turn.turn = scaled(half_turn.turn, -1.0)
  expect blended(point, [1.0, 1.0], [Transform.identity(), half_turn]) == before
}

test "at exactly half a turn, both sides of a joint go forward about the axis" {
  (axis, across) = each((x_axis, y_axis), (y_axis, z_axis), (z_axis, x_axis))
  half_turn = Quat { parts: [axis.x, axis.y, axis.z, 0.0] }
  pose: List<Transform> = [
    Transform.identity(),
    Transform { ..Transform.identity(), turn: half_turn },
  ]

  // The heavier bone differs, and the blends are 74 and 106 degrees around.
  (weights, along) = each(([F32(4), 3.0], 0.28), ([F32(3), 4.0], -0.28))
  expected = across.to_f64() * along + axis.cross(across).to_f64() * 0.96
  expect is_near(blended(across, weights, pose).position(), expected, 1e-5)
}

test "an elbow that's twisted half a turn keeps to one side of the arm as the shoulder turns" {
  half_turn = each(Quat { parts: [F32(1), 0.0, 0.0, 0.0] }, rotation(x_axis, 180.0).turn)
  shoulder = each(Transform.identity(), rotation(vec3(3.0, 2.0, -7.0), 45.0))
  influences = List.filled_by(2, bone => Influence { bone, weight: 0.5 })
  position = shoulder.transform_point(x_axis + y_axis)
  var scene = Scene {
    bones: [
      Bone { parent: none, rest: shoulder },
      Bone { parent: 0, rest: Transform { turn: Quat.identity(), at: x_axis } },
    ],
    vertices: [WeightedVertex { position, normal: y_axis, influences }],
    pose: [shoulder, Transform { turn: half_turn, at: x_axis }],
  }

  for degrees in -180..=180 {
    scene.pose[0] = rotation(vec3(1.0, 2.0, 3.0), F32(degrees)).times(shoulder)
    on_arm = scene.pose[0].inverse().transform_point(scene.deformed()[0].position())
    expect is_near(on_arm, vec3(1.0, 0.0, 1.0), 1e-5)
  }
}

test "at exactly half a turn from unturned, a bone goes forward about the axis" {
  axis: Vec3<F32> = each(vec3(1.0, -2.0, -3.0), vec3(0.0, 1.0, -1.0), vec3(0.0, 0.0, 1.0))
  half_turn = scaled(Quat { parts: [axis.x, axis.y, axis.z, 0.0] }, each(1.0, -1.0))
  first = scaled(Quat.identity(), each(1.0, -1.0))
  expect radians_between(turn_at(first, half_turn, 0.25), about(axis.to_f64(), 45.0)) <= 1e-6
}

test "at half a turn, a bone only keeps a key's own rotation within 2e-6 of that key" {
  (first, second) = (Quat<F32>.identity(), Quat { parts: [F32(0), 0.0, 1.0, 0.0] })
  expect turn_at(first, second, 1.9e-6) == first
  expect turn_at(first, second, 0.9999981) == second
  for fraction in [F32(2.1e-6), 0.1, 0.9999979] {
    expected = about(vec3(0.0, 0.0, 1.0), 180.0 * F64(fraction))
    expect radians_between(turn_at(first, second, fraction), expected) <= 1e-6
  }
}

// Small whole numbers scale exactly, so these stay exactly half a turn apart.
test "at exactly half a turn, no length, sign or swap of the poses changes the path" (seed: u64) {
  var rng = random.new(seed)
  whole = List.filled_by(7, _ => F32(rng.below(9) - 4))
  first = Quat { parts: [whole[0], whole[1], whole[2], whole[3]] }
  second = first.times(Quat { parts: [whole[4], whole[5], whole[6], 0.0] })
  if second.parts == [0.0; 4] { return }

  expected = unit(turn_at(first, second, 0.25))
  expect (radians_between(first, expected) - pi / 4.0).abs() < 1e-6
  for (a, b) in [(F32(-1), F32(1)), (F32(3), F32(-7)), (F32(-1e-45), F32(-300))] {
    (start, end) = (scaled(first, a), scaled(second, b))
    expect radians_between(turn_at(start, end, 0.25), expected) <= 1e-6
    expect radians_between(turn_at(end, start, 0.75), expected) <= 1e-6
  }
}

const up_to_the_end: [F32; 3] = [0.5, 0.999, 1.0]

// Where the elbow is at each of those fractions, as the forearm goes from its rest to half a turn.
fn twisting(skeleton: Skeleton, forearm: Int, position: Vec3<F32>) -> List<Vec3<F32>> {
  var twisted = skeleton.rest_pose()
  twisted[forearm].turn.parts = each([1.0, 0.0, 0.0, 0.0], twist(180.0))
  up_to_the_end.map(fraction => {
    elbow_in(skeleton, skeleton.pose_between(skeleton.rest_pose(), twisted, fraction), position)
  })
}

test "a left arm twists to half a turn without a jump" {
  path = twisting(arm_with_rest(0, [0.0, 0.0, 1.0, 0.0]), 1, vec3(-1.0, -0.5, 0.0))
  expect is_roughly(path[0], -1.0, -0.354, -0.354)
  expect path[1..].all(at => is_roughly(at, -1.0, 0.0, -0.5))
}

test "a right arm twists to half a turn without a jump" {
  path = twisting(arm(), 1, elbow().position)
  expect is_roughly(path[0], 1.0, 0.354, 0.354)
  expect path[1..].all(at => is_roughly(at, 1.0, 0.0, 0.5))
}

test "a forearm that's numbered before its shoulder twists to half a turn without a jump" {
  [shoulder, forearm] = arm().bones else panic("an arm has two bones")
  path = twisting(Skeleton([Bone { ..forearm, parent: 1 }, shoulder]), 0, elbow().position)
  expect is_roughly(path[0], 1.0, 0.354, -0.354)
  expect path[1..].all(at => is_roughly(at, 1.0, 0.0, -0.5))
}

test "between quarter turns on either side of its rest, a forearm passes through its rest" {
  skeleton = arm_with_rest(1, [1.0, 0.0, 0.0, 0.0])
  (first, second) = (turned([1.0, 0.0, 0.0, 1.0]), turned([-1.0, 0.0, 0.0, 1.0]))
  for (fraction, y, z) in [(F32(0.25), 0.462, -0.191), (0.5, 0.5, 0.0)] {
    expect is_roughly(elbow_in(skeleton, skeleton.pose_between(first, second, fraction)), 1.0, y, z)
  }
}

fn at_origin(parts: [F32; 4]) -> Transform {
  Transform { ..Transform.identity(), turn: Quat { parts } }
}

test "between quarter turns on either side of its rest, a lone root passes through its rest" {
  skeleton = Skeleton([Bone { parent: none, rest: at_origin([1.0, 0.0, 0.0, 0.0]) }])
  (first, second) = (at_origin([1.0, 0.0, 0.0, 1.0]), at_origin([-1.0, 0.0, 0.0, 1.0]))
  influences: List<Influence> = [Influence { bone: 0, weight: 1.0 }]
  skin = Skin(skeleton, [WeightedVertex { ..elbow(), position: vec3(0.0, 1.0, 0.0), influences }])
  (fraction, y, z) = each((F32(0.25), 0.707, -0.707), (F32(0.5), 1.0, 0.0))
  pose = skeleton.pose_between([first], [second], fraction)
  expect is_roughly(skin.deform(pose)[0].position(), 0.0, y, z)
}

test "each bone between two poses goes its own way, whether or not its parent turns half a turn" {
  (shoulder, x, y) =
    each(([F32(0), 0.0, 1.0, 1.0], 0.457, 0.957), ([F32(0), 0.0, 1.0, 0.0], -0.354, 1.0))
  var second = turned([1.0, 0.0, 0.0, 0.0])
  second[0].turn.parts = shoulder
  pose = arm().pose_between(arm().rest_pose(), second, 0.5)
  expect is_roughly(elbow_in(arm(), pose), x, y, 0.354)
}

test "just beside a key at half a turn, a bone keeps that key's rotation but still moves" {
  var second = turned([1.0, 0.0, 0.0, 0.0])
  second[1].at = vec3(1001.0, 0.0, 0.0)
  forearm = arm().pose_between(arm().rest_pose(), second, 1e-6)[1]
  expect forearm.turn.parts == [0.0, 0.0, 0.0, 1.0]
  expect (forearm.at.to_f64() - vec3(1.001, 0.0, 0.0)).length() <= 1e-6
}

// The angles that a dial at its end may give, in degrees. The last two are an F32's.
const half_turns = [180.0, -180.0, 180.000005, -180.000005]

// Returns the turns of a bone that's twisted half a turn, as it bends by 120 degrees.
fn twisted_bend(edit rng: Rng) -> List<Quat<F64>> {
  axis = random_axis(edit rng)
  twisted = about(axis, half_turns[rng.below(half_turns.size)])
  across = axis.cross(random_axis(edit rng)).normalize()
    else axis.unit_perpendicular()
    else panic("no axis")
  List.filled_by(41, step => about(across, 3.0 * F64(step)).times(twisted))
}

// The turn's axis swings by 60 degrees, so it can pass the place where the sides change just once.
test "no joint that's twisted half a turn flickers as it bends" (seed: u64) {
  var rng = random.new(seed)
  joint = Joint.random(edit rng)
  by_hand = twisted_bend(edit rng).map(turn => joint.turned(turn))
  expect joint.count_jumps(by_hand) <= 1

  (first, second) = (by_hand[0], by_hand[by_hand.size - 1])
  between = List.filled_by(41, step => joint.skeleton.pose_between(first, second, F32(step) / 40.0))
  expect joint.count_jumps(between) <= 1
}

test "at half a turn, any blend goes forward about its axis from the lower bone" (seed: u64) {
  var rng = random.new(seed)
  joint = Joint.random(edit rng)
  for turn in twisted_bend(edit rng) {
    axis = joint.in_mesh(vec3(turn.parts[0], turn.parts[1], turn.parts[2]))
    leading = [axis.x, axis.y, axis.z].first_where(part => part.abs() > 1e-6) else panic("no axis")
    degrees = if (leading > 0.0) == (joint.parent < joint.child) { 90.0 } else { -90.0 }
    expect joint.has_turned(joint.turned(turn), about(axis, degrees))
  }
}

// These crowd toward the ends, as an easing's do.
const fractions: [F32; 13] = [
  0.0, 1e-45, 1e-7, 5e-7, 1e-3, 0.25, 0.5, 0.75, 0.999, 0.9999995, 0.9999999, 0.99999994, 1.0,
]

fn frames(joint: Joint, first: [Transform], second: [Transform]) -> List<List<Transform>> {
  fractions.map(fraction => joint.skeleton.pose_between(first, second, fraction))
}

test "no joint jumps between its rest and half a turn from it" (seed: u64) {
  var rng = random.new(seed)
  joint = Joint.random(edit rng)

  // The first two are near the ends of what counts as half a turn, and the last is just short.
  for degrees in [179.9999, 180.0001, 180.0, 180.000005, -180.0, 179.9998] {
    (rest, twisted) =
      (joint.skeleton.rest_pose(), joint.turned(about(random_axis(edit rng), degrees)))
    expect joint.count_jumps(frames(joint, rest, twisted)) == 0
    expect joint.count_jumps(frames(joint, twisted, rest)) == 0
  }
}

test "no joint jumps on its way to half a turn, even about an axis with a part very near 1e-6" (
  seed: u64,
) {
  var rng = random.new(seed)
  joint = Joint.random(edit rng)
  (edge, angle) = (each(1e-6, -1e-6) + 6e-8 * (rng.float() - 0.5), 6.3 * rng.float())
  axis = each(vec3(edge, angle.cos(), angle.sin()), vec3(0.0, edge, 1.0))
  (rest, twisted) =
    (joint.skeleton.rest_pose(), joint.turned(about(joint.in_own_frame(axis), 180.0)))
  expect joint.count_jumps(frames(joint, rest, twisted)) == 0
  expect joint.count_jumps(frames(joint, twisted, rest)) == 0
}

test "no joint jumps between keys half a turn apart, and swapping them retraces the path" (
  seed: u64,
) {
  var rng = random.new(seed)
  joint = Joint.random(edit rng)
  for degrees in half_turns {
    start = random_turn(edit rng)
    (first, second) =
      (joint.turned(start), joint.turned(start.times(about(random_axis(edit rng), degrees))))
    expect joint.count_jumps(frames(joint, first, second)) == 0

    there = joint.skeleton.pose_between(first, second, 0.25)
    back = joint.skeleton.pose_between(second, first, 0.75)
    expect radians_between(there[joint.child].turn, unit(back[joint.child].turn)) < 1e-5
  }
}

test "any root goes as if it had a parent that keeps still and is numbered before it" (seed: u64) {
  var rng = random.new(seed)
  (rest, start) = (at_origin(random_turn(edit rng).to_f32().parts), random_turn(edit rng))
  end = start.times(about(random_axis(edit rng), 180.0))
  (first, second) = (at_origin(start.to_f32().parts), at_origin(end.to_f32().parts))
  still = Transform.identity()

  alone = Skeleton([Bone { parent: none, rest }]).pose_between([first], [second], 0.25)
  hung = Skeleton([Bone { parent: none, rest: still }, Bone { parent: 0, rest }])
    .pose_between([still, first], [still, second], 0.25)
  expect alone[0] == hung[1]
}
