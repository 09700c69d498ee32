// How a joint's angle turns a morph on.

import random
import skinning {
  Bone, Driver, Influence, Morph, MorphEntry, Skeleton, Skin, Transform, WeightedVertex,
}
import vectors { Vec3, vec3 }
import extra/space { Quat }
import ./arm { arm, bent, elbow, turned }
import ./checks { is_roughly }
import ./turns { random_quaternion }

fn about_z(start: F32, full: F32) -> Driver {
  Driver { bone: 1, axis: vec3(0.0, 0.0, 2.0), start: start.to_radians(), full: full.to_radians() }
}

// Its one vertex is on bone 0, and has the morph's strength as its z.
fn gauge(driver: Driver = about_z(30.0, 90.0), rest: [F32; 4] = [0.0, 0.0, 0.0, 1.0]) -> Skin {
  var bones = arm().bones
  bones[1].rest.turn.parts = rest
  zero = Vec3<F32>.zero()
  vertex = WeightedVertex {
    position: zero,
    normal: zero,
    influences: [Influence { bone: 0, weight: 1.0 }],
  }

  entry = MorphEntry { vertex: 0, position: vec3(0.0, 0.0, 1.0) }
  Skin(Skeleton(bones), [vertex], [Morph { entries: [entry], driver }])
}

fn reads(skin: Skin, pose: [Transform], z: F64) -> Bool {
  is_roughly(skin.deform(pose)[0].position(), 0.0, 0.0, z)
}

test "a driven morph rises from its start to its full angle, and is held there" {
  for (degrees, z) in [(F32(0), 0.0), (60.0, 0.5), (90.0, 1.0), (150.0, 1.0), (-60.0, 0.0)] {
    expect reads(gauge(), bent(degrees), z)
  }
}

test "a driven morph's amount multiplies its factor" {
  expect is_roughly(gauge().deform(bent(60.0), [0.5])[0].position(), 0.0, 0.0, 0.25)
}

test "a root may drive a morph of its own vertex, with a negative amount" {
  influences: List<Influence> = [Influence { bone: 0, weight: 1.0 }]
  vertex = WeightedVertex { ..elbow(), position: vec3(1.0, 0.0, 0.0), influences }
  entry = MorphEntry { vertex: 0, position: vec3(0.0, 0.0, 1.0) }
  morph = Morph { entries: [entry], driver: Driver { ..about_z(0.0, 90.0), bone: 0 } }

  var pose = arm().rest_pose()
  pose[0].turn = bent(45.0)[1].turn
  moved = Skin(arm(), [vertex], [morph]).deform(pose, [-2.0])
  expect is_roughly(moved[0].position(), 0.707, 0.707, -1.0)
}

test "a bad amount is refused even where the factor is 0" {
  expect gauge().deform(bent(0.0), [each(F32(1001), F32.nan())]) fails :bad_amount(0)
}

test "a driver's start may be the larger of its angles" {
  expect reads(gauge(about_z(-30.0, -90.0)), bent(-60.0), 0.5)
  expect reads(gauge(about_z(-30.0, -90.0)), bent(60.0), 0.0)
}

test "a driver ignores a twist about another axis, and the quaternion's sign and length" {
  s = each(F32(1), -1.0, 1e-30, -1e38)
  expect reads(gauge(), turned([0.6124 * s, 0.3536 * s, 0.3536 * s, 0.6124 * s]), 0.5)
}

test "a driver's axis may be of any length" {
  axis: Vec3<F32> = vec3(0.0, 0.0, each(1e-45, 3.4e38))
  expect reads(gauge(Driver { ..about_z(30.0, 90.0), axis }), bent(60.0), 0.5)
}

test "a driver's angle is from the bone's rest, and its axis is in the bone's own frame" {
  skin = gauge(rest: [1.0, 0.0, 0.0, 1.0])
  expect reads(skin, turned([1.0, 0.0, 0.0, 1.0]), 0.0)
  expect reads(skin, turned([0.6124, -0.3536, 0.3536, 0.6124]), 0.5)
}

test "a driver ignores the turn of its bone's parent" {
  var pose = bent(60.0)
  pose[0].turn = Quat.from_rotation_vector(vec3(0.0, F32(90).to_radians(), 0.0))
  expect is_roughly(gauge().deform(pose)[0].position(), 0.5, 0.0, 0.0)
}

test "to a driver with an even range, half a turn is +180 degrees, or 0 about another axis" {
  skin = gauge(about_z(-90.0, 90.0))
  w = each(F32(0), 9e-7, -9e-7)
  expect reads(skin, turned([0.0, 0.0, each(1.0, -1.0), w]), 1.0)
  expect reads(skin, turned([1.0, 0.0, each(0.0, 9e-7, -9e-7), w]), 0.5)
}

test "a morph that's full at -180 degrees is on when it gets there" {
  pose = bent(each(-180.0, 180.0))
  expect reads(gauge(about_z(0.0, -180.0)), pose, 1.0)
  expect reads(gauge(about_z(0.0, -90.0)), pose, 1.0)
  expect reads(gauge(about_z(-180.0, 0.0)), pose, 0.0)
  expect reads(gauge(about_z(0.0, 180.0)), pose, 1.0)
  expect reads(gauge(about_z(-90.0, 90.0)), pose, 1.0)
}

test "a morph that's full at a whole turn only follows its joint as far as half a turn" {
  (degrees, forward, backward) =
    each((F32(90), 0.25, 0.0), (F32(180), 0.5, 0.5), (F32(181), 0.0, 0.497))
  expect reads(gauge(about_z(0.0, 360.0)), bent(degrees), forward)
  expect reads(gauge(about_z(0.0, -360.0)), bent(degrees), backward)
}

test "a morph follows its joint all the way from rest to an F32's 180 degrees" {
  fraction: F32 = each(0.5, 0.99, 1.0)
  pose = arm().pose_between(arm().rest_pose(), bent(180.0), fraction)
  expect reads(gauge(about_z(0.0, 180.0)), pose, F64(fraction))
}

test "a driver takes a turn that's just outside 1e-6 of half a turn the short way around" {
  skin = gauge(about_z(-90.0, 90.0))
  expect reads(skin, turned([0.0, 0.0, -1.0, 1.1e-6]), 0.0)
  expect reads(skin, turned([1.0, 0.0, -1.1e-6, 0.0]), 1.0)
}

test "a driver's angles may be as close together or as far apart as F32s can be" {
  driver = about_z(0.0, 90.0)
  expect reads(gauge(Driver { ..driver, full: 1e-45 }), bent(1.0), 1.0)
  expect reads(gauge(Driver { ..driver, full: 1e-45 }), bent(0.0), 0.0)
  expect reads(gauge(Driver { ..driver, start: -3.4e38, full: 3.4e38 }), bent(1.0), 0.5)
}

test "a morph that starts at 0 is exactly off at rest, however the bone rests" (seed: u64) {
  var rng = random.new(seed)
  (rest, axis) = (random_quaternion(edit rng).parts, random_quaternion(edit rng).parts)
  driver = Driver {
    bone: 1,
    axis: vec3(axis[0], axis[1], axis[2]),
    start: 0.0,
    full: each(1.0, -1.0),
  }

  expect gauge(driver, rest).deform(turned(rest))[0].position() == Vec3<F32>.zero()
}

// This builds the pose from its answer, so it shares no formula with the package.
test "a bend about any axis is found under any swing across it, from any rest" (seed: u64) {
  var rng = random.new(seed)
  (rest, [x, y, z, _]) = (random_quaternion(edit rng).parts, random_quaternion(edit rng).parts)
  axis = vec3(x, y, z)
  (angle, swing) = (F32(rng.float() * 6.2 - 3.1), F32(rng.float() * 3.0))
  across = axis.unit_perpendicular() else panic("no axis")
  bend = Quat.from_axis_angle(axis, angle) else panic("no axis")
  posed = Quat { parts: rest }.times(Quat.from_rotation_vector(across * swing)).times(bend)

  skin = gauge(Driver { bone: 1, axis, start: -4.0, full: 4.0 }, rest)
  expect reads(skin, turned(posed.parts), (F64(angle) + 4.0) / 8.0)
}

// Its angles aren't evenly on both sides of 0, and one in three is an end of a dial.
fn lopsided_driver(edit rng: random.Rng) -> Driver {
  [x, y, z, _] = random_quaternion(edit rng).parts
  (start, full) = (F32(rng.float() * 6.0 - 3.0), F32(rng.float() * 6.0 - 3.0))
  end = if full < 0.0 { F32(-180).to_radians() } else { F32(180).to_radians() }
  Driver { bone: 1, axis: vec3(x, y, z), start, full: if rng.below(3) == 0 { end } else { full } }
}

fn strength_at(driver: Driver, rest: [F32; 4], degrees: F32) -> F32 {
  bend = Quat.from_axis_angle(driver.axis, degrees.to_radians()) else panic("no axis")
  gauge(driver, rest).deform(turned(Quat { parts: rest }.times(bend).parts))[0].position().z
}

test "a driver's mirror image is as far on in the mirrored pose, even at half a turn" (seed: u64) {
  var rng = random.new(seed)
  (driver, rest) = (lopsided_driver(edit rng), random_quaternion(edit rng).parts)
  mirrored = Driver { ..driver, start: -driver.start, full: -driver.full }
  for degrees in [F32(180), -180.0, F32(rng.float() * 360.0 - 180.0)] {
    difference = strength_at(driver, rest, degrees) - strength_at(mirrored, rest, -degrees)
    expect (difference * (driver.full - driver.start)).abs() < 1e-5
  }
}

test "no morph snaps as its joint reaches half a turn on the side that it's meant for" (seed: u64) {
  var rng = random.new(seed)
  (driver, rest) = (lopsided_driver(edit rng), random_quaternion(edit rng).parts)
  side: F32 = if driver.start + driver.full < 0.0 { -1.0 } else { 1.0 }
  step = strength_at(driver, rest, side * 180.0) - strength_at(driver, rest, side * 179.99)
  expect step.abs() < 0.002
}
