// Morphs and amounts that make no sense are refused, in the name of the first one at fault.

import skinning { Driver, Morph, MorphEntry, Problem, Skin, WeightedVertex }
import vectors { Vec3, vec3 }
import ./arm { arm, bent, elbow, with_two_morphs }
import ./checks { is_roughly }

// Binds the morph as number 1, after one that's empty and before one that's at fault.
fn refusal(take morph: Morph, vertex: WeightedVertex = elbow()) -> Problem {
  last = Morph { entries: [MorphEntry { vertex: -1 }] }
  _ = Skin(arm(), [vertex], [Morph { entries: [] }, morph, last]) catch problem { return problem }
  panic("the morphs were accepted")
}

fn listing(entry: MorphEntry) -> Morph { Morph { entries: [MorphEntry { vertex: 0 }, entry] } }

test "a morph can't list a vertex that doesn't exist" {
  problem = refusal(listing(MorphEntry { vertex: each(1, -1, Int.max_value(), Int.min_value()) }))
  expect problem == :unknown_morph_vertex(1)
  expect "{problem}" == "morph 1 lists a vertex that isn't in the mesh"
}

test "an offset has to be within 1e18" {
  bad = each(F32(2e18), -2e18, F32.nan(), F32.infinity())
  offset: Vec3<F32> = each(vec3(bad, 0.0, 0.0), vec3(0.0, bad, 0.0), vec3(0.0, 0.0, bad))
  entry = each(MorphEntry { vertex: 0, position: offset }, MorphEntry { vertex: 0, normal: offset })
  problem = refusal(listing(entry))
  expect problem == :bad_offset(1)
  expect "{problem}" == "morph 1 has an offset that isn't within 1e18 of zero"
}

test "a morph with the largest offsets is accepted" {
  far: Vec3<F32> = vec3(1e18, -1e18, 1e18)
  entry = MorphEntry { vertex: 0, position: far, normal: -far }
  expect refusal(listing(entry)) == :unknown_morph_vertex(2)
}

const hinge = Driver { bone: 1, axis: vec3(0.0, 0.0, 1.0), start: 0.5, full: 1.5 }

fn driven(driver: Driver) -> Morph { Morph { entries: [], driver } }

test "a morph can't be driven by a bone that doesn't exist" {
  expect refusal(driven(hinge)) == :unknown_morph_vertex(2)
  problem = refusal(driven(Driver { ..hinge, bone: each(2, -1, Int.max_value()) }))
  expect problem == :unknown_morph_bone(1)
  expect "{problem}" == "morph 1 is driven by a bone that isn't in the skeleton"
}

test "a driver's axis has to be finite, and not zero" {
  bad = each(F32(0), -0.0, F32.nan(), F32.infinity())
  axis: Vec3<F32> = each(vec3(bad, 0.0, 0.0), vec3(0.0, bad, 0.0), vec3(0.0, 0.0, bad))
  problem = refusal(driven(Driver { ..hinge, axis }))
  expect problem == :bad_axis(1)
  expect "{problem}" == "morph 1's axis is zero or isn't finite"
}

test "a driver's angles have to be finite, and different" {
  (angle, bad) = (F32(30).to_radians(), each(F32.nan(), F32.infinity(), -F32.infinity()))
  (start, full) = each((angle, angle), (0.0, -0.0), (bad, angle), (angle, bad))
  problem = refusal(driven(Driver { ..hinge, start, full }))
  expect problem == :bad_angles(1)
  expect "{problem}" == "morph 1's angles are equal or aren't finite"
}

test "a fault in the mesh is named before one in a morph" {
  var vertex = elbow()
  vertex.influences[0].weight = -1.0
  expect refusal(listing(MorphEntry { vertex: 1 }), vertex) == :bad_weight(0)
}

test "a pose needs one amount for each morph, and leaves the last results alone without" {
  skin = with_two_morphs()
  var out = skin.deform(bent(30.0), [1.0, 1.0])
  before = copy out
  amounts = List.filled(each(0, 1, 3), F32(1))
  expect skin.deform_into(bent(0.0), edit out, amounts) fails :wrong_amount_count
  expect skin.deform(bent(0.0), amounts) fails :wrong_amount_count
  expect out == before
  expect "{Problem.wrong_amount_count}" == "the pose doesn't have one amount for each morph"
}

test "an amount has to be within 1,000, and the first that isn't is named" {
  skin = with_two_morphs()
  var out = skin.deform(bent(30.0), [1.0, 1.0])
  before = copy out
  bad = each(F32(1001), 1000.0001, -1000.0001, F32.nan(), F32.infinity(), -F32.infinity())
  expect skin.deform_into(bent(0.0), edit out, [1.0, bad]) fails :bad_amount(1)
  expect skin.deform_into(bent(0.0), edit out, [bad, bad]) fails :bad_amount(0)
  expect out == before
  expect "{Problem.bad_amount(1)}" == "morph 1's amount isn't within 1,000 of zero"
}

test "the largest amounts are accepted" {
  moved = with_two_morphs().deform(bent(0.0), [1000.0, -1000.0])
  expect is_roughly(moved[0].position(), -399.0, 500.5, 0.0)
}

test "a fault in the transforms is named before one in the amounts" {
  expect with_two_morphs().deform([], [F32.nan()]) fails :wrong_pose_size
}

test "a mesh with no morphs takes an empty list of amounts, and no other" {
  skin = Skin(arm(), [elbow()])
  expect skin.deform(bent(90.0), []) == skin.deform(bent(90.0))
  expect skin.deform(bent(90.0), [0.0]) fails :wrong_amount_count
}

test "a mesh with no vertices still has its amounts checked" {
  skin = Skin(arm(), [], [driven(Driver { ..hinge, start: 0.0, full: F32(90).to_radians() })])
  rest = arm().rest_pose()
  expect skin.deform(rest) == []
  expect skin.deform(rest, [1.0]) == []
  expect skin.deform(rest, []) fails :wrong_amount_count
  expect skin.deform(rest, [1001.0]) fails :bad_amount(0)
}
