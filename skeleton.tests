import random
import vectors { vec3 }
import extra/space { Quat }
import ./tests/checks { is_near }

fn shift(x: F32) -> Transform { Pose { turn: Quat.identity(), at: vec3(x, 0.0, 0.0) } }

fn with_parents(parents: [Int?]) -> Skeleton {
  Skeleton(parents.map(parent => Bone { parent, rest: shift(1.0) }))
}

// Bones are worked out in F64s.
const tolerance = 1e-12

// Each is a quarter turn about z. Only its direction matters, and not its length.
fn quarter_turn(size: F32) -> Quat<F32> { Quat { parts: [0.0, 0.0, size, size] } }

test "turning a bone carries its children, even those that are listed before it" {
  arm = with_parents([2, none, 1])  // The joints are at x = 3, 1 and 2.
  var pose = arm.rest_pose()
  pose[2].turn = quarter_turn(each(1.0, -1.0, 1e-44, 3e38))

  moved = motions(arm, pose).map(motion => motion.transform_point(vec3(4.0, 0.0, 0.0)))
  expect is_near(moved[1], vec3(4.0, 0.0, 0.0), tolerance)
  expect is_near(moved[2], vec3(2.0, 2.0, 0.0), tolerance)
  expect is_near(moved[0], vec3(2.0, 2.0, 0.0), tolerance)
}

test "the rest pose moves nothing, even where bones rest at an angle" {
  rest = Pose { turn: quarter_turn(1.0), at: vec3(F32(1), 2.0, 3.0) }
  arm = Skeleton([Bone { parent: none, rest }, Bone { parent: 0, rest }])
  point = vec3(4.0, 5.0, 6.0)
  moved = motions(arm, arm.rest_pose()).map(motion => motion.transform_point(point))
  expect moved.all(at => is_near(at, point, tolerance))
}

test "a skeleton's parents have to lead to a root" {
  expect with_parents([]) succeeds
  expect with_parents([none, none, 1]) succeeds
  expect with_parents([none, 2]) fails :unknown_parent(1)
  expect with_parents([none, -1]) fails :unknown_parent(1)
  expect with_parents([none, 1]) fails :no_root(1)
  expect with_parents([none, 2, 3, 2]) fails :no_root(2)
}

test "a loop of parents is blamed on the lowest bone that's on one" {
  expect with_parents([1, 2, 2]) fails :no_root(2)
  expect with_parents([none, 3, 1, 4, 3]) fails :no_root(3)
  expect with_parents([4, 2, 1, 4, 3]) fails :no_root(1)
}

test "an unknown parent or a loop of parents is named before a bad rest" {
  root = Bone { parent: none, rest: Pose { ..shift(0.0), turn: quarter_turn(0.0) } }
  expect Skeleton([root, Bone { parent: 5, rest: shift(1.0) }]) fails :unknown_parent(1)
  expect Skeleton([root, Bone { parent: 1, rest: shift(1.0) }]) fails :no_root(1)
  expect Skeleton([root, Bone { parent: 0, rest: shift(1.0) }]) fails :bad_rotation(0)
}

test "a rotation that means nothing is refused, at rest and in a pose" {
  bad = Pose { ..shift(1.0), turn: quarter_turn(each(0.0, F32.nan(), F32.infinity())) }
  expect Skeleton([Bone { parent: none, rest: bad }]) fails :bad_rotation(0)
  expect motions(with_parents([none, 0]), [shift(1.0), bad]) fails :bad_rotation(1)
}

test "a translation that's out of range is refused, at rest and in a pose" {
  bad = shift(each(-2e18, F32.nan(), F32.infinity()))
  expect Skeleton([Bone { parent: none, rest: bad }]) fails :bad_translation(0)
  expect motions(with_parents([none, 0]), [shift(1e18), bad]) fails :bad_translation(1)
}

test "a pose needs one transform for each bone" {
  pose = List.filled(each(0, 1, 3), shift(1.0))
  expect motions(with_parents([none, 0]), pose) fails :wrong_pose_size
}

test "the message for a loop of parents says that the bone is its own ancestor" {
  expect "{Problem.no_root(2)}" == "bone 2 is on a loop of parents, so it's its own ancestor"
}

test "a loop is found quickly at the end of a million bones" {
  set_time_limit(60s)
  parents = List<Int?>.filled_by(1_000_000, bone => min(bone + 1, 999_999))
  expect with_parents(parents) fails :no_root(999_999)
}

fn is_own_ancestor(parents: [Int?], bone: Int) -> Bool {
  var ancestor = bone
  for _ in parents {
    ancestor = parents[ancestor] else return false
    if ancestor == bone { return true }
  }

  false
}

test "any skeleton is refused just if a bone is its own ancestor, and the lowest is named" (
  seed: u64,
) {
  var rng = random.new(seed)
  count = 1 + rng.below(each(4, 9, 70))

  // Parents that are drawn freely make short chains, so some skeletons start as one long one.
  var order = List.filled_by(count, bone => bone), parents = List<Int?>.filled(count, none)
  rng.shuffle(edit order)
  for i in 1..count { parents[order[i - 1]] = order[i] }
  for _ in 0..each(1, 3, 2 * count) {
    parents[rng.below(count)] = if rng.chance(0.1) { none } else { rng.below(count) }
  }

  if order.filter(bone => is_own_ancestor(parents, bone)).min() is some(lowest) {
    expect with_parents(parents) fails :no_root(lowest)
  } else {
    expect with_parents(parents) succeeds
  }
}
