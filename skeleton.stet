// Works out how far a pose has moved each bone from its rest.
//
// There are few bones, so this is done in F64, where a long chain doesn't pile up rounding errors.

part proofs/skeleton

import extra/space { Pose }
import ./between { is_on_the_line }
import ./model
import ./problem { Problem }
import ./records { Bone, Transform }
import ./transforms { check_pose, is_valid_pose, is_valid_transform, normalized }

pub type Skeleton {
  pub readonly bones: List<Bone>,
  parents_first: List<Int>,
  inverse_rest: List<Pose<F64>>,
}
  claim every bone in @bones { is_valid_transform(bone.rest) }
  claim is_parents_first(@bones, @parents_first), @inverse_rest.size == @bones.size
  claim every bone, inverse in @inverse_rest {
    identical(
      inverse,
      model.place(@bones, @bones.map(each => each.rest), bone, @bones.size).inverse(),
    )
  }

// The bones may be in any order, and may have several roots.
pub fn Skeleton.new(take bones: List<Bone>) -> Skeleton fails Problem {
  claim never panics
  claim terminates
  claim succeeds == is_valid_skeleton(bones)
  claim if succeeds { identical(result.bones, bones) }

  parents_first = order_parents_first(bones)
  rest = bones.map(bone => bone.rest)
  check_pose(rest, bones.size)
  inverse_rest = place_bones(bones, parents_first, rest).map(place => place.inverse())
  Skeleton { bones, parents_first, inverse_rest }
}

// Returns the pose that leaves the mesh as it is, for the caller to change.
pub fn Skeleton.rest_pose(self) -> List<Transform> {
  claim never panics
  claim terminates
  claim is_valid_pose(result, @bones.size)

  @bones.map(bone => bone.rest)
}

// Returns the pose that's `fraction` of the way from `first` to `second`, from 0 to 1. Relative to
// its parent, each bone moves in a straight line, and turns steadily the short way around.
pub fn Skeleton.pose_between(
  self,
  first: [Transform],
  second: [Transform],
  fraction: F32,
) -> List<Transform> fails Problem {
  spec are_valid = is_valid_pose(first, @bones.size) and is_valid_pose(second, @bones.size)

  claim never panics
  claim terminates
  claim succeeds == (are_valid and 0.0 <= fraction <= 1.0)
  claim if succeeds { is_valid_pose(result, @bones.size) }
  claim if succeeds and fraction == 0.0 { identical(result, first) }
  claim if succeeds and fraction == 1.0 { identical(result, second) }
  claim if succeeds and 0.0 < fraction < 1.0 {
    every bone, transform in result {
      is_on_the_line(transform, first[bone], second[bone], fraction)
    }
  }

  check_pose(first, @bones.size)
  check_pose(second, @bones.size)
  if not (0.0 <= fraction <= 1.0) { fail :bad_fraction }

  // The ends aren't worked out, since that would round them.
  if fraction == 0.0 { return first }
  if fraction == 1.0 { return second }

  between.pose(@bones, @inverse_rest, first, second, fraction)
}

// The skeletons that should be accepted.
pub spec fn is_valid_skeleton(bones: [Bone]) -> Bool {
  every index, bone in bones {
    is_valid_transform(bone.rest) and has_root(bones, index, bones.size)
  }
}

// Whether going from parent to parent gets to a root in at most `steps`, through bones that exist.
spec fn has_root(bones: [Bone], bone: Int, steps: Int) -> Bool {
  if not (0 <= bone < bones.size) { return false }
  parent = bones[bone].parent else return true
  steps > 0 and has_root(bones, parent, steps - 1)
}

// Returns, for each bone, the transform that carries a point on it from the rest pose to this one.
pub fn motions(skeleton: Skeleton, pose: [Transform]) -> List<Pose<F64>> fails Problem {
  claim succeeds == is_valid_pose(pose, skeleton.bones.size)
  claim if succeeds {
    result.size == pose.size and every bone, motion in result {
      identical(motion, model.moved_by(skeleton.bones, pose, bone))
    }
  }

  check_pose(pose, skeleton.bones.size)
  places = place_bones(skeleton.bones, skeleton.parents_first, pose)
  List.filled_by(places.size, bone => places[bone].times(skeleton.inverse_rest[bone]))
}

fn order_parents_first(bones: [Bone]) -> List<Int> fails Problem {
  claim succeeds == every bone in 0..bones.size { has_root(bones, bone, bones.size) }
  claim if succeeds { is_parents_first(bones, result) }

  var order = List<Int>(), children = List.filled(bones.size, List<Int>())
  for index, bone in bones {
    invariant every parent in 0..bones.size { are_children(children[parent], bones, parent, index) }

    // Every parent exists, so the search for a loop stays in range. This project's proof finds that
    // by itself, but the stricter one in a program that imports the package doesn't.
    invariant every done in 0..index {
      if bones[done].parent is some(parent) { 0 <= parent < bones.size }
    }

    if bone.parent is some(parent) {
      if not (0 <= parent < bones.size) { fail :unknown_parent(index) }

      children[parent].push(index)
    } else {
      order.push(index)
    }
  }

  var is_reached = List.filled(bones.size, false)
  spec var done = 0
  for next in 0..bones.size {
    invariant done == next,
      next <= order.size,
      is_orderly(bones, order, next),
      is_reached.size == bones.size
    invariant every bone in 0..bones.size {
      is_reached[bone] == any j in 0..next { order[j] == bone }
    }

    invariant every bone in 0..bones.size {
      if is_due(bones[bone], is_reached) { order.has(bone) }
    }

    bone = order.get(next) else break
    is_reached[bone] = true
    order.extend(children[bone])
    spec done += 1
  }

  proof pigeonhole_in_range(order, bone => bone, 0, bones.size)
  if is_reached.find(false) is some(bone) {
    proof rootless(bones, is_reached, bone, bones.size)
    fail :no_root(lowest_on_a_loop(bones, proof_only(is_reached)))
  }

  prove every i in 0..order.size { has_root(bones, order[i], bones.size) } by {
    rooted(bones, order, i, bones.size)
  }

  order
}

// Returns the lowest bone that's its own ancestor, in a skeleton that has one.
//
// After as many steps as there are bones, going from parent to parent has either passed a root or
// got onto a loop. Every bone of a loop is reached in that way, from another of them.
fn lowest_on_a_loop(bones: [Bone], is_reached: ProofOnly<List<Bool>>) -> Int {
  proved require is_reached.has(false), stay_unreached(bones.map(bone => bone.parent), is_reached)

  var ancestors = bones.map(bone => bone.parent)

  // Each pass doubles the number of steps.
  for _ in 0..bones.size.bit_width() {
    invariant stay_unreached(ancestors, is_reached)

    ancestors = ancestors.map(ancestor => ancestors[try ancestor])
  }

  ancestors.filter_map(ancestor => ancestor).min() else never
}

// Turns transforms that are relative to each bone's parent into ones in the mesh's space.
fn place_bones(bones: [Bone], parents_first: [Int], pose: [Transform]) -> List<Pose<F64>> {
  proved require is_parents_first(bones, parents_first), is_valid_pose(pose, bones.size)
  claim result.size == bones.size
  claim every bone, place in result { identical(place, model.place(bones, pose, bone, bones.size)) }

  var places = pose.map(transform => normalized(transform))
  for i, bone in parents_first {
    invariant places.size == bones.size
    invariant every j, each in parents_first {
      identical(
        places[each],
        if j < i {
          model.place(bones, pose, each, bones.size)
        } else {
          model.normalized(pose[each])
        },
      )
    }

    proof follows_its_parent(bones, pose, parents_first, i)
    if bones[bone].parent is some(parent) { places[bone] = places[parent].times(places[bone]) }
  }

  places
}
