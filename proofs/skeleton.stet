// Why the search from the roots reaches just the bones that have one.

part of skeleton

// Whether `order` has each bone once, and has it after its parent.
spec fn is_parents_first(bones: [Bone], order: [Int]) -> Bool {
  is_orderly(bones, order, order.size) and every bone in 0..bones.size { order.has(bone) }
}

// Whether `order` has no bone twice, and each one's parent is before it and among the first `done`.
spec fn is_orderly(bones: [Bone], order: [Int], done: Int) -> Bool {
  every i, bone in order {
    0 <= bone < bones.size
      and (every j in 0..i { order[j] != bone })
      and if bones[bone].parent is some(parent) {
        any j in 0..i { j < done and order[j] == parent }
      }
  }
}

// Whether `list` has those of the first `count` bones that have this parent, in rising order.
spec fn are_children(list: [Int], bones: [Bone], parent: Int?, count: Int) -> Bool {
  require count <= bones.size

  (every i, bone in list {
    0 <= bone < count and bones[bone].parent == parent and every j in 0..i { list[j] < bone }
  }) and every bone in 0..count { bones[bone].parent != parent or list.has(bone) }
}

// Whether the bone is a root, or its parent has been reached.
spec fn is_due(bone: Bone, is_reached: [Bool]) -> Bool {
  parent = bone.parent else return true
  0 <= parent < is_reached.size and is_reached[parent]
}

// Whether each bone's ancestor exists, and a bone that wasn't reached has one that wasn't either.
spec fn stay_unreached(ancestors: [Int?], is_reached: [Bool]) -> Bool {
  ancestors.size == is_reached.size and every bone in 0..ancestors.size {
    if ancestors[bone] is some(ancestor) {
      0 <= ancestor < ancestors.size and (is_reached[bone] or not is_reached[ancestor])
    } else {
      is_reached[bone]
    }
  }
}

// The bone at place `i` of the order is at most `i` steps from a root.
proof fn rooted(bones: [Bone], order: [Int], i: Int, steps: Int) {
  require is_orderly(bones, order, order.size), 0 <= i < order.size, i <= steps
  decreases i
  claim has_root(bones, order[i], steps)

  if bones[order[i]].parent is some(parent) {
    prove every j in 0..i { has_root(bones, order[j], steps - 1) } by {
      rooted(bones, order, j, steps - 1)
    }
  }
}

// A bone that the search ends without reaching has a parent that it didn't reach, and so on
// forever.
proof fn rootless(bones: [Bone], is_reached: [Bool], bone: Int, steps: Int) {
  require is_reached.size == bones.size, 0 <= bone < bones.size, not is_reached[bone]
  require every other in 0..bones.size {
    if is_due(bones[other], is_reached) { is_reached[other] }
  }

  claim not has_root(bones, bone, steps)
}

proof fn spare_steps_change_nothing(bones: [Bone], pose: [Transform], bone: Int, steps: Int) {
  require pose.size == bones.size, 0 <= bone < bones.size, has_root(bones, bone, steps)
  claim identical(model.place(bones, pose, bone, steps + 1), model.place(bones, pose, bone, steps))

  if bones[bone].parent is some(parent) {
    spare_steps_change_nothing(bones, pose, parent, steps - 1)
  }
}

proof fn follows_its_parent(bones: [Bone], pose: [Transform], order: [Int], i: Int) {
  require pose.size == bones.size, is_parents_first(bones, order), 0 <= i < order.size
  claim if bones[order[i]].parent is some(parent) {
    identical(
      model.place(bones, pose, order[i], bones.size),
      model.place(bones, pose, parent, bones.size).times(model.normalized(pose[order[i]])),
    )
  }

  pigeonhole_in_range(order, bone => bone, 0, bones.size)
  rooted(bones, order, i, bones.size)
  if bones[order[i]].parent is some(parent) {
    spare_steps_change_nothing(bones, pose, parent, bones.size - 1)
  }
}
