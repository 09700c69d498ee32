// What's true of the shares that the model gives a vertex.

import ../model {
  heaviest, inserted, is_before, leader, merged, on_bone, shares, sorted, total, used,
  weighted_bones,
}
import ../records { Influence }

pub spec fn are_positive(influences: [Influence]) -> Bool {
  every influence in influences { influence.weight > 0.0 and model.is_finite(influence.weight) }
}

pub spec fn are_weights(influences: [Influence]) -> Bool {
  every influence in influences {
    influence.weight >= 0.0 and model.is_finite(influence.weight)
  }
}

pub spec fn is_in_order(listed: [Influence]) -> Bool {
  every j in 0..listed.size {
    every i in 0..j { not is_before(listed[j], listed[i]) }
  }
}

// There's at least one share, each is from 0 to 1, and their bones rise.
pub spec fn are_shares(list: [Influence]) -> Bool {
  list.size > 0 and every j, share in list {
    0.0 <= share.weight <= 1.0 and every i in 0..j { list[i].bone < share.bone }
  }
}

proof fn inserting_sorts(listed: [Influence], new: Influence) {
  require are_positive(listed), are_positive([new]), is_in_order(listed)
  claim is_permutation(inserted(listed, new), listed + [new])
  claim is_in_order(inserted(listed, new))

  if listed.size > 0 { inserting_sorts(listed[..listed.size - 1], new) }
}

pub proof fn sorting_sorts(influences: [Influence]) {
  require are_positive(influences)
  claim is_permutation(sorted(influences), influences)
  claim is_in_order(sorted(influences)), are_positive(sorted(influences))

  if influences.last() is some(last) {
    sorting_sorts(influences[..influences.size - 1])
    inserting_sorts(sorted(influences[..influences.size - 1]), last)
  }
}

// Any way of sorting gives the model's order.
pub proof fn has_one_order(listed: [Influence], influences: [Influence]) {
  require are_positive(influences), is_permutation(listed, influences), is_in_order(listed)
  claim identical(listed, sorted(influences))

  sorting_sorts(influences)
  permutation_sorted(listed, sorted(influences), (a, b) => is_before(a, b))
}

// No sum of F32s passes 1e59, since adding one to so large an F64 changes nothing.
proof fn adding_keeps_order(part: F64, whole: F64, weight: F32) {
  require 0.0 <= part <= whole <= 1e59, weight > 0.0, model.is_finite(weight)
  claim 0.0 <= part + F64(weight) <= whole + F64(weight)
  claim whole <= whole + F64(weight)
  claim 1e-46 <= whole + F64(weight)
  claim whole + F64(weight) <= 1e59
}

pub proof fn total_is_largest(listed: [Influence], count: Int, bone: Int) {
  require are_positive(listed), 0 <= count <= listed.size
  claim 0.0 <= total(on_bone(listed[..count], bone)) <= total(listed) <= 1e59
  claim if listed.size > 0 { total(listed) >= 1e-46 }

  if listed.last() is some(last) {
    rest = listed[..listed.size - 1]
    part = on_bone(rest[..min(count, rest.size)], bone)
    total_is_largest(rest, min(count, rest.size), bone)
    adding_keeps_order(total(part), total(rest), last.weight)
    is_added = count == listed.size and last.bone == bone
    prove identical(on_bone(listed[..count], bone), if is_added { part + [last] } else { part })
  }
}

proof fn merging_keeps_bones(listed: [Influence], count: Int) {
  require are_positive(listed), is_in_order(listed), 0 <= count <= listed.size

  spec done = merged(listed, count)

  claim every j, share in done {
    0.0 <= share.weight <= 1.0 and every i in 0..j { done[i].bone < share.bone }
  }

  claim every share in done {
    any i in 0..count { listed[i].bone == share.bone }
  }

  claim every share in done { count == listed.size or share.bone < listed[count].bone }
  claim every i in 0..count {
    (count < listed.size and listed[i].bone == listed[count].bone)
      or any share in done { share.bone == listed[i].bone }
  }

  if count > 0 {
    merging_keeps_bones(listed, count - 1)
    total_is_largest(listed, count, listed[count - 1].bone)
  }
}

// Each bone that has any weight gets a share, however many there are, and no other bone does.
pub proof fn no_bone_is_lost(influences: [Influence]) {
  require are_weights(influences), any influence in influences { influence.weight > 0.0 }
  claim are_shares(shares(influences))
  claim every influence in influences {
    if influence.weight > 0.0 {
      any share in shares(influences) { share.bone == influence.bone }
    }
  }

  claim every share in shares(influences) {
    any influence in influences { influence.weight > 0.0 and influence.bone == share.bone }
  }

  sorting_sorts(used(influences))
  listed = sorted(used(influences))
  permutation_has_same_items(listed, used(influences))
  merging_keeps_bones(listed, listed.size)
}

proof fn weighted_bones_are_listed_once(influences: [Influence]) {
  spec bones = weighted_bones(influences)

  claim bones.all_distinct(bone => bone)
  claim every influence in influences {
    if influence.weight > 0.0 { bones.has(influence.bone) }
  }

  claim every bone in bones {
    any influence in influences { influence.weight > 0.0 and influence.bone == bone }
  }

  if influences.size > 0 {
    weighted_bones_are_listed_once(influences[..influences.size - 1])
  }
}

// Counting the shares counts the bones, even those whose shares round to 0.
pub proof fn one_share_for_each_bone(influences: [Influence]) {
  require are_weights(influences), any influence in influences { influence.weight > 0.0 }
  claim shares(influences).size == weighted_bones(influences).size

  no_bone_is_lost(influences)
  weighted_bones_are_listed_once(influences)
  pigeonhole(shares(influences), share => share.bone, weighted_bones(influences))
  pigeonhole(weighted_bones(influences), bone => bone, shares(influences).map(share => share.bone))
}

proof fn leader_is_listed(listed: [Influence], count: Int) {
  require are_positive(listed), 1 <= count <= listed.size
  claim any influence in listed { influence.bone == leader(listed, count).bone }

  if count > 1 { leader_is_listed(listed, count - 1) }
}

pub proof fn heaviest_has_weight(influences: [Influence]) {
  require are_weights(influences), any influence in influences { influence.weight > 0.0 }
  claim any influence in influences {
    influence.weight > 0.0 and influence.bone == heaviest(influences).bone
  }

  sorting_sorts(used(influences))
  listed = sorted(used(influences))
  leader_is_listed(listed, listed.size)
}
