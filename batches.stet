// Does what `mesh.standardize` does, for 16 vertices at a time and with no branches. It handles the
// usual vertex, which lists up to four bones and none of them twice.

part proofs/batches

import ./model
import ./proofs/shares as share_proofs {
  are_positive, are_weights, has_one_order, total_is_largest,
}
import ./records { Influence, WeightedVertex }

pub const batch_size = 16
pub const slot_count = 4

// A bone's number has to be below this, so that four of them fit in a key, which is then never
// all ones.
const no_bone: u32 = 0xffff

pub type Lane = Int where 0 <= it < batch_size

type Bones = [[u32; batch_size]; slot_count]
type Weights = [[F32; batch_size]; slot_count]

// Each array of 16 has an item for each vertex. Unused slots come last, and have a weight of 0.
pub type Batch {
  bones: Bones = [[no_bone; batch_size]; slot_count],
  pub readonly weights: Weights = [[0.0; batch_size]; slot_count],
  pub readonly heaviest: [u32; batch_size] = [0; batch_size],

  // The other fields mean nothing for a vertex that isn't usual.
  is_unusual: [u32; batch_size] = [0; batch_size],
}

pub inline fn Batch.new() -> Batch {
  claim every lane in 0..batch_size { result.is_empty(lane) }

  Batch {}
}

// The vertex has to have been checked.
internal inline fn Batch.put(edit self, lane: Lane, vertex: WeightedVertex) {
  proved require @is_empty(lane), are_weights(vertex.influences)
  claim @has_raw(lane, vertex.influences)
  claim every other in 0..batch_size { other == lane or @has_same(old self, other) }

  for slot, influence in vertex.influences {
    invariant every later in min(slot, slot_count)..slot_count {
      @bones[later][lane] == no_bone and @weights[later][lane] == 0.0
    }

    invariant fit(@slots(lane))
    invariant if @is_unusual[lane] == 0 {
      identical(
        model.used(@slots(lane)[..min(slot, slot_count)]),
        model.used(vertex.influences[..slot]),
      )
    }

    if slot >= slot_count or not (0 <= influence.bone < no_bone) {
      if influence.weight != 0.0 { @is_unusual[lane] = 1 }
      continue
    }

    (@bones[slot][lane], @weights[slot][lane]) = (u32(influence.bone), influence.weight)
  }
}

pub simd fn Batch.standardize(edit self) {
  claim every lane in 0..batch_size { @is_standardized_from(old self, lane) }

  var bones = @bones, weights = copy @weights
  clear_unused(edit bones, weights)

  // This is a sorting network.
  order_pair(edit bones, edit weights, 0, 1)
  order_pair(edit bones, edit weights, 2, 3)
  order_pair(edit bones, edit weights, 0, 2)
  order_pair(edit bones, edit weights, 1, 3)
  order_pair(edit bones, edit weights, 1, 2)

  mark_repeats(bones, edit @is_unusual)
  @weights = scaled_to_one(weights)
  (@bones, @heaviest) = (bones, heaviest_bones(bones, weights))

  prove every k in 0..batch_size { @is_standardized_from(old self, k) } by {
    sorted = column(bones, weights, k)
    prove identical(total_of(weights, k, slot_count), sum_of(sorted))

    if @is_usual(k) {
      lane_is_standardized((old self).slots(k), sorted, @slots(k), @heaviest[k])
    }
  }
}

inline fn clear_unused(edit bones: Bones, weights: Weights) {
  claim every k in 0..batch_size {
    identical(column(bones, weights, k), cleared(column(old bones, weights, k)))
  }

  for slot in 0..slot_count {
    for k in 0..batch_size {
      bones[slot][k] = if weights[slot][k] == 0.0 { no_bone } else { bones[slot][k] }
    }
  }
}

inline fn order_pair(edit bones: Bones, edit weights: Weights, a: Size, b: Size) {
  require a < b < slot_count
  claim every k in 0..batch_size {
    identical(column(bones, weights, k), ordered(column(old bones, old weights, k), a, b))
  }

  for k in 0..batch_size {
    invariant every lane in 0..batch_size {
      before = column(old bones, old weights, lane)
      identical(column(bones, weights, lane), if lane < k { ordered(before, a, b) } else { before })
    }

    is_swapped = bones[b][k] < bones[a][k]
    (first, second) = (weights[a][k], weights[b][k])
    weights[a][k] = if is_swapped { second } else { first }
    weights[b][k] = if is_swapped { first } else { second }
    (bones[a][k], bones[b][k]) = (min(bones[a][k], bones[b][k]), max(bones[a][k], bones[b][k]))
  }
}

inline fn mark_repeats(bones: Bones, edit is_unusual: [u32; batch_size]) {
  claim every k in 0..batch_size {
    if is_unusual[k] == 0 {
      (old is_unusual)[k] == 0 and every slot in 1..slot_count {
        bones[slot][k] != bones[slot - 1][k] or bones[slot][k] == no_bone
      }
    }
  }

  for slot in 1..slot_count {
    for k in 0..batch_size {
      is_repeat = (bones[slot][k] == bones[slot - 1][k]) & (bones[slot][k] != no_bone)
      is_unusual[k] |= if is_repeat { 1 } else { 0 }
    }
  }
}

inline fn scaled_to_one(weights: Weights) -> Weights {
  claim every k in 0..batch_size {
    every slot in 0..slot_count {
      identical(result[slot][k], F32(F64(weights[slot][k]) / total_of(weights, k, slot_count)))
    }
  }

  var total = [0.0; batch_size]
  for slot in 0..slot_count {
    invariant every k in 0..batch_size { identical(total[k], total_of(weights, k, slot)) }

    for k in 0..batch_size { total[k] += F64(weights[slot][k]) }
  }

  var shares = [[F32(0); batch_size]; slot_count]
  for slot in 0..slot_count {
    for k in 0..batch_size { shares[slot][k] = F32(F64(weights[slot][k]) / total[k]) }
  }

  shares
}

inline fn heaviest_bones(bones: Bones, weights: Weights) -> [u32; batch_size] {
  claim every k in 0..batch_size {
    result[k] == best_of(column(bones, weights, k), slot_count).bone
  }

  var heaviest = bones[0], most = [F32(0); batch_size]
  for slot in 0..slot_count {
    for k in 0..batch_size {
      weight = weights[slot][k]
      heaviest[k] = if weight > most[k] { bones[slot][k] } else { heaviest[k] }
      most[k] = if weight > most[k] { weight } else { most[k] }
    }
  }

  heaviest
}

pub inline fn Batch.is_usual(self, lane: Lane) -> Bool { @is_unusual[lane] == 0 }

// Returns a number that two usual vertices have in common just if they have the same bones.
pub inline fn Batch.key(self, lane: Lane) -> u64 {
  claim if @is_filled(lane) {
    result != u64.max_value() and bones_in(result) == @shares(lane).map(share => share.bone)
  }

  var key: u64 = 0
  for slot in 0..slot_count { key = (key <<% 16) | u64(@bones[slot][lane]) }
  prove if @is_filled(lane) {
    every slot in 0..slot_count { bone_in(key, slot) == @bones[slot][lane] }
  }

  key
}

// Replaces `shares` with what `mesh.standardize` would give for a usual vertex.
pub fn Batch.get(self, lane: Lane, edit shares: List<Influence>) {
  claim if @is_filled(lane) { identical(shares, @shares(lane)) }

  shares.clear()
  for slot in 0..slot_count {
    if @bones[slot][lane] == no_bone { break }
    shares.push(Influence { bone: @bones[slot][lane], weight: @weights[slot][lane] })
  }
}
