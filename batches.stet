// Does what `mesh.standardize` and `mesh.heaviest` do, for 16 vertices at a time and with no
// branches. It handles the usual vertex, which lists up to four bones and none of them twice.

import ./mesh { Influence, WeightedVertex }

pub const batch_size = 16
pub const slot_count = 4

// A bone's number has to be below this, so that four of them fit in a key, which is then never
// all ones.
const no_bone: u32 = 0xffff

// Each array of 16 has an item for each vertex. Unused slots come last, and have a weight of 0.
pub type Batch {
  bones: [[u32; batch_size]; slot_count] = [[no_bone; batch_size]; slot_count],
  pub readonly weights: [[F32; batch_size]; slot_count] = [[0.0; batch_size]; slot_count],
  pub readonly heaviest: [u32; batch_size] = [0; batch_size],

  // The other fields mean nothing for a vertex that isn't usual.
  is_unusual: [u32; batch_size] = [0; batch_size],
}

pub inline fn Batch.new() -> Batch { Batch {} }

// The vertex has to have been checked.
pub inline fn Batch.put(edit self, lane: Size, vertex: WeightedVertex) {
  for slot, influence in vertex.influences {
    if slot >= slot_count or not (0 <= influence.bone < no_bone) {
      if influence.weight != 0.0 { @is_unusual[lane] = 1 }
      continue
    }

    (@bones[slot][lane], @weights[slot][lane]) = (u32(influence.bone), influence.weight)
  }
}

pub simd fn Batch.standardize(edit self) {
  var bones = @bones, weights = copy @weights
  for slot in 0..slot_count {
    for k in 0..batch_size {
      bones[slot][k] = if weights[slot][k] == 0.0 { no_bone } else { bones[slot][k] }
    }
  }

  // This is a sorting network.
  order_pair(edit bones, edit weights, 0, 1)
  order_pair(edit bones, edit weights, 2, 3)
  order_pair(edit bones, edit weights, 0, 2)
  order_pair(edit bones, edit weights, 1, 3)
  order_pair(edit bones, edit weights, 1, 2)

  for slot in 1..slot_count {
    for k in 0..batch_size {
      is_repeat = (bones[slot][k] == bones[slot - 1][k]) & (bones[slot][k] != no_bone)
      @is_unusual[k] |= if is_repeat { 1 } else { 0 }
    }
  }

  var total = [0.0; batch_size]
  for slot in 0..slot_count {
    for k in 0..batch_size { total[k] += F64(weights[slot][k]) }
  }

  var heaviest = bones[0], most = [F32(0); batch_size]
  for slot in 0..slot_count {
    for k in 0..batch_size {
      share = F32(F64(weights[slot][k]) / total[k])
      @weights[slot][k] = share
      heaviest[k] = if share > most[k] { bones[slot][k] } else { heaviest[k] }
      most[k] = if share > most[k] { share } else { most[k] }
    }
  }

  (@bones, @heaviest) = (bones, heaviest)
}

inline fn order_pair(
  edit bones: [[u32; batch_size]; slot_count],
  edit weights: [[F32; batch_size]; slot_count],
  a: Size,
  b: Size,
) {
  for k in 0..batch_size {
    is_swapped = bones[b][k] < bones[a][k]
    (first, second) = (weights[a][k], weights[b][k])
    weights[a][k] = if is_swapped { second } else { first }
    weights[b][k] = if is_swapped { first } else { second }
    (bones[a][k], bones[b][k]) = (min(bones[a][k], bones[b][k]), max(bones[a][k], bones[b][k]))
  }
}

pub inline fn Batch.is_usual(self, lane: Size) -> Bool { @is_unusual[lane] == 0 }

// Returns a number that two usual vertices have in common just if they have the same bones.
pub inline fn Batch.key(self, lane: Size) -> u64 {
  var key: u64 = 0
  for slot in 0..slot_count { key = (key <<% 16) | u64(@bones[slot][lane]) }
  key
}

// Replaces `shares` with what `mesh.standardize` would give for a usual vertex.
pub fn Batch.get(self, lane: Size, edit shares: List<Influence>) {
  shares.clear()
  for slot in 0..slot_count {
    if @bones[slot][lane] == no_bone { break }
    shares.push(Influence { bone: @bones[slot][lane], weight: @weights[slot][lane] })
  }
}
