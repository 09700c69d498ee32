// Why a lane of a batch ends up with the shares that the model gives its vertex.

part of batches

// One lane's bones and weights.
type Slots = [Influence; slot_count]

spec fn column(bones: Bones, weights: Weights, lane: Int) -> Slots {
  require 0 <= lane < batch_size

  [
    Influence { bone: bones[0][lane], weight: weights[0][lane] },
    Influence { bone: bones[1][lane], weight: weights[1][lane] },
    Influence { bone: bones[2][lane], weight: weights[2][lane] },
    Influence { bone: bones[3][lane], weight: weights[3][lane] },
  ]
}

spec fn Batch.slots(self, lane: Int) -> Slots {
  require 0 <= lane < batch_size

  column(@bones, @weights, lane)
}

pub spec fn Batch.is_empty(self, lane: Int) -> Bool {
  require 0 <= lane < batch_size

  every slot in 0..slot_count {
    @bones[slot][lane] == no_bone and @weights[slot][lane] == 0.0
  }
}

pub spec fn Batch.has_same(self, other: Batch, lane: Int) -> Bool {
  require 0 <= lane < batch_size

  identical(@slots(lane), other.slots(lane)) and @is_unusual[lane] == other.is_unusual[lane]
}

spec fn fit(slots: [Influence]) -> Bool {
  are_weights(slots) and every slot in slots { slot.weight == 0.0 or 0 <= slot.bone < no_bone }
}

pub spec fn Batch.has_raw(self, lane: Int, influences: [Influence]) -> Bool {
  require 0 <= lane < batch_size

  fit(@slots(lane))
    and if @is_unusual[lane] == 0 { identical(model.used(@slots(lane)), model.used(influences)) }
}

// The bones that a key stands for.
pub spec fn bones_in(key: u64) -> [Int] {
  all = [bone_in(key, 0), bone_in(key, 1), bone_in(key, 2), bone_in(key, 3)]
  all[
    ..Int(all[0] != no_bone)
      + Int(all[1] != no_bone)
      + Int(all[2] != no_bone)
      + Int(all[3] != no_bone)
  ]
}

spec fn bone_in(key: u64, slot: Int) -> Int {
  match slot {
    0 => Int(key >> 48)
    1 => Int((key >> 32) & 0xffff)
    2 => Int((key >> 16) & 0xffff)
    else => Int(key & 0xffff)
  }
}

// The slots have the shares, and then no more bones.
spec fn hold(slots: Slots, shares: [Influence]) -> Bool {
  1 <= shares.size <= slot_count and every i, slot in slots {
    if i < shares.size {
      identical(slot, shares[i]) and 0 <= slot.bone < no_bone
    } else {
      slot.bone == no_bone
    }
  }
}

spec fn is_standardized(raw: Slots, slots: Slots, heaviest: Int) -> Bool {
  opaque
  if fit(raw) and model.used(raw).size > 0 {
    hold(slots, model.shares(raw)) and heaviest == model.heaviest(raw).bone
  }
}

pub spec fn Batch.is_standardized_from(self, raw: Batch, lane: Int) -> Bool {
  require 0 <= lane < batch_size

  if @is_unusual[lane] == 0 {
    raw.is_unusual[lane] == 0 and is_standardized(raw.slots(lane), @slots(lane), @heaviest[lane])
  }
}

// The lane has at least one bone, and its unused slots come last.
pub spec fn Batch.is_filled(self, lane: Int) -> Bool {
  require 0 <= lane < batch_size

  count = used_count(@slots(lane))
  count > 0 and every slot in 0..slot_count {
    if slot < count { @bones[slot][lane] < no_bone } else { @bones[slot][lane] == no_bone }
  }
}

pub spec fn Batch.shares(self, lane: Int) -> [Influence] {
  require 0 <= lane < batch_size

  @slots(lane)[..used_count(@slots(lane))]
}

// If the lane is usual, it has the shares and the heaviest bone of these influences.
pub spec fn Batch.has_shares(self, lane: Int, influences: [Influence]) -> Bool {
  require 0 <= lane < batch_size

  shares = model.shares(influences)
  if @is_unusual[lane] == 0 {
    @is_filled(lane)
      and identical(@shares(lane), shares)
      and @heaviest[lane] == model.heaviest(influences).bone
      and shares.size <= slot_count
      and every slot, share in shares { identical(@weights[slot][lane], share.weight) }
  }
}

pub proof fn gets_its_shares(raw: Batch, batch: Batch, lane: Int, influences: [Influence]) {
  require 0 <= lane < batch_size,
    raw.has_raw(lane, influences),
    batch.is_standardized_from(raw, lane)
  require any influence in influences { influence.weight > 0.0 }
  claim batch.has_shares(lane, influences)
}

spec fn cleared(slots: Slots) -> Slots {
  [clear(slots[0]), clear(slots[1]), clear(slots[2]), clear(slots[3])]
}

spec fn clear(slot: Influence) -> Influence {
  Influence { bone: if slot.weight == 0.0 { no_bone } else { slot.bone }, weight: slot.weight }
}

spec fn ordered(slots: Slots, a: Int, b: Int) -> Slots {
  require 0 <= a < b < slot_count

  var after = slots
  if slots[b].bone < slots[a].bone { (after[a], after[b]) = (slots[b], slots[a]) }
  after
}

spec fn network(slots: Slots) -> Slots {
  ordered(ordered(ordered(ordered(ordered(slots, 0, 1), 2, 3), 0, 2), 1, 3), 1, 2)
}

spec fn total_of(weights: Weights, lane: Int, count: Int) -> F64 {
  require 0 <= lane < batch_size, 0 <= count <= slot_count

  if count == 0 {
    0.0
  } else {
    total_of(weights, lane, count - 1) + F64(weights[count - 1][lane])
  }
}

spec fn best_of(slots: Slots, count: Int) -> Influence {
  require 0 <= count <= slot_count

  if count == 0 { return Influence { bone: slots[0].bone, weight: 0.0 } }
  best = best_of(slots, count - 1)
  if slots[count - 1].weight > best.weight { slots[count - 1] } else { best }
}

spec fn is_cleared(slots: Slots) -> Bool {
  fit(slots) and every slot in slots { slot.weight != 0.0 or slot.bone == no_bone }
}

proof fn ordering_permutes(slots: Slots, a: Int, b: Int) {
  require 0 <= a < b < slot_count
  claim is_permutation(ordered(slots, a, b), slots)
}

proof fn network_sorts(slots: Slots) {
  claim is_permutation(network(slots), slots)
  claim network(slots)[0].bone
    <= network(slots)[1].bone
    <= network(slots)[2].bone
    <= network(slots)[3].bone

  first = ordered(slots, 0, 1)
  second = ordered(first, 2, 3)
  third = ordered(second, 0, 2)
  fourth = ordered(third, 1, 3)
  ordering_permutes(slots, 0, 1)
  ordering_permutes(first, 2, 3)
  ordering_permutes(second, 0, 2)
  ordering_permutes(third, 1, 3)
  ordering_permutes(fourth, 1, 2)
}

proof fn clearing_keeps_used(raw: Slots) {
  claim identical(model.used(cleared(raw)), model.used(raw))

  prove every n in 0..=slot_count {
    identical(model.used(cleared(raw)[..n]), model.used(raw[..n]))
  }
}

proof fn adding_to_zero(weight: F32) {
  require weight > 0.0
  claim identical(0.0 + F64(weight), F64(weight))
}

proof fn adding_zero(total: F64, weight: F32) {
  require weight == 0.0, 1e-46 <= total <= 1e59
  claim identical(total + F64(weight), total)
}

// Where no bone is listed twice, there's nothing to merge.
proof fn merging_only_scales(listed: [Influence], count: Int) {
  require are_positive(listed), 0 <= count <= listed.size
  require every j in 0..listed.size {
    every i in 0..j { listed[i].bone < listed[j].bone }
  }

  claim model.merged(listed, count).size == count
  claim every i in 0..count {
    identical(model.merged(listed, count)[i], Influence {
      bone: listed[i].bone,
      weight: F32(F64(listed[i].weight) / model.total(listed)),
    })
  }

  if count > 0 {
    merging_only_scales(listed, count - 1)
    adding_to_zero(listed[count - 1].weight)
  }
}

spec fn sum_of(slots: Slots) -> F64 {
  0.0 + F64(slots[0].weight) + F64(slots[1].weight) + F64(slots[2].weight) + F64(slots[3].weight)
}

// The first `count` slots are used, and their bones rise.
spec fn is_tidy(slots: Slots, count: Int) -> Bool {
  1 <= count <= slot_count and every i, slot in slots {
    if i < count {
      slot.weight > 0.0
        and model.is_finite(slot.weight)
        and 0 <= slot.bone < no_bone
        and every h in 0..i { slots[h].bone < slot.bone }
    } else {
      slot.weight == 0.0 and slot.bone == no_bone
    }
  }
}

spec fn used_count(slots: Slots) -> Int {
  Int(slots[0].bone != no_bone)
    + Int(slots[1].bone != no_bone)
    + Int(slots[2].bone != no_bone)
    + Int(slots[3].bone != no_bone)
}

spec fn has_no_repeat(slots: Slots) -> Bool {
  every i in 1..slot_count {
    slots[i].bone != slots[i - 1].bone or slots[i].bone == no_bone
  }
}

proof fn sorting_tidies(raw: Slots, sorted: Slots) {
  require fit(raw),
    model.used(raw).size > 0,
    identical(sorted, network(cleared(raw))),
    has_no_repeat(sorted)
  claim is_tidy(sorted, used_count(sorted))
  claim identical(sorted[..used_count(sorted)], model.sorted(model.used(raw)))

  network_sorts(cleared(raw))
  clearing_keeps_used(raw)
  prove is_cleared(cleared(raw))
  permutation_has_same_items(sorted, cleared(raw))
  prove is_cleared(sorted)
  permutation_filter(sorted, cleared(raw), influence => influence.weight != 0.0)
  prove is_permutation(model.used(sorted), model.used(raw))
  prove model.used(sorted).size > 0
  prove is_tidy(sorted, used_count(sorted))
  prove model.used(sorted[used_count(sorted)..]).size == 0
  prove identical(model.used(sorted[..used_count(sorted)]), sorted[..used_count(sorted)])
  prove identical(model.used(sorted), sorted[..used_count(sorted)])
  has_one_order(sorted[..used_count(sorted)], model.used(raw))
}

proof fn unused_slots_add_nothing(slots: Slots, count: Int) {
  require is_tidy(slots, count)
  claim identical(sum_of(slots), model.total(slots[..count])), 1e-46 <= sum_of(slots) <= 1e59

  prove identical(model.total(slots[..1]), 0.0 + F64(slots[0].weight))
  prove identical(model.total(slots[..2]), model.total(slots[..1]) + F64(slots[1].weight))
  prove identical(model.total(slots[..3]), model.total(slots[..2]) + F64(slots[2].weight))
  prove identical(model.total(slots[..4]), model.total(slots[..3]) + F64(slots[3].weight))

  // This project's proof manages without the next two steps, but the stricter one in a program that
  // imports the package doesn't. The first bounds the sum.
  total_is_largest(slots[..count], 0, 0)

  // An unused slot leaves the sum's bits as they are.
  prove every i in count..slot_count {
    identical(model.total(slots[..count]) + F64(slots[i].weight), model.total(slots[..count]))
  } by {
    adding_zero(model.total(slots[..count]), slots[i].weight)
  }
}

proof fn widening_keeps_order(a: F32, b: F32) {
  require model.is_finite(a), model.is_finite(b)
  claim (a > b) == (F64(a) > F64(b))
}

proof fn best_is_heaviest(slots: Slots, used: Int, count: Int) {
  require is_tidy(slots, used), 1 <= count <= slot_count

  spec leader = model.leader(slots[..used], min(count, used))
  claim best_of(slots, count).bone == leader.bone,
    F64(best_of(slots, count).weight) == leader.weight,
    leader.weight > 0.0

  if count > 1 { best_is_heaviest(slots, used, count - 1) }
  if count <= used {
    (listed, last) = (slots[..used], slots[count - 1])
    prove model.on_bone(listed[..count - 1], last.bone).size == 0
    adding_to_zero(last.weight)
    prove identical(model.total(model.on_bone(listed[..count], last.bone)), F64(last.weight))
    widening_keeps_order(last.weight, best_of(slots, count - 1).weight)
  }
}

proof fn lane_is_standardized(raw: Slots, sorted: Slots, slots: Slots, heaviest: Int) {
  require identical(sorted, network(cleared(raw))), has_no_repeat(sorted)
  require every i in 0..slot_count {
    slots[i].bone == sorted[i].bone
      and identical(slots[i].weight, F32(F64(sorted[i].weight) / sum_of(sorted)))
  }

  require heaviest == best_of(sorted, slot_count).bone
  claim is_standardized(raw, slots, heaviest)

  if fit(raw) and model.used(raw).size > 0 {
    count = used_count(sorted)
    sorting_tidies(raw, sorted)
    unused_slots_add_nothing(sorted, count)
    merging_only_scales(sorted[..count], count)
    best_is_heaviest(sorted, count, slot_count)
  }
}
