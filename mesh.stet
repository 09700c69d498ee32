// The caller's vertices, and how their weights are checked and put in a standard form.

import vectors { Vec3, vec3 }
import ./model
import ./problem { Problem, is_in_range, max_bones_per_vertex }
import ./proofs/shares as share_proofs {
  are_positive, are_weights, has_one_order, one_share_for_each_bone,
}
import ./records { Influence, WeightedVertex }

// The vertices that a skeleton with this many bones should accept.
pub spec fn is_valid(vertex: WeightedVertex, bone_count: Int) -> Bool {
  is_well_formed(vertex, bone_count) and are_few_enough(vertex.influences)
}

// All that a vertex has to be, apart from the limit on its bones.
pub spec fn is_well_formed(vertex: WeightedVertex, bone_count: Int) -> Bool {
  [vertex.position, vertex.normal].all(
    v => v.x.abs() <= 1e18 and v.y.abs() <= 1e18 and v.z.abs() <= 1e18
  )
    and (any influence in vertex.influences { influence.weight > 0.0 })
    and every influence in vertex.influences {
      model.is_finite(influence.weight)
        and influence.weight >= 0.0
        and (influence.weight == 0.0 or 0 <= influence.bone < bone_count)
    }
}

pub spec fn are_few_enough(influences: [Influence]) -> Bool {
  model.weighted_bones(influences).size <= 256
}

// `index` is the vertex's place in the mesh, which a failure names. This leaves the limit on its
// bones to `standardize`, which counts them anyway.
pub inline fn check(vertex: WeightedVertex, index: Int, bone_count: Size) fails Problem {
  claim succeeds == is_well_formed(vertex, bone_count)

  if not is_in_range(vertex.position) or not is_in_range(vertex.normal) { fail :bad_vertex(index) }

  var is_weighted = false
  for influence in vertex.influences {
    if 0.0 < influence.weight < F32.infinity() {
      if not (0 <= influence.bone < bone_count) { fail :unknown_bone(index) }
      is_weighted = true
    } else if influence.weight != 0.0 {
      // Exporters fill unused slots with a weight of 0, and with any bone at all.
      fail :bad_weight(index)
    }
  }

  if not is_weighted { fail :unweighted(index) }
}

// Replaces `shares` with each of a checked vertex's bones once, in rising order, with weights that
// add up to 1. Returns the heaviest bone, or the lowest of those that tie. The shares can't tell
// which that is, since rounding can make two of them equal. Fails if there are too many bones, and
// names the vertex by `index`.
internal fn standardize(influences: [Influence], index: Int, edit shares: List<Influence>) -> Int
    fails Problem {
  proved require are_weights(influences), any influence in influences { influence.weight > 0.0 }
  claim succeeds == are_few_enough(influences)
  claim if succeeds {
    identical(shares, model.shares(influences)) and result == model.heaviest(influences).bone
  }

  shares.clear()
  for influence in influences {
    if influence.weight != 0.0 { shares.push(influence) }
  }

  // Sorting by weight too makes the sums round alike, whatever order the caller used.
  shares.sort_with((a, b) => a.bone < b.bone or (a.bone == b.bone and a.weight < b.weight))
  spec listed = shares
  proof has_one_order(listed, model.used(influences))

  // An F64 holds any sum of F32s without overflowing.
  var total = 0.0
  for i, share in shares {
    invariant identical(total, model.total(listed[..i]))

    total += F64(share.weight)
  }

  var kept = 0, sum = 0.0, heaviest = 0, most = 0.0
  for i in 0..shares.size {
    invariant every k in i..listed.size { identical(shares[k], listed[k]) }
    invariant identical(shares[..kept], model.merged(listed, i))
    invariant identical(model.leader(listed, i), model.Load { bone: heaviest, weight: most })
    invariant if i < listed.size {
      identical(sum, model.total(model.on_bone(listed[..i], listed[i].bone)))
    }

    sum += F64(shares[i].weight)

    // This influence joins the earlier ones on its bone.
    prove identical(
      model.on_bone(listed[..i + 1], listed[i].bone),
      model.on_bone(listed[..i], listed[i].bone) + [listed[i]],
    )
    if sum > most { (heaviest, most) = (shares[i].bone, sum) }
    if i + 1 < shares.size and shares[i + 1].bone == shares[i].bone { continue }
    prove if i + 1 < listed.size { model.on_bone(listed[..i + 1], listed[i + 1].bone).size == 0 }
    shares[kept] = Influence { bone: shares[i].bone, weight: F32(sum / total) }
    (kept, sum) = (kept + 1, 0.0)
  }

  proof one_share_for_each_bone(influences)
  if kept > max_bones_per_vertex { fail :too_many_bones(index) }

  shares.truncate(kept)
  heaviest
}
