// The vector code, which blends, normalizes and transforms a block of vertices at a time.
//
// Its results equal those of model.stet and tests/plain.stet exactly, so all three have to do the
// same operations in the same order.

part proofs/kernel

import vectors { Vec3, vec3 }
import ./blocks { Blocks, Row, Section, Targets, lanes, nearby, reach_all }
import ./dual_quat { DualQuat }
import ./model { Motion }
import ./records { Vertex }

// `shape` has each block's vertices as they are before the bones move them. `palette` has the
// pose's dual quaternion for each link, with its sign already settled.
internal simd fn deform_section(
  section: Section,
  shape: [[Row; 6]],
  palette: [DualQuat],
  edit out: [Vertex],
) {
  require section.link_count <= palette.size, section.size == out.size
  require shape.size == section.blocks.rest.size
  proved require section.blocks.have_shape(out.size),
    section.blocks.link_numbers.size == section.blocks.term_links.size
  proved require reach_all(section.blocks.targets, out.size)
  claim every place, vertex in out { is_result(section.blocks, shape, palette, place, vertex) }

  blocks = section.blocks
  var end = blocks.term_starts[1]
  var moved = transform(blend(blocks.weights[..end], blocks.link_numbers[..end], palette), shape[0])

  // A block is stored after the next one is blended, so that its stores needn't wait for it.
  for block in 1..blocks.rest.size {
    invariant end == blocks.term_starts[block],
      are_results(moved, blocks, shape, palette, block - 1)
    invariant are_blocks_stored(out, blocks, shape, palette, block - 1)

    if section.is_scattered {
      prefetch_targets(blocks.targets[block], out)
    } else {
      prefetch_run(block * lanes + nearby, out)
    }

    start = end
    end = blocks.term_starts[block + 1]
    sum = blend(blocks.weights[start..end], blocks.link_numbers[start..end], palette)
    scatter(moved, blocks.targets[block - 1], edit out)
    moved = transform(sum, shape[block])
  }

  scatter(moved, blocks.targets[blocks.targets.size - 1], edit out)
}

// The processor can't guess where results will go, and a store that misses holds up all the rest.
inline fn prefetch_targets(targets: Targets, out: [Vertex]) {
  for k in 0..lanes { out.prefetch(targets[k]) }
}

// Where the output is written roughly in order, it's enough to ask for a block's worth of it. A
// prefetch may be out of range, so this counts in F32s, to ask for each cache line just once.
inline fn prefetch_run(start: Size, out: [Vertex]) {
  for line in 0..6 { out[0].parts.prefetch(6 * start + line * lanes) }
}

// Returns a row for each part of the vertices' weighted sums. The first four terms are written out,
// since most blocks have no more, and a loop would add a third to their instructions.
inline fn blend(weights: [Row], link_numbers: [u32], palette: [DualQuat]) -> [Row; 8] {
  proved require weights.size > 0,
    link_numbers.size == weights.size,
    every number in link_numbers { number < palette.size }
  claim are_sums(result, weights, link_numbers, palette, weights.size)

  var sum = [[F32(0); lanes]; 8]
  add_term(edit sum, weights[0], palette[link_numbers[0]])
  if weights.size == 1 { return sum }
  add_term(edit sum, weights[1], palette[link_numbers[1]])
  if weights.size == 2 { return sum }
  add_term(edit sum, weights[2], palette[link_numbers[2]])
  if weights.size == 3 { return sum }
  add_term(edit sum, weights[3], palette[link_numbers[3]])
  for term in 4..weights.size {
    add_term(edit sum, weights[term], palette[link_numbers[term]])
  }

  sum
}

inline fn add_term(edit sum: [Row; 8], weights: Row, bone: DualQuat) {
  claim every k in 0..lanes {
    identical(motion_in(sum, k), model.plus(motion_in(old sum, k), weights[k], bone.parts))
  }

  for part in 0..8 {
    for k in 0..lanes {
      sum[part][k] = weights[k].mul_add(bone.parts[part], sum[part][k])
    }
  }
}

// Every product here has two factors from the sum, so dividing by its squared length normalizes it,
// with no square root. That length is at least the heaviest bone's weight less 1e-6, since no other
// bone points away from that one by more than that.
inline fn transform(sum: [Row; 8], shape: [Row; 6]) -> [Row; 6] {
  claim every k in 0..lanes {
    identical(vertex_in(result, k), carried_in(motion_in(sum, k), shape, k))
  }

  var moved = [[F32(0); lanes]; 6]
  for k in 0..lanes {
    invariant every done in 0..k {
      identical(vertex_in(moved, done), carried_in(motion_in(sum, done), shape, done))
    }

    (axis, w) = (vec3(sum[0][k], sum[1][k], sum[2][k]), sum[3][k])
    (dual, dual_w) = (vec3(sum[4][k], sum[5][k], sum[6][k]), sum[7][k])
    scale = 2.0 / w.mul_add(w, axis.z.mul_add(axis.z, axis.y.mul_add(axis.y, axis.x * axis.x)))

    position = vec3(shape[0][k], shape[1][k], shape[2][k])
    lever = cross_add(axis, position, scale_add(position, w, dual))
    shift = cross_add(axis, lever, scale_add(dual, w, -(axis * dual_w)))
    p = scale_add(shift, scale, position)

    normal = vec3(shape[3][k], shape[4][k], shape[5][k])
    turn = cross_add(axis, cross_add(axis, normal, normal * w), Vec3<F32>.zero())
    n = scale_add(turn, scale, normal)

    (moved[0][k], moved[1][k], moved[2][k]) = (p.x, p.y, p.z)
    (moved[3][k], moved[4][k], moved[5][k]) = (n.x, n.y, n.z)
  }

  moved
}

// Returns `v * factor + plus`.
inline fn scale_add(v: Vec3<F32>, factor: F32, plus: Vec3<F32>) -> Vec3<F32> {
  vec3(v.x.mul_add(factor, plus.x), v.y.mul_add(factor, plus.y), v.z.mul_add(factor, plus.z))
}

// Returns `a.cross(b) + plus`.
inline fn cross_add(a: Vec3<F32>, b: Vec3<F32>, plus: Vec3<F32>) -> Vec3<F32> {
  vec3(
    a.y.mul_add(b.z, (-a.z).mul_add(b.y, plus.x)),
    a.z.mul_add(b.x, (-a.x).mul_add(b.z, plus.y)),
    a.x.mul_add(b.y, (-a.y).mul_add(b.x, plus.z)),
  )
}

// Storing the numbers one by one would take longer than computing them. So this interleaves the
// rows first, and then writes each vertex with two stores.
inline fn scatter(moved: [Row; 6], targets: Targets, edit out: [Vertex]) {
  proved require every target in targets { target < out.size }
  claim are_lanes_stored(out, old out, moved, targets, lanes)

  var fours = [F32(0); 4 * lanes], twos = [F32(0); 2 * lanes]
  for k in 0..lanes {
    invariant every done in 0..k {
      identical(interleaved(fours, twos, done), vertex_in(moved, done))
    }

    for part in 0..4 { fours[4 * k + part] = moved[part][k] }
    for part in 0..2 { twos[2 * k + part] = moved[4 + part][k] }
  }

  for k in 0..lanes {
    // Only the targets of the lanes so far have changed.
    invariant are_lanes_stored(out, old out, moved, targets, k)

    edit parts = out[targets[k]].parts
    parts[..4].copy_from(fours[4 * k..4 * k + 4])
    parts[4..].copy_from(twos[2 * k..2 * k + 2])
  }
}
