// The vector code, which blends, normalizes and transforms a block of vertices at a time.
//
// Its results equal those of tests/plain.stet exactly, so the two have to do the same operations in
// the same order.

import vectors { Vec3, vec3 }
import ./blocks { Block, Row, Section, Term, lanes }
import ./dual_quat { DualQuat }
import ./mesh { Vertex }

// `palette` has the pose's dual quaternion for each link, with its sign already settled.
pub simd fn deform_section(section: Section, palette: [DualQuat], edit out: [Vertex]) {
  var first_term = 0
  for index, block in section.blocks {
    prefetch_after(index, section.blocks, out)
    terms = section.terms[first_term..first_term + block.term_count]
    first_term += block.term_count
    scatter(transform(blend(terms, palette), block.rest), block.targets, edit out)
  }
}

// A large mesh mostly waits for memory, and the processor can't guess where results will go. The
// distances were found by timing.
inline fn prefetch_after(index: Size, blocks: [Block], out: [Vertex]) {
  blocks.prefetch(index + 6)
  if blocks.get(index + 2) is some(soon) {
    for k in 0..lanes { out.prefetch(soon.targets[k]) }
  }
}

// Returns a row for each part of the vertices' weighted sums.
inline fn blend(terms: [Term], palette: [DualQuat]) -> [Row; 8] {
  var sum = [[F32(0); lanes]; 8]
  for term in terms {
    bone = palette[term.link]
    for part in 0..8 {
      for k in 0..lanes {
        sum[part][k] = term.weights[k].mul_add(bone.parts[part], sum[part][k])
      }
    }
  }

  sum
}

// Every product here has two factors from the sum, so dividing by its squared length normalizes it,
// with no square root. That length is at least the heaviest bone's weight, since no other bone
// points away from that one.
inline fn transform(sum: [Row; 8], rest: [Row; 6]) -> [Row; 6] {
  var moved = [[F32(0); lanes]; 6]
  for k in 0..lanes {
    (axis, w) = (vec3(sum[0][k], sum[1][k], sum[2][k]), sum[3][k])
    (dual, dual_w) = (vec3(sum[4][k], sum[5][k], sum[6][k]), sum[7][k])
    scale = 2.0 / w.mul_add(w, axis.z.mul_add(axis.z, axis.y.mul_add(axis.y, axis.x * axis.x)))

    position = vec3(rest[0][k], rest[1][k], rest[2][k])
    lever = cross_add(axis, position, scale_add(position, w, dual))
    shift = cross_add(axis, lever, scale_add(dual, w, axis * -dual_w))
    p = scale_add(shift, scale, position)

    normal = vec3(rest[3][k], rest[4][k], rest[5][k])
    turn = cross_add(axis, cross_add(axis, normal, normal * w), Vec3<F32>.zero())
    n = scale_add(turn, scale, normal)

    (moved[0][k], moved[1][k], moved[2][k]) = (p.x, p.y, p.z)
    (moved[3][k], moved[4][k], moved[5][k]) = (n.x, n.y, n.z)
  }

  moved
}

// Returns `v * factor + plus`.
inline fn scale_add(v: Vec3<F32>, factor: F32, plus: Vec3<F32>) -> Vec3<F32> {
  vec3(v.x.mul_add(factor, plus.x), v.y.mul_add(factor, plus.y), v.z.mul_add(factor, plus.z))
}

// Returns `a.cross(b) + plus`.
inline fn cross_add(a: Vec3<F32>, b: Vec3<F32>, plus: Vec3<F32>) -> Vec3<F32> {
  vec3(
    a.y.mul_add(b.z, (-a.z).mul_add(b.y, plus.x)),
    a.z.mul_add(b.x, (-a.x).mul_add(b.z, plus.y)),
    a.x.mul_add(b.y, (-a.y).mul_add(b.x, plus.z)),
  )
}

// Storing the numbers one by one would take longer than computing them. So this interleaves the
// rows first, and then copies each vertex as a run of four numbers and a run of two.
inline fn scatter(moved: [Row; 6], targets: [u16; lanes], edit out: [Vertex]) {
  var fours = [F32(0); 4 * lanes], twos = [F32(0); 2 * lanes]
  for k in 0..lanes {
    for part in 0..4 { fours[4 * k + part] = moved[part][k] }
    for part in 0..2 { twos[2 * k + part] = moved[4 + part][k] }
  }

  for k in 0..lanes {
    edit parts = out[targets[k]].parts
    parts[..4].copy_from(fours[4 * k..4 * k + 4])
    parts[4..].copy_from(twos[2 * k..2 * k + 2])
  }
}
