// Why a lane's result is the model's.
//
// A lane adds a term with a weight of 0 for each link that isn't its own. That can change the sign
// of a zero, so the two sums are equal, but may not have the same bits.

import vectors { Vec3, vec3 }
import extra/space { Pose }
import ../blocks { Row, Section, is_in_lane, is_column, lanes }
import ../catalog { Link }
import ../dual_quat { DualQuat, is_palette }
import ../groups { is_rising, links_are_sound, links_from, weights_of }
import ../kernel { is_result, result_in, sum_in }
import ../mesh
import ../model {
  Motion, are_in_scale, carried, crossed, fused, is_normalizable, plus, squared_length,
  weighted_sum,
}
import ../morph_model { Offset, is_right, is_within, morphed }
import ../morphs { Pull, pulled }
import ../records { Influence, Vertex, WeightedVertex }
import ../shape as shapes { is_morphed }
import ./shares as share_proofs { are_shares }

spec fn is_small(motion: Motion) -> Bool {
  every part in motion { part.abs() <= 1e30 }
}

spec fn are_equal(a: Motion, b: Motion) -> Bool {
  every i in 0..8 { a[i] == b[i] and model.is_finite(a[i]) }
}

proof fn aligning_keeps_size(motions: [Pose<F64>], bone: Int, heaviest: Int) {
  require are_in_scale(motions)
  claim is_small(model.aligned(motions, bone, heaviest))
}

proof fn adding_nothing(sum: F32, weight: F32, part: F32) {
  require model.is_finite(sum), weight == 0.0, part.abs() <= 1e30
  claim weight.mul_add(part, sum) == sum
}

proof fn padding_adds_nothing(a: Motion, b: Motion, weight: F32, motion: Motion) {
  require are_equal(a, b), weight == 0.0, is_small(motion)
  claim are_equal(plus(a, weight, motion), b)

  prove every i in 0..8 { weight.mul_add(motion[i], a[i]) == a[i] } by {
    adding_nothing(a[i], weight, motion[i])
  }
}

proof fn a_share_adds_alike(a: Motion, b: Motion, weight: F32, motion: Motion) {
  require are_equal(a, b), 0.0 <= weight <= 1.0, is_small(motion)
  claim are_equal(plus(a, weight, motion), plus(b, weight, motion))

  prove every i in 0..8 {
    model.is_finite(weight.mul_add(motion[i], a[i]))
      and weight.mul_add(motion[i], a[i]) == weight.mul_add(motion[i], b[i])
  }
}

// The first `own` of the links are the ones that are among the first `count` terms.
spec fn are_level(term_links: [Link], count: Int, links: [Link], own: Int) -> Bool {
  0 <= count <= term_links.size and 0 <= own <= links.size and every i, link in links {
    (i < own) == any t in 0..count { term_links[t] == link }
  }
}

proof fn level_before(term_links: [Link], count: Int, links: [Link], own: Int) {
  require is_rising(term_links),
    is_rising(links),
    are_level(term_links, count, links, own),
    count > 0
  claim if links.has(term_links[count - 1]) {
    own > 0
      and links[own - 1] == term_links[count - 1]
      and are_level(term_links, count - 1, links, own - 1)
  } else {
    are_level(term_links, count - 1, links, own)
  }
}

proof fn sums_agree(
  rows: [Row],
  numbers: [u32],
  palette: [DualQuat],
  lane: Int,
  term_links: [Link],
  count: Int,
  influences: [Influence],
  own: Int,
  motions: [Pose<F64>],
) {
  spec shares = model.shares(influences)
  spec heaviest = model.heaviest(influences).bone
  spec links = links_from(influences)

  require 0 <= lane < lanes, are_shares(shares), are_in_scale(motions)
  require is_rising(term_links), is_rising(links), are_level(term_links, count, links, own)
  require is_column(rows, lane, term_links, links, weights_of(shares))
  require numbers.size == term_links.size,
    every t, number in numbers {
      number < palette.size
        and term_links[t].is_within(motions.size)
        and identical(
          palette[number].parts,
          model.aligned(motions, term_links[t].bone, term_links[t].heaviest),
        )
    }

  decreases count

  claim are_equal(
    sum_in(rows, numbers, palette, count, lane),
    weighted_sum(shares[..own], motions, heaviest),
  )

  if count == 0 { return }

  (term, weight, motion) =
    (term_links[count - 1], rows[count - 1][lane], palette[numbers[count - 1]].parts)
  so_far = sum_in(rows, numbers, palette, count - 1, lane)
  level_before(term_links, count, links, own)
  aligning_keeps_size(motions, term.bone, term.heaviest)
  if links.has(term) {
    sums_agree(rows, numbers, palette, lane, term_links, count - 1, influences, own - 1, motions)
    plain = weighted_sum(shares[..own - 1], motions, heaviest)
    a_share_adds_alike(so_far, plain, weight, motion)
  } else {
    sums_agree(rows, numbers, palette, lane, term_links, count - 1, influences, own, motions)
    padding_adds_nothing(so_far, weighted_sum(shares[..own], motions, heaviest), weight, motion)
  }
}

// Equal numbers give equal results, where one factor is small enough that nothing overflows.
proof fn scales_alike(a: F32, other_a: F32, b: F32, other_b: F32, c: F32, other_c: F32) {
  require a == other_a, b == other_b, c == other_c, a.abs() <= 2.0, b.abs() <= 1e30, c.abs() <= 1e31
  claim a.mul_add(b, c) == other_a.mul_add(other_b, other_c)
  claim b.mul_add(a, c) == other_b.mul_add(other_a, other_c)
  claim b * a == other_b * other_a
}

proof fn lengths_agree(a: Motion, b: Motion) {
  require are_equal(a, b), is_normalizable(b)
  claim identical(squared_length(a), squared_length(b))

  (one, other_one) = (a[0] * a[0], b[0] * b[0])
  (two, other_two) = (a[1].mul_add(a[1], one), b[1].mul_add(b[1], other_one))
  (three, other_three) = (a[2].mul_add(a[2], two), b[2].mul_add(b[2], other_two))

  // Adding the second square keeps the two sums equal.
  scales_alike(b[1], a[1], b[1], a[1], other_one, one)

  // Adding the third square keeps them equal.
  scales_alike(b[2], a[2], b[2], a[2], other_two, two)

  // Adding the last square gives the squared lengths.
  scales_alike(b[3], a[3], b[3], a[3], other_three, three)
}

type V = Vec3<F32>

proof fn fuses_alike(a: V, other_a: V, s: F32, other_s: F32, b: V, other_b: V) {
  require a == other_a,
    s == other_s,
    b == other_b,
    is_within(a, 1e30),
    s.abs() <= 2.0,
    is_within(b, 1e30)
  claim fused(a, s, b) == fused(other_a, other_s, other_b), a * s == other_a * other_s

  scales_alike(s, other_s, a.x, other_a.x, b.x, other_b.x)
  scales_alike(s, other_s, a.y, other_a.y, b.y, other_b.y)
  scales_alike(s, other_s, a.z, other_a.z, b.z, other_b.z)
}

proof fn crosses_alike(a: V, other_a: V, b: V, other_b: V, c: V, other_c: V) {
  require a == other_a,
    b == other_b,
    c == other_c,
    is_within(a, 2.0),
    is_within(b, 1e30),
    is_within(c, 1e30)
  claim crossed(a, b, c) == crossed(other_a, other_b, other_c)

  // Each coordinate takes two steps, the inner one first.
  scales_alike(-a.z, -other_a.z, b.y, other_b.y, c.x, other_c.x)
  scales_alike(-a.x, -other_a.x, b.z, other_b.z, c.y, other_c.y)
  scales_alike(-a.y, -other_a.y, b.x, other_b.x, c.z, other_c.z)
  x = ((-a.z).mul_add(b.y, c.x), (-other_a.z).mul_add(other_b.y, other_c.x))
  y = ((-a.x).mul_add(b.z, c.y), (-other_a.x).mul_add(other_b.z, other_c.y))
  z = ((-a.y).mul_add(b.x, c.z), (-other_a.y).mul_add(other_b.x, other_c.z))
  scales_alike(a.y, other_a.y, b.z, other_b.z, x.0, x.1)
  scales_alike(a.z, other_a.z, b.x, other_b.x, y.0, y.1)
  scales_alike(a.x, other_a.x, b.y, other_b.y, z.0, z.1)
}

proof fn shifts_alike(shift: V, other_shift: V, s: F32, p: V) {
  require shift == other_shift, is_within(shift, 1e26), s.abs() <= 3e12, is_within(p, 2e24)
  claim fused(shift, s, p) == fused(other_shift, s, p), is_within(fused(shift, s, p), 3.1e38)

  prove shift.x.mul_add(s, p.x) == other_shift.x.mul_add(s, p.x) by { cases shift.x == 0.0 }
  prove shift.y.mul_add(s, p.y) == other_shift.y.mul_add(s, p.y) by { cases shift.y == 0.0 }
  prove shift.z.mul_add(s, p.z) == other_shift.z.mul_add(s, p.z) by { cases shift.z == 0.0 }
}

// Nothing overflows on the way, so equal sums give equal results.
proof fn carries_alike(a: Motion, b: Motion, p: Vec3<F32>, n: Vec3<F32>) {
  require are_equal(a, b), is_normalizable(b), is_within(p, 2e24), is_within(n, 2e18)
  claim carried(a, p, n) == carried(b, p, n),
    every part in carried(a, p, n).parts { model.is_finite(part) }

  (r, w, d, e) = (vec3(b[0], b[1], b[2]), b[3], vec3(b[4], b[5], b[6]), b[7])
  (r2, w2, d2, e2) = (vec3(a[0], a[1], a[2]), a[3], vec3(a[4], a[5], a[6]), a[7])
  prove r == r2, w == w2, d == d2, e == e2
  prove is_within(r, 2.0), w.abs() <= 2.0, is_within(d, 1e24), e.abs() <= 1e24
  lengths_agree(a, b)
  s = 2.0 / squared_length(b)
  prove s.abs() <= 3e12

  fuses_alike(p, p, w, w2, d, d2)
  prove is_within(fused(p, w, d), 6e24)
  crosses_alike(r, r2, p, p, fused(p, w, d), fused(p, w2, d2))
  (lever, lever2) = (crossed(r, p, fused(p, w, d)), crossed(r2, p, fused(p, w2, d2)))
  prove is_within(lever, 1.5e25)
  prove -(r * e) == -(r2 * e2) by {
    scales_alike(r.x, r2.x, e, e2, 0.0, 0.0)
    scales_alike(r.y, r2.y, e, e2, 0.0, 0.0)
    scales_alike(r.z, r2.z, e, e2, 0.0, 0.0)
  }

  prove is_within(-(r * e), 3e24)
  fuses_alike(d, d2, w, w2, -(r * e), -(r2 * e2))
  (slide, slide2) = (fused(d, w, -(r * e)), fused(d2, w2, -(r2 * e2)))
  prove is_within(slide, 6e24)
  crosses_alike(r, r2, lever, lever2, slide, slide2)
  shifts_alike(crossed(r, lever, slide), crossed(r2, lever2, slide2), s, p)

  zero = V.zero()
  fuses_alike(n, n, w, w2, zero, zero)
  prove is_within(n * w, 5e18)
  crosses_alike(r, r2, n, n, n * w, n * w2)
  (arm, arm2) = (crossed(r, n, n * w), crossed(r2, n, n * w2))
  prove is_within(arm, 2e19)
  crosses_alike(r, r2, arm, arm2, zero, zero)
  shifts_alike(crossed(r, arm, zero), crossed(r2, arm2, zero), s, n)

  unfold carried(a, p, n)
  unfold carried(b, p, n)
}

// Whether each lane has its own vertex, as the morphs leave it.
pub spec fn is_shaped(
  shape: [[Row; 6]],
  section: Section,
  vertices: [WeightedVertex],
  offsets: [Offset],
) -> Bool {
  shape.size == section.blocks.targets.size
    and offsets.size == vertices.size
    and every block, targets in section.blocks.targets {
      every lane, target in targets {
        target < vertices.size
          and is_in_lane(shape[block], lane, morphed(vertices[target], offsets[target]))
      }
    }
}

// Whether these are what the pulls add to the vertices from `first` on.
pub spec fn are_offsets(offsets: [Offset], pulls: [Pull], first: Int) -> Bool {
  every place, offset in offsets { identical(offset, pulled(pulls, first + place)) }
}

pub proof fn rest_is_shaped(
  section: Section,
  vertices: [WeightedVertex],
  offsets: [Offset],
  links: [Link],
) {
  require section.holds(vertices, links), offsets.size == vertices.size
  require every offset in offsets { identical(offset, [0.0; 6]) }
  claim is_shaped(section.blocks.rest, section, vertices, offsets)
}

pub proof fn morphing_shapes(
  shape: [[Row; 6]],
  section: Section,
  vertices: [WeightedVertex],
  offsets: [Offset],
  links: [Link],
  pulls: [Pull],
  first: Int,
) {
  require section.holds(vertices, links), offsets.size == vertices.size
  require are_offsets(offsets, pulls, first), is_morphed(shape, section.blocks, first, pulls)
  claim is_shaped(shape, section, vertices, offsets)
}

proof fn lane_is_right(
  section: Section,
  shape: [[Row; 6]],
  vertices: [WeightedVertex],
  offsets: [Offset],
  links: [Link],
  palette: [DualQuat],
  motions: [Pose<F64>],
  block: Int,
  lane: Int,
) {
  require section.holds(vertices, links), is_palette(palette, links, motions)
  require is_shaped(shape, section, vertices, offsets)
  require every vertex in vertices { mesh.is_valid(vertex, motions.size) }
  require 0 <= block < section.blocks.targets.size, 0 <= lane < lanes

  spec place = section.blocks.targets[block][lane]
  claim is_right(
    result_in(section.blocks, shape, palette, block, lane),
    vertices[place],
    offsets[place],
    motions,
  )

  blocks = section.blocks
  vertex = morphed(vertices[place], offsets[place])
  if morph_model.is_in_scale(vertex) and model.is_in_scale(vertex, motions) {
    (start, end) = (blocks.term_starts[block], blocks.term_starts[block + 1])
    (rows, numbers, term_links) =
      (blocks.weights[start..end], blocks.link_numbers[start..end], blocks.term_links[start..end])
    (influences, own) = (vertex.influences, model.shares(vertex.influences).size)
    links_are_sound(vertices[place], motions.size)
    sums_agree(rows, numbers, palette, lane, term_links, end - start, influences, own, motions)
    sum = sum_in(rows, numbers, palette, end - start, lane)

    // The lane's result is its own sum, applied to the morphed vertex.
    prove identical(
      result_in(blocks, shape, palette, block, lane),
      carried(sum, vertex.position, vertex.normal),
    )

    carries_alike(sum, model.blend(influences, motions), vertex.position, vertex.normal)
  }
}

pub proof fn section_is_right(
  section: Section,
  shape: [[Row; 6]],
  vertices: [WeightedVertex],
  offsets: [Offset],
  links: [Link],
  palette: [DualQuat],
  motions: [Pose<F64>],
  out: [Vertex],
) {
  require section.holds(vertices, links),
    is_palette(palette, links, motions),
    out.size == vertices.size
  require is_shaped(shape, section, vertices, offsets)
  require every vertex in vertices { mesh.is_valid(vertex, motions.size) }
  require every place, vertex in out { is_result(section.blocks, shape, palette, place, vertex) }
  claim every place, moved in out { is_right(moved, vertices[place], offsets[place], motions) }

  prove every block, targets in section.blocks.targets {
    every lane in 0..lanes {
      is_right(
        result_in(section.blocks, shape, palette, block, lane),
        vertices[targets[lane]],
        offsets[targets[lane]],
        motions,
      )
    }
  } by {
    lane_is_right(section, shape, vertices, offsets, links, palette, motions, block, lane)
  }
}

// With no offset, a vertex is just as it was bound, and that's in scale.
pub proof fn no_offset_changes_nothing(
  moved: Vertex,
  vertex: WeightedVertex,
  motions: [Pose<F64>],
) {
  require mesh.is_valid(vertex, motions.size), is_right(moved, vertex, [0.0; 6], motions)
  claim model.is_right(moved, vertex, motions)

  prove identical(morphed(vertex, [0.0; 6]), vertex)
}
