// Works out a section's morphed shape, which the bones then move.
//
// It starts from the rest shape in each pose, so that no pose leaves a trace in the next. It works
// in F64, since a morphed normal's square can be far too large or too small for an F32.

part proofs/shape

import vectors { Vec3, vec3 }
import ./blocks { Blocks, Row, Section, Targets, lanes }
import ./morph_model { Offset, morphed_normal, morphed_position }
import ./morphs { Pull, nudged, pulled, stay_within }

// Few morphs stay in the cache from one pose to the next, so they're prefetched this far ahead.
const nudges_ahead = 64

// Returns the rows of each block, or none if no morph pulls on the section, whose rest rows then
// serve as they are. `first` is the place in the mesh of the section's first vertex.
internal inline fn morphed_shape(section: Section, first: Size, pulls: [Pull]) -> List<[Row; 6]>? {
  proved require stay_within(pulls, first, first + section.size)
  claim is_shape_of(result else section.blocks.rest, section.blocks, first, pulls)

  if pulls.is_empty() { none } else { morph_section(section, first, pulls) }
}

simd fn morph_section(section: Section, first: Size, pulls: [Pull]) -> List<[Row; 6]> {
  proved require stay_within(pulls, first, first + section.size)
  claim is_morphed(result, section.blocks, first, pulls)

  var offsets = List.filled(section.size, [0.0; 6])
  for i, pull in pulls {
    invariant every place, offset in offsets {
      identical(offset, pulled(pulls[..i], first + place))
    }

    add_pull(pull, first, edit offsets)
  }

  var shape = List<[Row; 6]>()
  shape.reserve_exact(section.blocks.rest.size)
  for block, rest in section.blocks.rest {
    invariant shape.size == block
    invariant every done in 0..block {
      every k in 0..lanes {
        offset = pulled(pulls, first + section.blocks.targets[done][k])
        is_lane_morphed(shape[done], section.blocks.rest[done], k, offset)
      }
    }

    rows = gather(offsets, section.blocks.targets[block])
    if are_zero(rows) { shape.push(rest) } else { shape.push(morph_block(rest, rows)) }
  }

  shape
}

inline fn add_pull(pull: Pull, first: Size, edit offsets: [Offset]) {
  proved require every nudge in pull.nudges { first <= nudge.vertex < first + offsets.size }
  claim every place, offset in offsets {
    identical(offset, nudged((old offsets)[place], pull.nudges, pull.strength, first + place))
  }

  for i, nudge in pull.nudges {
    invariant every place, sum in offsets {
      identical(sum, nudged((old offsets)[place], pull.nudges[..i], pull.strength, first + place))
    }

    pull.nudges.prefetch(i + nudges_ahead)
    edit offset = offsets[nudge.vertex - first]
    for part in 0..6 { offset[part] += F64(nudge.parts[part]) * pull.strength }
  }
}

inline fn gather(offsets: [Offset], targets: Targets) -> [[F64; lanes]; 6] {
  proved require every target in targets { target < offsets.size }
  claim every k in 0..lanes { identical(offset_in(result, k), offsets[targets[k]]) }

  var rows = [[0.0; lanes]; 6]
  for part in 0..6 {
    for k in 0..lanes { rows[part][k] = offsets[targets[k]][part] }
  }

  rows
}

inline fn are_zero(rows: [[F64; lanes]; 6]) -> Bool {
  claim if result {
    every row in rows {
      every offset in row { offset == 0.0 }
    }
  }

  var found: u32 = 0
  for part in 0..6 {
    for k in 0..lanes {
      found |= if rows[part][k] != 0.0 { u32(1) << k } else { 0 }
    }
  }

  found == 0
}

// Where there's nothing to add, this keeps the very bits that it was given, down to a zero's sign.
inline fn morph_block(rest: [Row; 6], offsets: [[F64; lanes]; 6]) -> [Row; 6] {
  claim every k in 0..lanes { is_lane_morphed(result, rest, k, offset_in(offsets, k)) }

  var shape = [[F32(0); lanes]; 6]
  for k in 0..lanes {
    invariant every done in 0..k { is_lane_morphed(shape, rest, done, offset_in(offsets, done)) }

    for part in 0..3 {
      (own, offset) = (rest[part][k], offsets[part][k])
      shape[part][k] = if offset == 0.0 { own } else { F32(F64(own) + offset) }
    }

    own = vec3(F64(rest[3][k]), F64(rest[4][k]), F64(rest[5][k]))
    offset = vec3(offsets[3][k], offsets[4][k], offsets[5][k])
    sum = own + offset
    (own_square, sum_square) = (own.length_squared(), sum.length_squared())
    scaled = sum * (own_square / sum_square).sqrt()

    // A sum that's at most a thousandth as long as the normal has no direction to speak of.
    is_still = (offset.x == 0.0) & (offset.y == 0.0) & (offset.z == 0.0)
    is_kept = is_still | (sum_square * 1e6 <= own_square)
    shape[3][k] = if is_kept { rest[3][k] } else { F32(scaled.x) }
    shape[4][k] = if is_kept { rest[4][k] } else { F32(scaled.y) }
    shape[5][k] = if is_kept { rest[5][k] } else { F32(scaled.z) }
  }

  shape
}
