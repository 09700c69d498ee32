// What the vector code works out in each lane, and where it puts it.

part of kernel

// Whether `vertex` is what a lane that writes to `place` works out.
pub spec fn is_result(
  blocks: Blocks,
  shape: [[Row; 6]],
  palette: [DualQuat],
  place: Int,
  vertex: Vertex,
) -> Bool {
  any block, targets in blocks.targets {
    any lane in 0..lanes {
      targets[lane] == place and identical(vertex, result_in(blocks, shape, palette, block, lane))
    }
  }
}

pub spec fn result_in(
  blocks: Blocks,
  shape: [[Row; 6]],
  palette: [DualQuat],
  block: Int,
  lane: Int,
) -> Vertex {
  opaque

  require 0 <= lane < lanes

  if not (0 <= block < min(shape.size, blocks.term_starts.size - 1)) {
    return Vertex { parts: [0.0; 6] }
  }

  (start, end) = (blocks.term_starts[block], blocks.term_starts[block + 1])
  if not (start <= end <= min(blocks.weights.size, blocks.link_numbers.size)) {
    return Vertex { parts: [0.0; 6] }
  }

  (weights, link_numbers) = (blocks.weights[start..end], blocks.link_numbers[start..end])
  sum = sum_in(weights, link_numbers, palette, end - start, lane)
  carried_in(sum, shape[block], lane)
}

// The lane's sum of the first `count` terms, including those that it has no weight for.
pub spec fn sum_in(
  weights: [Row],
  link_numbers: [u32],
  palette: [DualQuat],
  count: Int,
  lane: Int,
) -> Motion {
  require 0 <= lane < lanes, 0 <= count <= min(weights.size, link_numbers.size)

  if count == 0 { return [0.0; 8] }
  (weight, number) = (weights[count - 1][lane], link_numbers[count - 1])
  motion = if number < palette.size { palette[number].parts } else { [0.0; 8] }
  model.plus(sum_in(weights, link_numbers, palette, count - 1, lane), weight, motion)
}

pub spec fn carried_in(sum: Motion, shape: [Row; 6], k: Int) -> Vertex {
  require 0 <= k < lanes

  model.carried(
    sum,
    vec3(shape[0][k], shape[1][k], shape[2][k]),
    vec3(shape[3][k], shape[4][k], shape[5][k]),
  )
}

spec fn motion_in(rows: [Row; 8], k: Int) -> Motion {
  require 0 <= k < lanes

  [rows[0][k], rows[1][k], rows[2][k], rows[3][k], rows[4][k], rows[5][k], rows[6][k], rows[7][k]]
}

spec fn vertex_in(rows: [Row; 6], k: Int) -> Vertex {
  require 0 <= k < lanes

  Vertex { parts: [rows[0][k], rows[1][k], rows[2][k], rows[3][k], rows[4][k], rows[5][k]] }
}

spec fn interleaved(fours: [F32; 4 * lanes], twos: [F32; 2 * lanes], k: Int) -> Vertex {
  require 0 <= k < lanes

  Vertex {
    parts: [
      fours[4 * k],
      fours[4 * k + 1],
      fours[4 * k + 2],
      fours[4 * k + 3],
      twos[2 * k],
      twos[2 * k + 1],
    ],
  }
}

spec fn are_sums(
  sum: [Row; 8],
  weights: [Row],
  link_numbers: [u32],
  palette: [DualQuat],
  count: Int,
) -> Bool {
  require 0 <= count <= min(weights.size, link_numbers.size)

  every k in 0..lanes {
    identical(motion_in(sum, k), sum_in(weights, link_numbers, palette, count, k))
  }
}

spec fn are_results(
  moved: [Row; 6],
  blocks: Blocks,
  shape: [[Row; 6]],
  palette: [DualQuat],
  block: Int,
) -> Bool {
  every k in 0..lanes {
    identical(vertex_in(moved, k), result_in(blocks, shape, palette, block, k))
  }
}

// Whether each target of the first `count` lanes has one of those lanes' results, and no other
// place has changed.
spec fn are_lanes_stored(
  out: [Vertex],
  before: [Vertex],
  moved: [Row; 6],
  targets: Targets,
  count: Int,
) -> Bool {
  require 0 <= count <= lanes

  out.size == before.size and every place, vertex in out {
    (any k in 0..count {
      targets[k] == place and identical(vertex, vertex_in(moved, k))
    }) or (identical(vertex, before[place]) and every k in 0..count { targets[k] != place })
  }
}

// Whether every place that the first `count` blocks write to has its result.
spec fn are_blocks_stored(
  out: [Vertex],
  blocks: Blocks,
  shape: [[Row; 6]],
  palette: [DualQuat],
  count: Int,
) -> Bool {
  require 0 <= count <= blocks.targets.size

  every block in 0..count {
    every target in blocks.targets[block] {
      target < out.size and is_result(blocks, shape, palette, target, out[target])
    }
  }
}
