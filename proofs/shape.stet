// What the vector code makes of each lane's vertex.

part of shape

// Whether these are the rows that the bones should move.
pub spec fn is_shape_of(shape: [[Row; 6]], blocks: Blocks, first: Int, pulls: [Pull]) -> Bool {
  if pulls.size == 0 {
    identical(shape, blocks.rest)
  } else {
    is_morphed(shape, blocks, first, pulls)
  }
}

// Whether each lane has its own vertex, morphed by what the pulls add to it.
pub spec fn is_morphed(shape: [[Row; 6]], blocks: Blocks, first: Int, pulls: [Pull]) -> Bool {
  shape.size == blocks.rest.size == blocks.targets.size and every block, targets in blocks.targets {
    every k in 0..lanes {
      is_lane_morphed(shape[block], blocks.rest[block], k, pulled(pulls, first + targets[k]))
    }
  }
}

pub spec fn is_lane_morphed(rows: [Row; 6], rest: [Row; 6], k: Int, offset: Offset) -> Bool {
  require 0 <= k < lanes

  identical(position_in(rows, k), morphed_position(position_in(rest, k), offset))
    and identical(normal_in(rows, k), morphed_normal(normal_in(rest, k), offset))
}

spec fn position_in(rows: [Row; 6], k: Int) -> Vec3<F32> {
  require 0 <= k < lanes

  vec3(rows[0][k], rows[1][k], rows[2][k])
}

spec fn normal_in(rows: [Row; 6], k: Int) -> Vec3<F32> {
  require 0 <= k < lanes

  vec3(rows[3][k], rows[4][k], rows[5][k])
}

spec fn offset_in(rows: [[F64; lanes]; 6], k: Int) -> Offset {
  require 0 <= k < lanes

  [rows[0][k], rows[1][k], rows[2][k], rows[3][k], rows[4][k], rows[5][k]]
}
