// The plain version of morphs that the claims compare the package with. Like model.stet, it takes
// one vertex at a time, is never built, and calls none of the package's code.

import vectors { Vec3, vec3 }
import extra/space { Pose }
import ./model
import ./records { Bone, Driver, Morph, MorphEntry, Transform, Vertex, WeightedVertex }

// What the morphs add to a vertex's position, and then to its normal.
pub type Offset = [F64; 6]

// Whether `moved` is right for the vertex as it would be bound in its morphed shape, provided that
// the shape is in scale.
pub spec fn is_right(
  moved: Vertex,
  vertex: WeightedVertex,
  offset: Offset,
  motions: [Pose<F64>],
) -> Bool {
  opaque
  if is_in_scale(morphed(vertex, offset)) {
    model.is_right(moved, morphed(vertex, offset), motions)
  }
}

// This leaves room for 2,000 of the largest offsets, at the largest amounts.
pub spec fn is_in_scale(vertex: WeightedVertex) -> Bool {
  is_within(vertex.position, 2e24) and is_within(vertex.normal, 2e18)
}

pub spec fn is_within(v: Vec3<F32>, limit: F32) -> Bool {
  v.x.abs() <= limit and v.y.abs() <= limit and v.z.abs() <= limit
}

pub spec fn morphed(vertex: WeightedVertex, offset: Offset) -> WeightedVertex {
  WeightedVertex {
    position: morphed_position(vertex.position, offset),
    normal: morphed_normal(vertex.normal, offset),
    influences: vertex.influences,
  }
}

pub spec fn morphed_position(own: Vec3<F32>, offset: Offset) -> Vec3<F32> {
  vec3(shifted(own.x, offset[0]), shifted(own.y, offset[1]), shifted(own.z, offset[2]))
}

spec fn shifted(own: F32, offset: F64) -> F32 {
  if offset == 0.0 { own } else { F32(F64(own) + offset) }
}

// The sum, scaled to the length of the vertex's own normal, unless it's at most a thousandth of it.
pub spec fn morphed_normal(own: Vec3<F32>, offset: Offset) -> Vec3<F32> {
  if offset[3] == 0.0 and offset[4] == 0.0 and offset[5] == 0.0 { return own }

  (x, y, z) = (F64(own.x) + offset[3], F64(own.y) + offset[4], F64(own.z) + offset[5])
  own_square = square(F64(own.x), F64(own.y), F64(own.z))
  if square(x, y, z) * 1e6 <= own_square { return own }

  scale = (own_square / square(x, y, z)).sqrt()
  vec3(F32(x * scale), F32(y * scale), F32(z * scale))
}

spec fn square(x: F64, y: F64, z: F64) -> F64 { x * x + y * y + z * z }

// Whether a morph whose strength isn't 0 lists the vertex.
pub spec fn is_listed(morphs: [Morph], strengths: [F64], vertex: Int) -> Bool {
  require strengths.size == morphs.size

  any number, morph in morphs {
    strengths[number] != 0.0 and any entry in morph.entries { entry.vertex == vertex }
  }
}

// What the morphs add to each vertex.
pub spec fn offsets(morphs: [Morph], strengths: [F64], vertex_count: Int) -> [Offset] {
  require strengths.size == morphs.size

  range_list(0, vertex_count).map(vertex => offset_of(morphs, strengths, morphs.size, vertex))
}

// What the first `count` morphs add to the vertex.
pub spec fn offset_of(morphs: [Morph], strengths: [F64], count: Int, vertex: Int) -> Offset {
  require 0 <= count <= morphs.size, strengths.size == morphs.size

  if count == 0 { return [0.0; 6] }
  (earlier, strength) = (offset_of(morphs, strengths, count - 1, vertex), strengths[count - 1])
  if strength == 0.0 {
    earlier
  } else {
    added(earlier, morphs[count - 1].entries, strength, vertex)
  }
}

pub spec fn added(sum: Offset, entries: [MorphEntry], strength: F64, vertex: Int) -> Offset {
  last = entries.last() else return sum
  earlier = added(sum, entries[..entries.size - 1], strength, vertex)
  if last.vertex == vertex { plus(earlier, parts_of(last), strength) } else { earlier }
}

pub spec fn parts_of(entry: MorphEntry) -> [F32; 6] {
  (p, n) = (entry.position, entry.normal)
  [p.x, p.y, p.z, n.x, n.y, n.z]
}

pub spec fn plus(sum: Offset, parts: [F32; 6], strength: F64) -> Offset {
  [
    sum[0] + F64(parts[0]) * strength,
    sum[1] + F64(parts[1]) * strength,
    sum[2] + F64(parts[2]) * strength,
    sum[3] + F64(parts[3]) * strength,
    sum[4] + F64(parts[4]) * strength,
    sum[5] + F64(parts[5]) * strength,
  ]
}

// Each morph's strength in the pose.
pub spec fn strengths(morphs: [Morph], bones: [Bone], pose: [Transform], amounts: [F32]?) -> [F64] {
  range_list(0, morphs.size).map(number => {
    amount: F32? = if amounts is some(given) and number < given.size { given[number] } else { none }
    strength(morphs[number].driver, bones, pose, amount)
  })
}

pub spec fn strength(driver: Driver?, bones: [Bone], pose: [Transform], amount: F32?) -> F64 {
  if driver is some(joint) and 0 <= joint.bone < min(bones.size, pose.size) {
    turned = factor(joint, bones[joint.bone].rest.turn.parts, pose[joint.bone].turn.parts)
    return (if amount is some(given) { F64(given) } else { 1.0 }) * turned
  }

  if amount is some(given) { F64(given) } else { 0.0 }
}

pub spec fn factor(driver: Driver, rest: [F32; 4], posed: [F32; 4]) -> F64 {
  opaque
  (start, full) = (F64(driver.start), F64(driver.full))
  ratio = (angle(turn(rest, posed), driver) - start) / (full - start)
  if ratio < 0.0 { 0.0 } else if ratio > 1.0 { 1.0 } else { ratio }
}

// The unit quaternion for which rest × it = posed, with either sign.
pub spec fn turn(rest: [F32; 4], posed: [F32; 4]) -> [F64; 4] {
  (ax, ay, az, aw) = (F64(rest[0]), F64(rest[1]), F64(rest[2]), F64(rest[3]))
  (bx, by, bz, bw) = (F64(posed[0]), F64(posed[1]), F64(posed[2]), F64(posed[3]))
  x = (aw * bx - ax * bw) + (az * by - ay * bz)
  y = (aw * by - ay * bw) + (ax * bz - az * bx)
  z = (aw * bz - az * bw) + (ay * bx - ax * by)
  w = ax * bx + ay * by + az * bz + aw * bw
  length = (square(x, y, z) + w * w).sqrt()
  [x / length, y / length, z / length, w / length]
}

pub spec fn angle(q: [F64; 4], driver: Driver) -> F64 {
  (x, y, z) = (F64(driver.axis.x), F64(driver.axis.y), F64(driver.axis.z))
  d = (q[0] * x + q[1] * y + q[2] * z) / square(x, y, z).sqrt()
  if q[3].abs() <= 1e-6 {
    if d.abs() <= 1e-6 { return 0.0 }
    is_negative = F64(driver.start) + F64(driver.full) < 0.0
    return if is_negative { -3.141592653589793 } else { 3.141592653589793 }
  }

  2.0 * (if q[3] < 0.0 { -d } else { d }).atan2(q[3].abs())
}
