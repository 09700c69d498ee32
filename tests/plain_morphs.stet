// The plain version of morphs, for the tests and the benchmark. It calls none of the package's
// code, and takes its input to be valid.

import math { pi }
import skinning { Bone, Driver, Morph, Transform, WeightedVertex }
import vectors { Vec3, vec3 }
import extra/space { Quat }

pub fn strengths(morphs: [Morph], bones: [Bone], pose: [Transform], amounts: [F32]?) -> List<F64> {
  List.filled_by(morphs.size, number => {
    driver = morphs[number].driver
    amount = if amounts is some(given) { F64(given[number]) } else { F64(Int(driver is not none)) }
    if driver is some(joint) {
      (start, full) = (F64(joint.start), F64(joint.full))
      turned = angle(joint, bones[joint.bone].rest.turn, pose[joint.bone].turn)
      amount * max(0.0, min(1.0, (turned - start) / (full - start)))
    } else {
      amount
    }
  })
}

fn angle(driver: Driver, rest: Quat<F32>, posed: Quat<F32>) -> F64 {
  (axis, half) = (driver.axis.to_f64(), if driver.start < -driver.full { -pi } else { pi })
  ([ax, ay, az, aw], [bx, by, bz, bw]) = (rest.parts, posed.parts)
  (a, b) = (vec3(ax, ay, az).to_f64(), vec3(bx, by, bz).to_f64())
  (v, s) = (b * F64(aw) - a * F64(bw) + b.cross(a), a.dot(b) + F64(aw) * F64(bw))
  length = (v.dot(v) + s * s).sqrt() * (if s < 0.0 { -1.0 } else { 1.0 })
  (d, w) = (v.map(part => part / length).dot(axis) / axis.dot(axis).sqrt(), s / length)
  if w > 1e-6 { 2.0 * d.atan2(w) } else if d.abs() > 1e-6 { half } else { 0.0 }
}

// Returns the mesh in the shape that the morphs give it.
pub fn morphed(
  vertices: [WeightedVertex],
  morphs: [Morph],
  strengths: [F64],
) -> List<WeightedVertex> {
  var offsets = List.filled(vertices.size, (Vec3<F64>.zero(), Vec3<F64>.zero()))
  for number, morph in morphs {
    for entry in morph.entries {
      offsets[entry.vertex].0 += entry.position.to_f64() * strengths[number]
      offsets[entry.vertex].1 += entry.normal.to_f64() * strengths[number]
    }
  }

  List.filled_by(vertices.size, i => {
    own = vertices[i].normal.to_f64()
    sum = own + offsets[i].1
    is_lost = sum.dot(sum) * 1e6 <= own.dot(own)
    WeightedVertex {
      position: (vertices[i].position.to_f64() + offsets[i].0).to_f32(),
      normal: (if is_lost { own } else { sum * (own.dot(own) / sum.dot(sum)).sqrt() }).to_f32(),
      influences: vertices[i].influences,
    }
  })
}
