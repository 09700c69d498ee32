// How the tests compare results.

import skinning { Vertex }
import vectors { Vec3, vec3 }
import extra/space { Quat }
import ./turns { unit }

pub fn is_near<T: Float>(actual: Vec3<T>, expected: Vec3<F64>, tolerance: F64) -> Bool {
  (actual.to_f64() - expected).length() < tolerance
}

// This is for an answer that's written out to three decimal places.
pub fn is_roughly(actual: Vec3<F32>, x: F64, y: F64, z: F64) -> Bool {
  (actual.to_f64() - vec3(x, y, z)).max_abs_component() <= 0.001 and actual.is_finite()
}

pub fn radians_between(actual: Quat<F32>, expected: Quat<F64>) -> F64 {
  unit(actual).inverse().times(expected).to_rotation_vector().length()
}

pub fn is_finite(vertex: Vertex) -> Bool { vertex.parts.all(part => part.is_finite()) }

// Unlike `==` on vertices, comparing these tells the two zeros apart.
pub fn bits(vertex: Vertex) -> List<u32> { vertex.parts.map(part => part.bits()) }
