// The plain data that callers pass in and get back.
//
// Callers use these by skinning.stet's names for them. But a library can only pass a type on to
// Python, Rust or Go if it's declared in a pub module, and an alias isn't enough.

pub module

import vectors { Vec3, vec3 }
import extra/space { Pose }

// Rotates by the quaternion `turn`, and then moves the origin to `at`.
pub type Transform = Pose<F32>

// `rest` is where the bone is when the mesh is undeformed, relative to its parent if it has one.
pub data Bone { parent: Int?, rest: Transform }

// A position and then a normal, laid out as in a vertex buffer. They're in one array so that a
// vertex can be written with two stores, where two Vec3s would take six.
pub data Vertex { parts: [F32; 6] }

pub fn Vertex.new(position: Vec3<F32>, normal: Vec3<F32>) -> Vertex {
  Vertex { parts: [position.x, position.y, position.z, normal.x, normal.y, normal.z] }
}

pub fn Vertex.position(self) -> Vec3<F32> { vec3(@parts[0], @parts[1], @parts[2]) }

pub fn Vertex.normal(self) -> Vec3<F32> { vec3(@parts[3], @parts[4], @parts[5]) }

pub data Influence { bone: Int, weight: F32 }

// A vertex as it is in the rest pose. Its influences may be in any order, and only the ratios of
// their weights matter.
pub data WeightedVertex { position: Vec3<F32>, normal: Vec3<F32>, influences: List<Influence> }

// What a morph adds to one vertex, at a strength of 1. `vertex` is its place in the caller's mesh.
pub data MorphEntry {
  vertex: Int,
  position: Vec3<F32> = Vec3<F32>.zero(),
  normal: Vec3<F32> = Vec3<F32>.zero(),
}

// The entries may be in any order, and a vertex that's listed twice gets both. A morph's
// strength is its amount in a pose, times its driver's factor if it has one.
pub data Morph { entries: List<MorphEntry>, driver: Driver? = none }

// A morph is off when `bone` has turned by `start` from its rest, and fully on at `full`. Those are
// in radians about `axis`, which is in the bone's own frame and may be of any length.
pub data Driver { bone: Int, axis: Vec3<F32>, start: F32, full: F32 }
