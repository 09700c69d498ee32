// The plain vertex-by-vertex version that the claims compare the package with. It's never built,
// and calls none of the package's code.

import vectors { Vec3, vec3 }
import extra/space { Pose, Quat }
import ./records { Bone, Influence, Transform, Vertex, WeightedVertex }

// A dual quaternion: the x, y, z and w of the rotation, and then those of the dual part.
pub type Motion = [F32; 8]

// Whether `moved` is finite and equals the plain result, provided that the vertex is in scale.
pub spec fn is_right(moved: Vertex, vertex: WeightedVertex, motions: [Pose<F64>]) -> Bool {
  opaque
  if is_in_scale(vertex, motions) {
    moved == skinned(vertex, motions) and every part in moved.parts { is_finite(part) }
  }
}

// Claims use this in place of `F32.is_finite`. If they called that, a program that imports the
// package and runs it too couldn't prove the package's guards.
pub spec fn is_finite(x: F32) -> Bool { x.abs() <= 3.4028235e38 }

// Where the bones' motions take a vertex.
pub spec fn skinned(vertex: WeightedVertex, motions: [Pose<F64>]) -> Vertex {
  carried(blend(vertex.influences, motions), vertex.position, vertex.normal)
}

// Whether F32s have room for this vertex's arithmetic. A blend's rotation is never much longer than
// 1 or shorter than its heaviest share, and its dual part is at most half of how far a bone moves.
pub spec fn is_in_scale(vertex: WeightedVertex, motions: [Pose<F64>]) -> Bool {
  are_in_scale(motions) and is_normalizable(blend(vertex.influences, motions))
}

pub spec fn are_in_scale(motions: [Pose<F64>]) -> Bool {
  every motion in motions {
    every part in as_motion(motion) { part.abs() <= 1e30 }
  }
}

pub spec fn is_normalizable(sum: Motion) -> Bool {
  (every part in 0..4 { sum[part].abs() <= 2.0 and sum[4 + part].abs() <= 1e24 })
    and squared_length(sum) >= 1e-12
}

// Each bone's motion from its rest to the pose.
pub spec fn motions(bones: [Bone], pose: [Transform]) -> [Pose<F64>] {
  require pose.size == bones.size

  range_list(0, bones.size).map(bone => moved_by(bones, pose, bone))
}

pub spec fn moved_by(bones: [Bone], pose: [Transform], bone: Int) -> Pose<F64> {
  require pose.size == bones.size, 0 <= bone < bones.size

  rest = place(bones, bones.map(each => each.rest), bone, bones.size)
  place(bones, pose, bone, bones.size).times(rest.inverse())
}

// Where the pose puts a bone that's at most `steps` from its root.
pub spec fn place(bones: [Bone], pose: [Transform], bone: Int, steps: Int) -> Pose<F64> {
  require pose.size == bones.size, 0 <= bone < bones.size

  if bones[bone].parent is some(parent) and 0 <= parent < bones.size and steps > 0 {
    return place(bones, pose, parent, steps - 1).times(normalized(pose[bone]))
  }

  normalized(pose[bone])
}

pub spec fn normalized(transform: Transform) -> Pose<F64> {
  opaque
  q = transform.turn.parts
  (x, y, z, w) = (F64(q[0]), F64(q[1]), F64(q[2]), F64(q[3]))
  s = 1.0 / (x * x + y * y + z * z + w * w).sqrt()
  Pose { turn: Quat { parts: [x * s, y * s, z * s, w * s] }, at: transform.at.to_f64() }
}

pub spec fn as_motion(pose: Pose<F64>) -> Motion {
  opaque
  dual = Quat { parts: [pose.at.x * 0.5, pose.at.y * 0.5, pose.at.z * 0.5, 0.0] }.times(pose.turn)
  (q, d) = (pose.turn.to_f32().parts, dual.to_f32().parts)
  [q[0], q[1], q[2], q[3], d[0], d[1], d[2], d[3]]
}

pub spec fn negated(m: Motion) -> Motion {
  [-m[0], -m[1], -m[2], -m[3], -m[4], -m[5], -m[6], -m[7]]
}

// The bone's motion, with the sign that's the short way around from the heaviest bone's.
pub spec fn aligned(motions: [Pose<F64>], bone: Int, heaviest: Int) -> Motion {
  opaque
  if not (0 <= bone < motions.size and 0 <= heaviest < motions.size) { return [0.0; 8] }
  motion = as_motion(motions[bone])
  if are_opposed(motions, bone, heaviest) { negated(motion) } else { motion }
}

// Whether the turn from the lower bone to the higher is negative, in the first of its w, x, y and z
// that isn't within 1e-6 of zero.
pub spec fn are_opposed(motions: [Pose<F64>], a: Int, b: Int) -> Bool {
  opaque

  require 0 <= a < motions.size, 0 <= b < motions.size

  (from, to) = if a < b { (motions[a], motions[b]) } else { (motions[b], motions[a]) }
  q = from.turn.inverse().times(to.turn).parts
  leading = if q[3].abs() > 1e-6 {
    q[3]
  } else if q[0].abs() > 1e-6 {
    q[0]
  } else if q[1].abs() > 1e-6 {
    q[1]
  } else {
    q[2]
  }

  leading < 0.0
}

pub spec fn blend(influences: [Influence], motions: [Pose<F64>]) -> Motion {
  weighted_sum(shares(influences), motions, heaviest(influences).bone)
}

pub spec fn weighted_sum(shares: [Influence], motions: [Pose<F64>], heaviest: Int) -> Motion {
  last = shares.last() else return [0.0; 8]
  motion = aligned(motions, last.bone, heaviest)
  plus(weighted_sum(shares[..shares.size - 1], motions, heaviest), last.weight, motion)
}

pub spec fn plus(sum: Motion, weight: F32, motion: Motion) -> Motion {
  [
    weight.mul_add(motion[0], sum[0]),
    weight.mul_add(motion[1], sum[1]),
    weight.mul_add(motion[2], sum[2]),
    weight.mul_add(motion[3], sum[3]),
    weight.mul_add(motion[4], sum[4]),
    weight.mul_add(motion[5], sum[5]),
    weight.mul_add(motion[6], sum[6]),
    weight.mul_add(motion[7], sum[7]),
  ]
}

// With the rotation (r, w) and the dual part (d, e), a point p goes to
// p + 2 (r x (r x p + w p + d) + w d - e r) / (r . r + w w), and a normal leaves out d and e.
pub spec fn carried(sum: Motion, p: Vec3<F32>, n: Vec3<F32>) -> Vertex {
  opaque
  (r, w, d, e) = (vec3(sum[0], sum[1], sum[2]), sum[3], vec3(sum[4], sum[5], sum[6]), sum[7])
  s = 2.0 / squared_length(sum)
  new_p = fused(crossed(r, crossed(r, p, fused(p, w, d)), fused(d, w, -(r * e))), s, p)
  new_n = fused(crossed(r, crossed(r, n, n * w), Vec3<F32>.zero()), s, n)
  Vertex { parts: [new_p.x, new_p.y, new_p.z, new_n.x, new_n.y, new_n.z] }
}

pub spec fn squared_length(q: Motion) -> F32 {
  q[3].mul_add(q[3], q[2].mul_add(q[2], q[1].mul_add(q[1], q[0] * q[0])))
}

// a s + b
pub spec fn fused(a: Vec3<F32>, s: F32, b: Vec3<F32>) -> Vec3<F32> {
  vec3(a.x.mul_add(s, b.x), a.y.mul_add(s, b.y), a.z.mul_add(s, b.z))
}

// a x b + c
pub spec fn crossed(a: Vec3<F32>, b: Vec3<F32>, c: Vec3<F32>) -> Vec3<F32> {
  x = a.y.mul_add(b.z, (-a.z).mul_add(b.y, c.x))
  y = a.z.mul_add(b.x, (-a.x).mul_add(b.z, c.y))
  z = a.x.mul_add(b.y, (-a.y).mul_add(b.x, c.z))
  vec3(x, y, z)
}

// Each bone that has any weight above 0, once however often it's listed.
pub spec fn weighted_bones(influences: [Influence]) -> [Int] {
  claim result.size <= influences.size

  last = influences.last() else return []
  earlier = weighted_bones(influences[..influences.size - 1])
  if last.weight > 0.0 and not earlier.has(last.bone) { earlier + [last.bone] } else { earlier }
}

// A vertex's bones, each once and in rising order, with weights that add up to 1.
pub spec fn shares(influences: [Influence]) -> [Influence] {
  opaque
  listed = sorted(used(influences))
  merged(listed, listed.size)
}

pub spec fn used(influences: [Influence]) -> [Influence] {
  influences.filter(influence => influence.weight != 0.0)
}

// By bone and then by weight, so that sums round alike whatever order the caller used.
pub spec fn sorted(influences: [Influence]) -> [Influence] {
  last = influences.last() else return []
  inserted(sorted(influences[..influences.size - 1]), last)
}

pub spec fn inserted(listed: [Influence], new: Influence) -> [Influence] {
  last = listed.last() else return [new]
  if is_before(new, last) {
    inserted(listed[..listed.size - 1], new) + [last]
  } else {
    listed + [new]
  }
}

pub spec fn is_before(a: Influence, b: Influence) -> Bool {
  if a.bone == b.bone { a.weight < b.weight } else { a.bone < b.bone }
}

// A share for each bone whose last influence is among the first `count`.
pub spec fn merged(listed: [Influence], count: Int) -> [Influence] {
  require 0 <= count <= listed.size

  if count == 0 { return [] }
  bone = listed[count - 1].bone
  if count < listed.size and listed[count].bone == bone { return merged(listed, count - 1) }
  weight = F32(total(on_bone(listed[..count], bone)) / total(listed))
  merged(listed, count - 1) + [Influence { bone, weight }]
}

pub spec fn on_bone(influences: [Influence], bone: Int) -> [Influence] {
  influences.filter(influence => influence.bone == bone)
}

pub spec fn total(influences: [Influence]) -> F64 {
  last = influences.last() else return 0.0
  total(influences[..influences.size - 1]) + F64(last.weight)
}

// A bone, and the sum of its weights before they're scaled.
pub data Load { bone: Int, weight: F64 }

// Of bones that tie, this is the lowest.
pub spec fn heaviest(influences: [Influence]) -> Load {
  opaque
  listed = sorted(used(influences))
  leader(listed, listed.size)
}

// The first bone that has the most weight in the first `count` influences.
pub spec fn leader(listed: [Influence], count: Int) -> Load {
  require 0 <= count <= listed.size

  if count == 0 { return Load { bone: 0, weight: 0.0 } }
  (best, bone) = (leader(listed, count - 1), listed[count - 1].bone)
  weight = total(on_bone(listed[..count], bone))
  if weight > best.weight { Load { bone, weight } } else { best }
}
