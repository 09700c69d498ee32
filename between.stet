// Works out the pose that's part of the way between two others, which are called its keys.

part proofs/between

import vectors { Vec4, vec3, vec4 }
import extra/space { Pose, Quat }
import ./half_turn
import ./records { Bone, Transform }
import ./transforms { is_rotation, is_valid_pose, is_valid_transform, widened }

// This is far above an F64's rounding errors, and far below an F32's.
const negligible = 1e-12

// Each term of the series in `share` is under half of the one before, so these leave an error
// that's far below an F32's.
const term_count = 30

// A bone's rotations in the two keys, as unit quaternions. Negating `to` leaves its rotation as it
// is, and sends the bone the other way around.
data Arc { from: Vec4<F64>, to: Vec4<F64> }

// What decides how a bone blends with its parent, apart from the bone's own rotation. The rests are
// in the mesh's space.
data Joint { parent_rest: Quat<F64>, inverse_rest: Quat<F64>, is_numbered_first: Bool }

// Each bone follows its short arc. At half a turn the other way around is as short, and a bone goes
// that way instead if its joint would jump. `inverse_rest` undoes each bone's rest in the mesh.
internal fn pose(
  bones: [Bone],
  inverse_rest: [Pose<F64>],
  first: [Transform],
  second: [Transform],
  fraction: F32,
) -> List<Transform> {
  proved require is_valid_pose(first, bones.size), is_valid_pose(second, bones.size)
  proved require 0.0 <= fraction <= 1.0, inverse_rest.size == bones.size
  proved require every bone in bones {
    if bone.parent is some(parent) { 0 <= parent < bones.size }
  }

  claim is_valid_pose(result, bones.size)
  claim every bone, transform in result {
    is_on_the_line(transform, first[bone], second[bone], fraction)
  }

  // A bone's sign is 1 to keep its short arc, or -1 to ask for the reverse. The second loop is only
  // vector code, and three times as fast, if the signs are found apart from it and aren't Bools. A
  // list of the arcs themselves is slower too. bench/between.stet times this.
  var signs = List.filled(bones.size, 1.0)
  for bone, start in first {
    if may_be_half_a_turn(start.turn, second[bone].turn) {
      joint = Joint.of(bone, bones[bone].parent, inverse_rest)
      is_smooth = joint.is_smooth_along(short_arc(start.turn, second[bone].turn))
      signs[bone] = if is_smooth { 1.0 } else { -1.0 }
    }
  }

  var middle = List<Transform>()
  middle.reserve_exact(bones.size)
  for bone, start in first {
    // The bones so far have valid transforms.
    invariant is_valid_pose(middle, bone)

    // Their translations are on their lines.
    invariant every done in 0..bone {
      is_on_the_line(middle[done], first[done], second[done], fraction)
    }

    var arc = short_arc(start.turn, second[bone].turn)
    if arc.is_half_a_turn() and signs[bone] < 0.0 { arc.reverse() }
    middle.push(transform(start, second[bone], arc, fraction))
  }

  middle
}

inline fn short_arc(first: Quat<F32>, second: Quat<F32>) -> Arc {
  proved require is_rotation(first), is_rotation(second)
  claim result.is_short()

  (from, to) = (normalized(standardized(first)), normalized(standardized(second)))
  proof negating_keeps_length(to)
  Arc { from, to: if from.dot(to) < 0.0 { -to } else { to } }
}

fn Arc.is_half_a_turn(self) -> Bool { @from.dot(@to).abs() <= half_turn.tolerance }

inline fn Arc.reverse(edit self) {
  proved require @is_short(), dot(@from, @to) <= half_turn.tolerance
  claim @is_short()

  proof negating_keeps_length(@to)
  @to = -@to
}

// This saves working most arcs out twice. It errs on the side of yes.
inline fn may_be_half_a_turn(first: Quat<F32>, second: Quat<F32>) -> Bool {
  ([ax, ay, az, aw], [bx, by, bz, bw]) = (widened(first), widened(second))
  (a, b, margin) = (vec4(ax, ay, az, aw), vec4(bx, by, bz, bw), 2.0 * half_turn.tolerance)
  a.dot(b) * a.dot(b) <= margin * margin * a.dot(a) * b.dot(b)
}

// A root goes as if it had a parent that keeps still and is numbered before it.
inline fn Joint.of(bone: Int, parent: Int?, inverse_rests: [Pose<F64>]) -> Joint {
  proved require 0 <= bone < inverse_rests.size
  proved require if parent is some(index) { 0 <= index < inverse_rests.size }

  inverse_rest = inverse_rests[bone].turn
  index = parent
    else return Joint { parent_rest: Quat.identity(), inverse_rest, is_numbered_first: false }
  parent_rest = inverse_rests[index].turn.inverse()
  Joint { parent_rest, inverse_rest, is_numbered_first: bone < index }
}

// A joint jumps where its blend starts or stops negating. If the blend treats both ends of an arc
// alike, it treats all that's between them alike too.
inline fn Joint.is_smooth_along(self, arc: Arc) -> Bool { @negates(arc.from) == @negates(arc.to) }

// Whether the blend negates this unit quaternion of the bone's. The parent's pose cancels out.
inline fn Joint.negates(self, q: Vec4<F64>) -> Bool {
  from_parent = @parent_rest.times(Quat { parts: [q.x, q.y, q.z, q.w] }).times(@inverse_rest)
  half_turn.is_backward(if @is_numbered_first { from_parent.inverse() } else { from_parent })
}

fn transform(first: Transform, second: Transform, arc: Arc, fraction: F32) -> Transform {
  proved require is_valid_transform(first), is_valid_transform(second), arc.is_short()
  proved require 0.0 <= fraction <= 1.0
  claim is_valid_transform(result), is_on_the_line(result, first, second, fraction)

  (from, to, t) = (first.at, second.at, F64(fraction))
  Transform {
    turn: turn(first.turn, second.turn, arc, t),
    at: vec3(along(from.x, to.x, t), along(from.y, to.y, t), along(from.z, to.z, t)),
  }
}

// Whether the translation is that fraction of the way from the first's to the second's.
pub spec fn is_on_the_line(
  middle: Transform,
  first: Transform,
  second: Transform,
  fraction: F32,
) -> Bool {
  (at, from, to, t) = (middle.at, first.at, second.at, F64(fraction))
  is_along(at.x, from.x, to.x, t)
    and is_along(at.y, from.y, to.y, t)
    and is_along(at.z, from.z, to.z, t)
}

// This allows for rounding.
spec fn is_along(x: F32, from: F32, to: F32, t: F64) -> Bool {
  expected = F64(from) * (1.0 - t) + F64(to) * t
  (F64(x) - expected).abs() <= 1e-6 * (F64(from).abs() + F64(to).abs()) + 1e-30
}

// In F32s, rounding could carry this out of range.
fn along(from: F32, to: F32, t: F64) -> F32 {
  proved require from.abs() <= 1e18, to.abs() <= 1e18, 0.0 <= t <= 1.0
  claim result.abs() <= 1e18, is_along(result, from, to, t)

  F32(F64(from) + (F64(to) - F64(from)) * t)
}

// Turns along the arc at a steady rate. That's a slerp, but `Quat.slerp` has no rule for half a
// turn, and the prover can't follow sines to show that it isn't zero.
fn turn(first: Quat<F32>, second: Quat<F32>, arc: Arc, t: F64) -> Quat<F32> {
  proved require is_rotation(first), is_rotation(second), arc.is_short(), 0.0 <= t <= 1.0
  claim is_rotation(result)

  (from, to) = (arc.from, arc.to)

  // Rounding a bone that doesn't turn could leave the morphs that it drives very slightly on.
  if (to - from).max_abs_component() <= negligible { return first }

  cosine = from.dot(to)
  proof cosine_is_in_range(from, to)

  // Just beside a key that's half a turn from rest, rounding could carry a part of the axis across
  // the tolerance, and the joint would jump.
  if arc.is_half_a_turn() and min(t, 1.0 - t) <= 2.0 * half_turn.tolerance {
    return if t < 0.5 { first } else { second }
  }

  mixed(from, share(1.0 - t, cosine), to, share(t, cosine))
}

// The two are hardly over 90 degrees apart at most, so they can't cancel.
fn mixed(a: Vec4<F64>, a_share: F64, b: Vec4<F64>, b_share: F64) -> Quat<F32> {
  proved require is_unit(a, 1e-4), is_unit(b, 1e-4), dot(a, b) >= -2e-6
  proved require 0.0 <= a_share <= 2.2, 0.0 <= b_share <= 2.2, a_share + b_share >= 0.9
  claim is_rotation(result)

  sum = a * a_share + b * b_share

  // The sum reaches at least `a`'s share along `a`.
  prove dot(sum, a) >= 0.99 * a_share - 1e-5

  // It reaches `b`'s share along `b` too, and one of the shares is large.
  prove dot(sum, b) >= 0.99 * b_share - 1e-5
  Quat { parts: [F32(sum.x), F32(sum.y), F32(sum.z), F32(sum.w)] }
}

// Returns the same four numbers for a rotation, whatever its quaternion's length and sign. The
// largest is 1 or -1, and the first of w, x, y and z that isn't zero is positive.
fn standardized(turn: Quat<F32>) -> Vec4<F64> {
  proved require is_rotation(turn)
  claim is_within(result, 1.0001), not is_within(result, 0.999)

  [x, y, z, w] = widened(turn)
  leading = if w != 0.0 { w } else if x != 0.0 { x } else if y != 0.0 { y } else { z }
  largest = max(max(x.abs(), y.abs()), max(z.abs(), w.abs()))
  prove 1e-46 <= largest <= 4e38  // It was a finite F32, and not zero.
  scaled = vec4(x / largest, y / largest, z / largest, w / largest)
  proof is_a_ratio(x, largest)
  proof is_a_ratio(y, largest)
  proof is_a_ratio(z, largest)
  proof is_a_ratio(w, largest)

  // The largest part is now 1 or -1.
  prove is_within(scaled, 1.0001), not is_within(scaled, 0.999)
  if leading < 0.0 { -scaled } else { scaled }
}

fn normalized(q: Vec4<F64>) -> Vec4<F64> {
  proved require is_within(q, 1.0001), not is_within(q, 0.999)
  claim is_unit(result, 1e-6)

  square = q.x * q.x + q.y * q.y + q.z * q.z + q.w * q.w
  proof has_length(q)  // The square is far from zero, so its root is safe to divide by.
  scale = 1.0 / square.sqrt()
  proof undoes_its_length(square)
  proof scaling_squares(q, square, scale)
  vec4(q.x * scale, q.y * scale, q.z * scale, q.w * scale)
}

// Returns sin(t × angle) / sin(angle), for the angle of up to 90 degrees that has this cosine.
//
// It's a power series in 1 - cosine, from Eberly's "A Fast and Accurate Algorithm for Computing
// SLERP", so a tiny angle is no special case.
fn share(t: F64, cosine: F64) -> F64 {
  proved require 0.0 <= t <= 1.0, -0.001 <= cosine <= 1.001
  claim 0.0 <= result <= 2.2, result >= t - 0.01

  var sum = 1.0
  for term in reverse 1..term_count {
    invariant 0.995 <= sum <= 2.1

    n = F64(term)
    sum = 1.0 + sum * (1.0 - cosine) * ((n * n - t * t) / (n * (2.0 * n + 1.0)))
  }

  t * sum
}
