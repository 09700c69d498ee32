// The plain vertex-by-vertex version, for the tests and the benchmark. It groups nothing, calls
// none of the package's code, and takes its input to be valid.

import skinning { Bone, Influence, Transform, Vertex, WeightedVertex }
import vectors { Vec3, vec3 }
import extra/space { Pose, Quat }

pub type Model { bones: List<Bone>, vertices: List<TidyVertex> }

// Its influences have each bone once, in rising order, with weights that add up to 1.
data TidyVertex {
  position: Vec3<F32>,
  normal: Vec3<F32>,
  influences: List<Influence>,
  heaviest: Int,
}

// The rotation, and then the dual part.
type Motion = [F32; 8]

pub fn Model.new(take bones: List<Bone>, vertices: [WeightedVertex]) -> Model {
  Model { bones, vertices: vertices.map(tidy) }
}

fn tidy(vertex: WeightedVertex) -> TidyVertex {
  var sums = Map<Int, F64>(), total = 0.0
  for influence in vertex.influences.sorted_by(each => (each.bone, each.weight)) {
    if influence.weight == 0.0 { continue }
    sums.get_or_insert(influence.bone, 0.0) += F64(influence.weight)
    total += F64(influence.weight)
  }

  TidyVertex {
    position: vertex.position,
    normal: vertex.normal,
    influences: sums.map((bone, sum) => Influence { bone, weight: F32(sum / total) }),
    heaviest: sums.entry_list().max_by(entry => entry.value)?.key else panic("no weight"),
  }
}

// `simd` lets this use the processor's fused multiply-add, so that its time is a fair baseline.
pub simd fn Model.deform_into(self, pose: [Transform], edit out: List<Vertex>) {
  moves = List.filled_by(@bones.size, bone => moved_by(@bones, pose, bone))
  motions = moves.map(as_motion)
  out.clear()
  for vertex in @vertices { out.push(apply(blend(vertex, moves, motions), vertex)) }
}

// Returns what the pose does to a point that's fixed to the bone.
pub fn moved_by(bones: [Bone], pose: [Transform], bone: Int) -> Pose<F64> {
  place(bones, pose, bone).times(place(bones, bones.map(each => each.rest), bone).inverse())
}

// allow(may-not-terminate): the bones of a valid skeleton form no loop.
pub fn place(bones: [Bone], pose: [Transform], bone: Int) -> Pose<F64> {
  [x, y, z, w] = pose[bone].turn.parts
  turn = Quat { parts: [F64(x), F64(y), F64(z), F64(w)] }.normalize() else panic("no rotation")
  local = Pose { turn, at: pose[bone].at.to_f64() }
  if bones[bone].parent is some(parent) { place(bones, pose, parent).times(local) } else { local }
}

fn as_motion(pose: Pose<F64>) -> Motion {
  dual = Quat { parts: [pose.at.x / 2.0, pose.at.y / 2.0, pose.at.z / 2.0, 0.0] }.times(pose.turn)
  (q, d) = (pose.turn.to_f32().parts, dual.to_f32().parts)
  [q[0], q[1], q[2], q[3], d[0], d[1], d[2], d[3]]
}

// Goes by the turn from the lower bone to the higher, and at half a turn by that turn's axis.
fn is_opposite(moves: [Pose<F64>], a: Int, b: Int) -> Bool {
  [x, y, z, w] = moves[min(a, b)].turn.inverse().times(moves[max(a, b)].turn).parts
  ([w, x, y, z].first_where(part => part.abs() > 1e-6) else panic("no rotation")) < 0.0
}

inline fn blend(vertex: TidyVertex, moves: [Pose<F64>], motions: [Motion]) -> Motion {
  var sum = [F32(0); 8]
  for influence in vertex.influences {
    (q, h) = (motions[influence.bone], motions[vertex.heaviest])
    dot = q[0] * h[0] + q[1] * h[1] + q[2] * h[2] + q[3] * h[3]

    // F32s are quicker, and are good enough except near half a turn.
    is_negated = if dot.abs() > 1e-5 {
      dot < 0.0
    } else {
      is_opposite(moves, influence.bone, vertex.heaviest)
    }

    weight = if is_negated { -influence.weight } else { influence.weight }
    for part in 0..8 { sum[part] = weight.mul_add(q[part], sum[part]) }
  }

  sum
}

// With the rotation (r, w) and the dual part (d, e), a point p goes to
// p + 2 (r x (r x p + w p + d) + w d - e r) / (r . r + w w), and a normal leaves out d and e.
inline fn apply(sum: Motion, vertex: TidyVertex) -> Vertex {
  [x, y, z, w, dx, dy, dz, e] = sum
  (r, d, p, n) = (vec3(x, y, z), vec3(dx, dy, dz), vertex.position, vertex.normal)
  s = 2.0 / w.mul_add(w, z.mul_add(z, y.mul_add(y, x * x)))

  new_p = fused(s, crossed(r, crossed(r, p, fused(w, p, d)), fused(w, d, r * -e)), p)
  new_n = fused(s, crossed(r, crossed(r, n, n * w), Vec3<F32>.zero()), n)
  Vertex { parts: [new_p.x, new_p.y, new_p.z, new_n.x, new_n.y, new_n.z] }
}

// Returns s a + b.
inline fn fused(s: F32, a: Vec3<F32>, b: Vec3<F32>) -> Vec3<F32> {
  vec3(s.mul_add(a.x, b.x), s.mul_add(a.y, b.y), s.mul_add(a.z, b.z))
}

// Returns a x b + c.
inline fn crossed(a: Vec3<F32>, b: Vec3<F32>, c: Vec3<F32>) -> Vec3<F32> {
  x = a.y.mul_add(b.z, a.z.mul_add(-b.y, c.x))
  y = a.z.mul_add(b.x, a.x.mul_add(-b.z, c.y))
  z = a.x.mul_add(b.y, a.y.mul_add(-b.x, c.z))
  vec3(x, y, z)
}
