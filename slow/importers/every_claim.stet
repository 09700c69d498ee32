// Rests its own proofs on each claim that the package offers, under the strictest `must` line.

must not panic

import skinning { Bone, Influence, Skeleton, Skin, Transform, Vertex, WeightedVertex }
import vectors { Vec3, vec3 }
import extra/space { Pose, Quat }

type Figure { skin: Skin, posed: List<Vertex> }
  claim @posed.size == @skin.vertex_count

fn Figure.new(bones: List<Bone>, vertices: [WeightedVertex]) -> Figure {
  claim never panics
  claim terminates
  claim if succeeds { identical(result.skin.vertices, vertices) }
  claim if vertices.any(vertex => vertex.influences.is_empty()) { fails }

  skeleton = Skeleton(bones)
  skin = Skin(skeleton, vertices)

  // The rest pose is always accepted.
  posed = skin.deform(skeleton.rest_pose()) catch _ { never }

  // This relies on what `deform` claims of its result.
  prove skin.is_deformed(skeleton.rest_pose(), posed)
  Figure { skin, posed }
}

fn Figure.pose(edit self, pose: [Transform]) {
  claim never panics
  claim terminates
  claim if succeeds { @skin.is_deformed(pose, @posed) } else { identical(@posed, old @posed) }

  @skin.deform_into(pose, edit @posed)
}

// A short list can't have too many bones, and a caller can prove that without counting them.
fn bind_rigidly(skeleton: Skeleton, bone: Int) -> Skin {
  require 0 <= bone < skeleton.bones.size
  claim succeeds

  influences: List<Influence> = [Influence { bone, weight: 1.0 }]
  zero = Vec3<F32>.zero()
  Skin(skeleton, [WeightedVertex { position: zero, normal: zero, influences }])
}

// A guard of the package's may go unproved if the program runs a function that a spec function
// calls too. So this runs those of the library that its claims could well use.
fn is_ordinary(vertex: WeightedVertex, transform: Transform) -> Bool {
  var used = vertex.influences.filter(influence => influence.weight != 0.0)
  used.sort_by_int(influence => influence.bone)
  bones = used.map(influence => influence.bone)
  weight = used.last()?.weight else return false
  wide = Pose { turn: Quat { parts: [0.0, 0.0, 0.0, 1.0] }, at: transform.at.to_f64() }

  bones.has(0)
    and used.get(4) is none
    and bones.count(bone => Int.min_value() < bone < Int.max_value()) == min(bones.size, 4)
    and weight.is_finite()
    and F64(weight).is_finite()
    and not weight.is_nan()
    and weight < min(F32.max_value(), F32.infinity())
    and [vertex.position, vertex.normal].all(v => -(v * weight) != Vec3<F32>.zero())
    and wide.times(wide.inverse()).turn.to_f32().parts[3] > 0.0
}

fn main() {
  vertex = WeightedVertex {
    position: vec3(1.0, 2.0, 3.0),
    normal: vec3(0.0, 1.0, 0.0),
    influences: [Influence { bone: 0, weight: 1.0 }],
  }

  moved = Transform { ..Transform.identity(), at: vec3(4.0, 0.0, 0.0) }
  var figure = Figure([Bone { parent: none, rest: Transform.identity() }], [vertex])
  figure.pose([moved])
  _ = bind_rigidly(Skeleton([Bone { parent: none, rest: Transform.identity() }]), 0)
  for posed in figure.posed {
    Console.print("{posed.position().x} {is_ordinary(vertex, moved)}")
  }
}
