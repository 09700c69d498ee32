// Random skeletons, meshes, morphs and poses for the tests.

import random { Rng }
import skinning {
  Bone, Driver, Influence, Morph, MorphEntry, Skeleton, Skin, Transform, Vertex, WeightedVertex,
}
import vectors { Vec3, vec3 }
import extra/space { Pose, Quat }
import ./plain
import ./plain_morphs
import ./turns { random_quaternion }

pub data Scene {
  bones: List<Bone>,
  vertices: List<WeightedVertex>,
  pose: List<Transform>,
  morphs: List<Morph> = [],
  amounts: List<F32>? = none,
}

pub fn Scene.random(seed: u64) -> Scene { Scene.with_size(seed, Int(seed % 150)) }

// Few bones make large groups, and many make small ones.
pub fn Scene.with_size(seed: u64, vertex_count: Size) -> Scene {
  var rng = random.new(seed)
  bone_count = 1 + rng.below(12)
  most_influences = 1 + rng.below(10)
  Scene {
    bones: random_bones(edit rng, bone_count),
    vertices: List.filled_by(vertex_count, _ => {
      random_vertex(edit rng, bone_count, 1 + rng.below(most_influences))
    }),
    pose: List.filled_by(bone_count, _ => random_transform(edit rng)),
  }
}

// Its bones turn by round angles, as a person would choose, so many end up half a turn apart.
pub fn Scene.with_round_turns(seed: u64) -> Scene {
  var rng = random.new(seed), scene = Scene.random(seed)
  for bone, edit transform in scene.pose {
    scene.bones[bone].rest.turn = round_turn(edit rng)
    transform.turn = round_turn(edit rng)
  }

  scene
}

// Each vertex's weights tie, or differ in just their last bits.
pub fn Scene.with_close_weights(seed: u64) -> Scene {
  var rng = random.new(seed), scene = Scene.random(seed)
  for edit vertex in scene.vertices {
    least = vertex.influences[0].weight.bits()
    for edit influence in vertex.influences {
      influence.weight = F32.from_bits(least + u32(rng.below(3)))
    }
  }

  scene
}

// A valid scene with the numbers that are likeliest to go wrong: both zeros, the smallest and the
// largest that are allowed, ties, and exact half turns. Its vertices come in runs that share their
// bones, and the runs may be shuffled together.
pub fn Scene.odd(seed: u64, vertex_count: Size) -> Scene {
  var rng = random.new(seed)
  bone_count = 1 + rng.below(one_of(edit rng, [2, 6, 20, 100]))
  most_influences = one_of(edit rng, [1, 2, 4, 5, 8, 40])
  longest_run = one_of(edit rng, [1, 3, 17, 100])

  var bones = random_bones(edit rng, bone_count), vertices = List<WeightedVertex>()
  for edit bone in bones { bone.rest = odd_transform(edit rng) }
  while vertices.size < vertex_count {
    listed = List.filled_by(1 + rng.below(most_influences), _ => rng.below(bone_count))
    for _ in 0..=rng.below(longest_run) { vertices.push(odd_vertex(edit rng, listed)) }
  }

  vertices.truncate(vertex_count)
  if rng.chance(0.5) { rng.shuffle(edit vertices) }
  Scene { bones, vertices, pose: List.filled_by(bone_count, _ => odd_transform(edit rng)) }
}

// The first vertex is weighted to every bone, the next to half of them, and so on, except that none
// has more than the 256 that are allowed.
pub fn Scene.with_many_bones(seed: u64, bone_count: Size) -> Scene {
  var rng = random.new(seed), all_bones = List.filled_by(bone_count, bone => bone)
  vertices = List.filled_by(bone_count.bit_width(), i => {
    rng.shuffle(edit all_bones)
    influences = all_bones[..min(bone_count >> i, 256)].map(bone => {
      Influence { bone, weight: F32(1.0 - rng.float()) }
    })

    WeightedVertex { position: random_point(edit rng), normal: random_point(edit rng), influences }
  })

  Scene {
    bones: List.filled_by(bone_count, _ => Bone { parent: none, rest: random_transform(edit rng) }),
    vertices,
    pose: List.filled_by(bone_count, _ => random_transform(edit rng)),
  }
}

// One vertex that's weighted to every bone, where rounding does the most harm. The heaviest bone is
// almost half a turn from the rest, which pull opposite ways in two long runs. So the sum grows
// large, and then cancels down to the heaviest bone's small share. With a smaller `w`, the bones
// may count as half a turn from the heaviest, and then those below it pull against those above.
pub fn Scene.with_canceling_bones(seed: u64, bone_count: Size, w: F32 = 2e-6) -> Scene {
  var rng = random.new(seed)
  (frame, axis) = (random_transform(edit rng), random_point(edit rng))
  heaviest = rng.below(bone_count)
  pose = List.filled_by(bone_count, bone => {
    if bone == heaviest { return frame }
    is_early = bone - Int(bone > heaviest) < bone_count / 2
    pull = if is_early { axis } else { -axis }
    Pose { ..frame, turn: frame.turn.times(Quat { parts: [pull.x, pull.y, pull.z, w] }) }
  })

  weight = F32(1.0 - rng.float())
  influences = List.filled_by(bone_count, bone => {
    Influence { bone, weight: if bone == heaviest { weight * 1.001 } else { weight } }
  })

  (position, normal) = (random_point(edit rng), random_point(edit rng))
  Scene {
    bones: List.filled(bone_count, Bone { parent: none, rest: Pose.identity() }),
    vertices: [WeightedVertex { position, normal, influences }],
    pose,
  }
}

// Adds a few morphs, of which some are driven and some are at strength 0.
pub fn Scene.with_morphs(take self, seed: u64) -> Scene {
  var rng = random.new(~seed)
  morphs = List.filled_by(rng.below(8), _ => {
    entries = listed_vertices(edit rng, @vertices.size).map(vertex => {
      MorphEntry { vertex, position: random_point(edit rng), normal: random_point(edit rng) }
    })

    (bone, axis, angles) =
      (rng.below(@bones.size), random_point(edit rng), random_point(edit rng) * 4.0)
    driver = Driver { bone, axis, start: angles.x, full: angles.y }
    Morph { entries, driver: if rng.chance(0.5) { driver } else { none } }
  })

  amounts = morphs.map(_ => one_of(edit rng, [F32(0), 1.0, F32(rng.float() * 4.0 - 2.0)]))
  Scene { ..self, morphs, amounts: if rng.chance(0.8) { amounts } else { none } }
}

// Adds morphs with the numbers that are likeliest to go wrong, and offsets that cancel a normal.
pub fn Scene.with_odd_morphs(take self, seed: u64) -> Scene {
  var rng = random.new(~seed)
  morphs = List.filled_by(rng.below(8), _ => {
    entries = listed_vertices(edit rng, @vertices.size).map(vertex => {
      canceling = @vertices[vertex].normal * one_of(edit rng, [F32(-1), -0.999, -0.9999])
      normal = if rng.chance(0.3) { canceling } else { odd_point(edit rng) }
      MorphEntry { vertex, position: odd_point(edit rng), normal }
    })

    driver = odd_driver(edit rng, @bones.size)
    Morph { entries, driver: if rng.chance(0.5) { driver } else { none } }
  })

  amounts =
    morphs.map(_ => one_of(edit rng, [F32(0), -0.0, 1e-45, 1.0, 1.0, -1.0, 1000.0, -1000.0]))
  Scene { ..self, morphs, amounts: if rng.chance(0.8) { amounts } else { none } }
}

pub fn Scene.deformed(self) -> List<Vertex> {
  Skin(Skeleton(@bones), @vertices, @morphs).deform(@pose, @amounts)
}

pub fn Scene.strengths(self) -> List<F64> {
  plain_morphs.strengths(@morphs, @bones, @pose, @amounts)
}

pub fn Scene.deformed_plainly(self) -> List<Vertex> {
  var out = List<Vertex>()
  shaped = plain_morphs.morphed(@vertices, @morphs, @strengths())
  plain.Model(@bones, shaped).deform_into(@pose, edit out)
  out
}

// Moves one point among bones that all rest at the origin, and that each have one of the weights.
pub fn blended(point: Vec3<F32>, weights: [F32], take pose: List<Transform>) -> Vertex {
  influences = List.filled_by(weights.size, bone => Influence { bone, weight: weights[bone] })
  bones = List.filled(weights.size, Bone { parent: none, rest: Pose.identity() })
  vertex = WeightedVertex { position: point, normal: point, influences }
  Scene { bones, vertices: [vertex], pose }.deformed()[0]
}

// A parent is as likely to come after its child as before it.
fn random_bones(edit rng: Rng, count: Size) -> List<Bone> {
  var order = List.filled_by(count, bone => bone)
  rng.shuffle(edit order)

  var bones = List.filled_by(count, _ => Bone { parent: none, rest: random_transform(edit rng) })
  for i, bone in order {
    if rng.chance(0.9) { bones[bone].parent = rng.choice(order[..i]) }
  }

  bones
}

// Bones may repeat, weights often tie, and some are zero.
fn random_vertex(edit rng: Rng, bone_count: Size, influence_count: Size) -> WeightedVertex {
  influences = List.filled_by(influence_count, i => {
    weight = if rng.chance(0.5) { F32(1.0 - rng.float()) } else { F32(rng.below(2) + Int(i == 0)) }
    Influence { bone: rng.below(bone_count), weight }
  })

  WeightedVertex { position: random_point(edit rng), normal: random_point(edit rng), influences }
}

fn random_transform(edit rng: Rng) -> Transform {
  Pose { turn: random_quaternion(edit rng), at: random_point(edit rng) }
}

// The tiny part is what an F32 makes of the cosine of 90 degrees.
fn round_turn(edit rng: Rng) -> Quat<F32> {
  var parts = [F32(0); 4]
  for edit part in parts {
    part = one_of(edit rng, [F32(0), 0.0, 0.0, 1.0, -1.0, -4.371139e-8])
  }

  parts[rng.below(4)] = 1.0
  Quat { parts }
}

fn random_point(edit rng: Rng) -> Vec3<F32> {
  vec3(rng.float() * 2.0 - 1.0, rng.float() * 2.0 - 1.0, rng.float() * 2.0 - 1.0).to_f32()
}

fn odd_vertex(edit rng: Rng, bones: [Int]) -> WeightedVertex {
  var influences = bones.map(bone => {
    weights: [F32; 8] = [1e-45, 1e-38, 1e-20, 1.0, 1.0, 1.0, F32(1.0 - rng.float()), 3.4e38]
    Influence { bone, weight: one_of(edit rng, weights) }
  })

  // An unused slot may be anywhere, and may name any bone at all.
  while rng.chance(0.2) {
    bone = one_of(edit rng, [-1, bones[0], 65_535, 65_536, Int.max_value()])
    unused = Influence { bone, weight: one_of(edit rng, [F32(0), -0.0]) }
    influences.insert(rng.below(influences.size + 1), unused)
  }

  WeightedVertex { position: odd_point(edit rng), normal: odd_point(edit rng), influences }
}

fn odd_transform(edit rng: Rng) -> Transform {
  if rng.chance(0.3) { return random_transform(edit rng) }

  var parts = [F32(0); 4]
  for edit part in parts {
    part = one_of(edit rng, [F32(0), -0.0, 0.0, 1.0, -1.0, 1e-45, -1e-30])
  }

  parts[rng.below(4)] = one_of(edit rng, [F32(1), -1.0, 1e-45, -3.4e38])
  Pose { turn: Quat { parts }, at: odd_point(edit rng) }
}

fn odd_driver(edit rng: Rng, bone_count: Size) -> Driver {
  var axis = odd_point(edit rng)
  axis.z = one_of(edit rng, [F32(1), -1e-45, 3.4e38])
  var angles: [F32; 7] = [0.0, 1e-45, -1e-45, 1.0, -3.1415927, 3.4e38, -3.4e38]
  rng.shuffle(edit angles)
  Driver { bone: rng.below(bone_count), axis, start: angles[0], full: angles[1] }
}

// They're drawn from a run of the mesh, in any order and with repeats. Many runs reach its end,
// where a block has spare lanes.
fn listed_vertices(edit rng: Rng, vertex_count: Size) -> List<Int> {
  if vertex_count == 0 { return [] }
  first = rng.below(vertex_count)
  span = min(1 + rng.below(vertex_count), vertex_count - first)
  List.filled_by(rng.below(2 * span), _ => first + rng.below(span))
}

fn odd_point(edit rng: Rng) -> Vec3<F32> {
  size = one_of(edit rng, [F32(0), -0.0, 1e-44, 1e-22, 1.0, 1.0, 1.0, 1e18])
  if rng.chance(0.2) { vec3(size, -size, size) } else { random_point(edit rng) * size }
}

fn one_of<T: Plain>(edit rng: Rng, choices: [T]) -> T { choices[rng.below(choices.size)] }
