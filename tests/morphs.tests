// What morphs that are set by hand do to a shape.

import skinning {
  Bone, Influence, Morph, MorphEntry, Skeleton, Skin, Transform, Vertex, WeightedVertex,
}
import vectors { Vec3, vec3 }
import ./arm { arm, bent, elbow, with_two_morphs }
import ./checks { is_finite, is_roughly }

test "morphs apply before the bones, and leave no trace in the next pose" {
  skin = with_two_morphs()
  var out = List<Vertex>()
  skin.deform_into(bent(0.0), edit out, [2.0, -1.0])
  expect is_roughly(out[0].position(), 0.6, 1.5, 0.0)

  skin.deform_into(bent(90.0), edit out, [1.0, 0.0])
  expect is_roughly(out[0].position(), 0.293, 0.707, 0.0)
  expect is_roughly(out[0].normal(), -0.707, 0.707, 0.0)

  if each(true, false) {
    skin.deform_into(bent(0.0), edit out, [0.0, 0.0])
  } else {
    skin.deform_into(bent(0.0), edit out)
  }

  expect out == [Vertex(elbow().position, elbow().normal)]
}

fn morphed_normal(own: Vec3<F32>, offset: Vec3<F32>, amount: F32) -> Vec3<F32> {
  morph = Morph { entries: [MorphEntry { vertex: 0, normal: offset }] }
  skin = Skin(arm(), [WeightedVertex { ..elbow(), normal: own }], [morph])
  skin.deform(bent(0.0), [amount])[0].normal()
}

const up: Vec3<F32> = vec3(0.0, 1.0, 0.0)

test "a morphed normal is scaled to the length of the vertex's own" {
  expect is_roughly(morphed_normal(up, vec3(1.0, -1.0, 0.0), 0.5), 0.707, 0.707, 0.0)
  expect is_roughly(morphed_normal(up, -up, 2.0), 0.0, -1.0, 0.0)
  expect is_roughly(morphed_normal(up * 2.0, vec3(2.0, 0.0, 0.0), 1.0), 1.414, 1.414, 0.0)
  expect morphed_normal(up * 0.0, vec3(2.0, 0.0, 0.0), 1.0) == Vec3<F32>.zero()
}

test "a morphed normal keeps its length, even if an F32 can't hold its square" {
  (own, offset) = each((F32(1e-30), F32(1e-30)), (1e-30, 1e18), (1e18, 1e18))
  scaled = morphed_normal(up * own, vec3(offset, 0.0, 0.0), 1000.0)
  expect is_roughly(scaled / own, 1.0, if own == offset { 0.001 } else { 0.0 }, 0.0)
}

test "a vertex keeps its own normal if the sum is at most a thousandth as long" {
  expect morphed_normal(up, -up, 1.0) == up

  long = up * 1000.0
  expect morphed_normal(long, vec3(1.0, -1000.0, 0.0), 1.0) == long
  expect is_roughly(morphed_normal(long, vec3(1.0000001, -1000.0, 0.0), 1.0), 1000.0, 0.0, 0.0)
}

test "morphs find their vertices across the edges of sections, in any order" {
  set_time_limit(120s)
  skeleton = Skeleton(List.filled(60, Bone { parent: none, rest: Transform.identity() }))
  vertices = List.filled_by(100_000, k => WeightedVertex {
    position: vec3(F32(k), 0.0, 0.0),
    normal: up,
    influences: [Influence { bone: k % 60, weight: 1.0 }],
  })

  morphs = List.filled_by(300, m => Morph {
    entries: List.filled_by(2000, i => MorphEntry { vertex: 300 * m + 1999 - i, position: up }),
  })

  amounts = List.filled_by(300, m => F32(m))
  moved = Skin(skeleton, vertices, morphs).deform(skeleton.rest_pose(), amounts)
  for (k, y) in [(4095, 70.0), (4096, 70.0), (4100, 63.0), (91_699, 299.0), (91_700, 0.0)] {
    expect is_roughly(moved[k].position(), F64(k), y, 0.0)
  }
}

test "a thousand of the largest offsets, at the largest amounts, stay finite" {
  far: Vec3<F32> = vec3(1e18, 1e18, 1e18)
  morph = Morph { entries: [MorphEntry { vertex: 0, position: far, normal: far }] }
  skin = Skin(arm(), [elbow()], List.filled(1000, morph))
  amounts = List.filled(1000, F32(1000))

  still = skin.deform(bent(0.0), amounts)[0]
  expect is_roughly(still.position() / 1e24, 1.0, 1.0, 1.0)
  expect is_roughly(still.normal(), 0.577, 0.577, 0.577)
  expect is_finite(skin.deform(bent(90.0), amounts)[0])
}

test "large offsets that cancel leave the vertex where it was" {
  far: Vec3<F32> = vec3(1e18, 1e18, 1e18)
  morph = Morph { entries: [MorphEntry { vertex: 0, position: far, normal: far }] }
  moved = Skin(arm(), [elbow()], [morph, morph]).deform(bent(0.0), [1000.0, -1000.0])
  expect moved == [Vertex(elbow().position, elbow().normal)]
}
