// Morphs and amounts that make no sense are refused, in the name of the first one at fault.

import skinning { Morph, MorphEntry, Problem, Skin, WeightedVertex }
import vectors { Vec3, vec3 }
import ./arm { arm, elbow }

// Binds the morph as number 1, after one that's empty and before one that's at fault.
fn refusal(take morph: Morph, vertex: WeightedVertex = elbow()) -> Problem {
  last = Morph { entries: [MorphEntry { vertex: -1 }] }
  _ = Skin(arm(), [vertex], [Morph { entries: [] }, morph, last]) catch problem { return problem }
  panic("the morphs were accepted")
}

fn listing(entry: MorphEntry) -> Morph { Morph { entries: [MorphEntry { vertex: 0 }, entry] } }

test "a morph can't list a vertex that doesn't exist" {
  problem = refusal(listing(MorphEntry { vertex: each(1, -1, Int.max_value(), Int.min_value()) }))
  expect problem == :unknown_morph_vertex(1)
  expect "{problem}" == "morph 1 lists a vertex that isn't in the mesh"
}

test "an offset has to be within 1e18" {
  bad = each(F32(2e18), -2e18, F32.nan(), F32.infinity())
  offset: Vec3<F32> = each(vec3(bad, 0.0, 0.0), vec3(0.0, bad, 0.0), vec3(0.0, 0.0, bad))
  entry = each(MorphEntry { vertex: 0, position: offset }, MorphEntry { vertex: 0, normal: offset })
  problem = refusal(listing(entry))
  expect problem == :bad_offset(1)
  expect "{problem}" == "morph 1 has an offset that isn't within 1e18 of zero"
}

test "the largest offsets are accepted, so the next morph is named" {
  far: Vec3<F32> = vec3(1e18, -1e18, 1e18)
  entry = MorphEntry { vertex: 0, position: far, normal: -far }
  expect refusal(listing(entry)) == :unknown_morph_vertex(2)
}

test "a fault in the mesh is named first" {
  var vertex = elbow()
  vertex.influences[0].weight = -1.0
  expect refusal(listing(MorphEntry { vertex: 1 }), vertex) == :bad_weight(0)
}
