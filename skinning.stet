// Bends a character's mesh around its posed skeleton, by dual-quaternion skinning.

pub module

must not panic

part proofs/skinning

import extra/space { Pose }
import ./blocks { Numbering, Row, Section, is_numbering, keys }
import ./catalog { Link }
import ./dual_quat { DualQuat, is_palette }
import ./groups
import ./kernel
import ./mesh
import ./model
import ./morph_model { is_listed, is_right }
import ./morphs as morphing {
  BoundMorph, Pull, are_bound, are_pulls, are_valid_amounts, bind_morphs, is_valid_morph,
  pulls_are_right, pulls_by_section, stay_within, unlisted_has_no_offset,
}
import ./problem
import ./proofs/agreement {
  are_offsets, morphing_shapes, no_offset_changes_nothing, rest_is_shaped, section_is_right,
}
import ./records
import ./sections { even_section_size, pack_sections, section_count, section_of }
import ./shape { is_shape_of, morphed_shape }
import ./skeleton as skeletons
import ./transforms { is_valid_pose }

pub type Problem = problem.Problem
pub type Transform = records.Transform
pub type Bone = records.Bone
pub type Skeleton = skeletons.Skeleton
pub type Influence = records.Influence
pub type WeightedVertex = records.WeightedVertex
pub type Vertex = records.Vertex
pub type Morph = records.Morph
pub type MorphEntry = records.MorphEntry
pub type Driver = records.Driver

// The most vertices that a section can hold. A mesh with more is deformed on several cores.
pub const section_size = groups.max_section_size

// A mesh that's bound to a skeleton, with its vertices grouped and ready for any pose.
pub type Skin {
  skeleton: Skeleton,
  pub readonly vertex_count: Size,
  links: List<Link>,
  sections: List<Section>,
  bound_morphs: List<BoundMorph>,

  // The mesh and its morphs as the caller gave them. Only claims can read these, and they take no
  // memory.
  pub readonly vertices: ProofOnly<List<WeightedVertex>>,
  pub readonly morphs: ProofOnly<List<Morph>>,
}
  claim @vertices.size == @vertex_count, @sections.size == section_count(@vertex_count)
  claim every vertex in @vertices { mesh.is_valid(vertex, @skeleton.bones.size) }
  claim every link in @links { link.is_within(@skeleton.bones.size) }
  claim every number, section in @sections { section.holds(section_of(@vertices, number), @links) }
  claim every morph in @morphs { is_valid_morph(morph, @vertex_count, @skeleton.bones.size) }
  claim are_bound(@bound_morphs, @morphs, @vertex_count, even_section_size(@vertex_count))

// The morphs are numbered from 0, in the order that they're given.
pub fn Skin.new(take skeleton: Skeleton, vertices: [WeightedVertex], morphs: [Morph] = []) -> Skin
    fails Problem {
  spec bone_count = (old skeleton).bones.size

  claim never panics
  claim terminates
  claim succeeds
    == ((every vertex in vertices { mesh.is_valid(vertex, bone_count) })
      and every morph in morphs { is_valid_morph(morph, vertices.size, bone_count) })
  claim if succeeds { result.vertex_count == vertices.size }
  claim if succeeds {
    identical(result.vertices, vertices) and identical(result.skeleton, skeleton)
  }

  claim if succeeds { identical(result.morphs, morphs) }

  packed = pack_sections(vertices, skeleton.bones.size)
  bound_morphs =
    bind_morphs(morphs, vertices.size, skeleton.bones.size, even_section_size(vertices.size))
  var numbering = Numbering(), sections = List<Section>()
  for number, section in take packed {
    invariant is_numbering(numbering), sections.size == number
    invariant every link in keys(numbering) { link.is_within(bone_count) }
    invariant every done, each in sections {
      each.holds(section_of(vertices, done), keys(numbering))
    }

    sections.push(section.into_section(edit numbering))
  }

  Skin {
    skeleton,
    vertex_count: vertices.size,
    links: numbering.keys(),
    sections,
    bound_morphs,
    vertices: proof_only(vertices),
    morphs: proof_only(morphs),
  }
}

// Returns the posed vertices, in their original order. The pose has a transform for each bone,
// relative to its parent, which takes the place of the bone's `rest`. `amounts` has a number for
// each morph, from -1,000 to 1,000. With none, a driven morph has 1 and any other has 0.
pub fn Skin.deform(self, pose: [Transform], amounts: [F32]? = none) -> List<Vertex> fails Problem {
  claim never panics
  claim terminates
  claim succeeds
    == (is_valid_pose(pose, @skeleton.bones.size) and are_valid_amounts(amounts, @morphs.size))
  claim if succeeds { @is_deformed_with(pose, amounts, result) }

  var out = List<Vertex>()
  @deform_into(pose, edit out, amounts)
  out
}

// Like `deform`, but reuses the memory of `out`, whose contents it replaces. That's faster when
// there are many poses. If the pose is refused, `out` is left as it was.
pub fn Skin.deform_into(self, pose: [Transform], edit out: List<Vertex>, amounts: [F32]? = none)
    fails Problem {
  claim never panics
  claim terminates
  claim succeeds
    == (is_valid_pose(pose, @skeleton.bones.size) and are_valid_amounts(amounts, @morphs.size))
  claim if succeeds { @is_deformed_with(pose, amounts, out) } else { identical(out, old out) }

  // These two check the pose and the amounts, so nothing after them fails.
  motions = skeletons.motions(@skeleton, pose)
  strengths = morphing.strengths(@bound_morphs, @skeleton.bones, pose, amounts)
  palette = dual_quat.palette(@links, motions)
  pulls = pulls_by_section(@bound_morphs, strengths, @sections.size)

  out.truncate(@vertex_count)
  out.grow_to(@vertex_count, Vertex { parts: [0.0; 6] })

  // In each section, the morphs shape the vertices, and then the bones move them.
  size = even_section_size(@vertex_count)
  out.parallel_chunks(size, (start, edit part) => {
    // The earlier sections have their results.
    invariant @is_right_up_to(start, out, motions, strengths)

    number = start / size
    proof section_is_ready(self, number, pulls[number], strengths)
    section = @sections[number]
    morphed = morphed_shape(section, start, pulls[number])
    shape = morphed else section.blocks.rest
    kernel.deform_section(section, shape, palette, edit part)
    proof part_is_right(self, number, pulls[number], shape, palette, motions, strengths, part)
  })

  proof all_is_right(self, pose, amounts, motions, strengths, out)
}

// Whether `out` has a result for each vertex, in the caller's order. Each is finite and equals the
// plain version's for the vertex's morphed shape, wherever F32s have room for the plain version's
// arithmetic. For a vertex that no morph in use lists, that's the shape that it was bound in.
pub spec fn Skin.is_deformed_with(self, pose: [Transform], amounts: [F32]?, out: [Vertex]) -> Bool {
  if out.size != @vertex_count or pose.size != @skeleton.bones.size { return false }

  motions = model.motions(@skeleton.bones, pose)
  strengths = morph_model.strengths(@morphs, @skeleton.bones, pose, amounts)
  offsets = morph_model.offsets(@morphs, strengths, @vertex_count)
  every i, vertex in @vertices {
    is_right(out[i], vertex, offsets[i], motions)
      and (is_listed(@morphs, strengths, i) or model.is_right(out[i], vertex, motions))
  }
}

// This is `is_deformed_with`, for a pose that's given no amounts.
pub spec fn Skin.is_deformed(self, pose: [Transform], out: [Vertex]) -> Bool {
  @is_deformed_with(pose, none, out)
}
