// Bends a character's mesh around its posed skeleton, by dual-quaternion skinning.

pub module

must not panic

import ./blocks { LinkNumbers, Section, is_numbering, keys }
import ./catalog { Link }
import ./drivers
import ./dual_quat { DualQuat, are_opposed }
import ./groups
import ./kernel
import ./mesh
import ./model { is_right }
import ./morphs as morphing { BoundMorph, bind_morphs, is_valid_morph, pulls_by_section }
import ./problem
import ./proofs/agreement { is_palette, section_is_right }
import ./sections { even_section_size, pack_sections, section_count, section_of }
import ./shape { morph_section }
import ./skeleton as skeletons

pub type Problem = problem.Problem
pub type Transform = skeletons.Transform
pub type Bone = skeletons.Bone
pub type Skeleton = skeletons.Skeleton
pub type Influence = mesh.Influence
pub type WeightedVertex = mesh.WeightedVertex
pub type Vertex = mesh.Vertex
pub type Morph = morphing.Morph
pub type MorphEntry = morphing.MorphEntry
pub type Driver = drivers.Driver

// A mesh with more vertices than this is deformed on several cores.
pub const section_size = groups.section_size

// A mesh that's bound to a skeleton, with its vertices grouped and ready for any pose.
pub type Skin {
  skeleton: Skeleton,
  pub readonly vertex_count: Size,
  links: List<Link>,
  sections: List<Section>,
  bound_morphs: List<BoundMorph>,

  // The mesh as the caller gave it. Only claims can read this, and it takes no memory.
  pub readonly vertices: ProofOnly<List<WeightedVertex>>,
}
  claim @vertices.size == @vertex_count, @sections.size == section_count(@vertex_count)
  claim every vertex in @vertices { mesh.is_valid(vertex, @skeleton.bones.size) }
  claim every link in @links { link.is_within(@skeleton.bones.size) }
  claim every number, section in @sections { section.holds(section_of(@vertices, number), @links) }

// The morphs are numbered from 0, in the order that they're given.
pub fn Skin.new(take skeleton: Skeleton, vertices: [WeightedVertex], morphs: [Morph] = []) -> Skin
    fails Problem {
  spec bone_count = (old skeleton).bones.size

  claim never panics
  claim terminates
  claim succeeds
    == ((every vertex in vertices { mesh.is_valid(vertex, bone_count) })
      and every morph in morphs { is_valid_morph(morph, vertices.size, bone_count) })
  claim if succeeds { result.vertex_count == vertices.size }
  claim if succeeds {
    identical(result.vertices, vertices) and identical(result.skeleton, skeleton)
  }

  packed = pack_sections(vertices, skeleton.bones.size)
  bound_morphs =
    bind_morphs(morphs, vertices.size, skeleton.bones.size, even_section_size(vertices.size))
  var links = LinkNumbers(), sections = List<Section>()
  for number, section in take packed {
    invariant is_numbering(links), sections.size == number
    invariant every link in keys(links) { link.is_within(bone_count) }
    invariant every done, each in sections { each.holds(section_of(vertices, done), keys(links)) }

    sections.push(section.into_section(edit links))
  }

  Skin {
    skeleton,
    vertex_count: vertices.size,
    links: links.keys(),
    sections,
    bound_morphs,
    vertices: proof_only(vertices),
  }
}

// Returns the posed vertices, in their original order. The pose has a transform for each bone,
// relative to its parent, which takes the place of the bone's `rest`. `amounts` has a number for
// each morph, from -1,000 to 1,000. With none, a driven morph has 1 and any other has 0.
pub fn Skin.deform(self, pose: [Transform], amounts: [F32]? = none) -> List<Vertex> fails Problem {
  claim never panics
  claim terminates
  claim succeeds == skeletons.is_valid_pose(pose, @skeleton.bones.size)
  claim if succeeds { @is_deformed(pose, result) }

  var out = List<Vertex>()
  @deform_into(pose, edit out, amounts)
  out
}

// Like `deform`, but reuses the memory of `out`, whose contents it replaces. That's faster when
// there are many poses. If the pose is refused, `out` is left as it was.
pub fn Skin.deform_into(self, pose: [Transform], edit out: List<Vertex>, amounts: [F32]? = none)
    fails Problem {
  claim never panics
  claim terminates
  claim succeeds == skeletons.is_valid_pose(pose, @skeleton.bones.size)
  claim if succeeds { @is_deformed(pose, out) } else { identical(out, old out) }

  motions = skeletons.motions(@skeleton, pose)
  strengths = morphing.strengths(@bound_morphs, @skeleton.bones, pose, amounts)
  pulls = pulls_by_section(@bound_morphs, strengths, @sections.size)
  bones = motions.map(motion => DualQuat.of(motion))
  palette = @links.map(link => {
    bones[link.bone].negated_if(are_opposed(motions, link.bone, link.heaviest))
  })

  prove identical(motions, model.motions(@skeleton.bones, pose))
  prove is_palette(palette, @links, motions)

  out.truncate(@vertex_count)
  out.grow_to(@vertex_count, Vertex { parts: [0.0; 6] })
  size = even_section_size(@vertex_count)
  out.parallel_chunks(size, (start, edit part) => {
    invariant out.size == @vertex_count
    invariant every i in 0..min(start, out.size) { is_right(out[i], @vertices[i], motions) }

    spec vertices = section_of(@vertices, start / size)
    prove start / size < @sections.size, identical(vertices, @vertices[start..start + part.size])
    prove @sections[start / size].holds(vertices, @links)
    section = @sections[start / size]
    if pulls[start / size].is_empty() {
      kernel.deform_section(section, section.blocks.rest, palette, edit part)
    } else {
      shape = morph_section(section, start, pulls[start / size])
      kernel.deform_section(section, shape, palette, edit part)
    }

    proof section_is_right(section, vertices, @links, palette, motions, part)
  })
}

// Whether `out` has a result for each vertex, in the caller's order. Each is finite and equals the
// plain version's, wherever F32s have room for the plain version's arithmetic.
pub spec fn Skin.is_deformed(self, pose: [Transform], out: [Vertex]) -> Bool {
  out.size == @vertex_count and pose.size == @skeleton.bones.size and every i, vertex in @vertices {
    is_right(out[i], vertex, model.motions(@skeleton.bones, pose))
  }
}
