// Bends a character's mesh around its posed skeleton, by dual-quaternion skinning.

pub module

import ./blocks { Link, LinkNumbers, Section }
import ./dual_quat { DualQuat }
import ./kernel
import ./mesh
import ./problem
import ./skeleton as skeletons

pub type Problem = problem.Problem
pub type Transform = skeletons.Transform
pub type Bone = skeletons.Bone
pub type Skeleton = skeletons.Skeleton
pub type Influence = mesh.Influence
pub type WeightedVertex = mesh.WeightedVertex
pub type Vertex = mesh.Vertex

// A mesh that's bound to a skeleton, with its vertices grouped and ready for any pose.
pub type Skin {
  skeleton: Skeleton,
  pub readonly vertex_count: Size,
  links: List<Link>,
  section: Section,
}

pub fn Skin.new(take skeleton: Skeleton, vertices: [WeightedVertex]) -> Skin fails Problem {
  var links = LinkNumbers()
  bound = List.filled_by(vertices.size, i => mesh.bind(vertices[i], i, skeleton.bones.size))
  section = blocks.pack(bound, edit links)
  Skin { skeleton, vertex_count: vertices.size, links: links.keys(), section }
}

// Returns the posed vertices, in their original order. The pose has a transform for each bone,
// relative to its parent, which takes the place of the bone's `rest`.
pub fn Skin.deform(self, pose: [Transform]) -> List<Vertex> fails Problem {
  var out = List<Vertex>()
  @deform_into(pose, edit out)
  out
}

// Like `deform`, but reuses the memory of `out`, whose contents it replaces. That's faster when
// there are many poses. If the pose is refused, `out` is left as it was.
pub fn Skin.deform_into(self, pose: [Transform], edit out: List<Vertex>) fails Problem {
  bones = skeletons.motions(@skeleton, pose).map(motion => DualQuat.of(motion))
  palette = @links.map(link => bones[link.bone].aligned_with(bones[link.heaviest]))

  out.truncate(@vertex_count)
  out.grow_to(@vertex_count, Vertex { parts: [0.0; 6] })
  kernel.deform_section(@section, palette, edit out)
}
