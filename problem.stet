// Why a skeleton, a mesh, a morph, a pose or a fraction is refused.
//
// Callers use skinning.stet's name for a Problem. But a library can only pass one on to Python,
// Rust or Go if it's declared in a pub module, and an alias isn't enough.

pub module

import vectors { Vec3 }

// Larger coordinates could overflow an F32 as they're added along a chain of bones and blended.
internal const max_coordinate: F32 = 1e18

// A blend of n bones can cancel down to a length of 1/n, while its rounding errors grow with n.
// With this many they're under 1% of it, and with thousands they can be all that's left.
internal const max_bones_per_vertex = 256

// How far from zero a morph's amount may be.
internal const max_amount: F32 = 1000.0

// Each number is the index of the bone, the vertex or the morph that's at fault.
pub type Problem =
  | unknown_parent(Int)
  | no_root(Int)  // The lowest bone that's on a loop of parents.
  | bad_rotation(Int)
  | bad_translation(Int)
  | wrong_pose_size
  | bad_vertex(Int)
  | unknown_bone(Int)
  | bad_weight(Int)
  | unweighted(Int)
  | too_many_bones(Int)
  | unknown_morph_vertex(Int)
  | bad_offset(Int)
  | unknown_morph_bone(Int)
  | bad_axis(Int)
  | bad_angles(Int)
  | wrong_amount_count
  | bad_amount(Int)
  | bad_fraction

Problem is Shown {
  fn text(self) -> Text {
    match self {
      :unknown_parent(bone) => "bone {bone}'s parent isn't in the skeleton"
      :no_root(bone) => "bone {bone} is on a loop of parents, so it's its own ancestor"
      :bad_rotation(bone) => "bone {bone}'s rotation is zero or isn't finite"
      :bad_translation(bone) => "bone {bone}'s translation isn't within 1e18 of zero"
      :wrong_pose_size => "the pose doesn't have one transform for each bone"
      :bad_vertex(vertex) => "vertex {vertex}'s position or normal isn't within 1e18 of zero"
      :unknown_bone(vertex) => "vertex {vertex} is weighted to a bone that isn't in the skeleton"
      :bad_weight(vertex) => "vertex {vertex} has a weight that's negative or isn't finite"
      :unweighted(vertex) => "vertex {vertex} isn't weighted to any bone"
      :too_many_bones(vertex) =>
        "vertex {vertex} is weighted to more than {max_bones_per_vertex} bones"
      :unknown_morph_vertex(morph) => "morph {morph} lists a vertex that isn't in the mesh"
      :bad_offset(morph) => "morph {morph} has an offset that isn't within 1e18 of zero"
      :unknown_morph_bone(morph) => "morph {morph} is driven by a bone that isn't in the skeleton"
      :bad_axis(morph) => "morph {morph}'s axis is zero or isn't finite"
      :bad_angles(morph) => "morph {morph}'s angles are equal or aren't finite"
      :wrong_amount_count => "the pose doesn't have one amount for each morph"
      :bad_amount(morph) => "morph {morph}'s amount isn't within 1,000 of zero"
      :bad_fraction => "the fraction isn't a number from 0 to 1"
    }
  }
}

// This is false for a NaN too.
internal fn is_in_range(v: Vec3<F32>) -> Bool {
  v.x.abs() <= max_coordinate and v.y.abs() <= max_coordinate and v.z.abs() <= max_coordinate
}
