// Bends a character's mesh around its posed skeleton, by dual-quaternion skinning.

pub module

import ./mesh
import ./problem
import ./skeleton

pub type Problem = problem.Problem
pub type Transform = skeleton.Transform
pub type Bone = skeleton.Bone
pub type Skeleton = skeleton.Skeleton
pub type Influence = mesh.Influence
pub type WeightedVertex = mesh.WeightedVertex
pub type Vertex = mesh.Vertex
