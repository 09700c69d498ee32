// Bends a character's mesh around its posed skeleton, by dual-quaternion skinning.

pub module

import ./problem
import ./skeleton

pub type Problem = problem.Problem
pub type Transform = skeleton.Transform
pub type Bone = skeleton.Bone
pub type Skeleton = skeleton.Skeleton
