// Generates a person of 60 bones, with a capsule of skin around each bone, and poses for them.

import math { tau }
import random
import skinning { Bone, Influence, Transform, WeightedVertex }
import vectors { Vec3, vec3 }
import extra/space { Pose, Quat }

const most_influences = 4

type Point = Vec3<F64>

// A bone and the flesh around it, in meters. `swing` is how far it turns, in radians.
data Limb { parent: Int?, start: Point, end: Point, radius: F64, swing: F64 }

pub type Figure { limbs: List<Limb> = [] }

pub fn Figure.new() -> Figure {
  var figure = Figure {}
  pelvis = figure.chain(none, 1, vec3(0.0, 0.95, 0.0), vec3(0.0, 1.03, 0.0), 0.13, 0.4)
  chest = figure.chain(pelvis, 4, vec3(0.0, 1.03, 0.0), vec3(0.0, 1.38, 0.0), 0.125, 0.15)
  neck = figure.chain(chest, 2, vec3(0.0, 1.45, 0.0), vec3(0.0, 1.62, 0.0), 0.05, 0.25)
  _ = figure.chain(neck, 1, vec3(0.0, 1.65, 0.01), vec3(0.0, 1.7, 0.01), 0.095, 0.3)
  for side in [-1.0, 1.0] {
    figure.add_arm(chest, side)
    figure.add_leg(pelvis, side)
  }

  figure
}

fn Figure.add_arm(edit self, chest: Int, side: F64) {
  (neck, shoulder) = (vec3(side * 0.05, 1.42, 0.0), vec3(side * 0.18, 1.42, 0.0))
  (elbow, wrist) = (vec3(side * 0.46, 1.42, 0.0), vec3(side * 0.72, 1.42, 0.0))
  collar = @chain(chest, 1, neck, shoulder, 0.06, 0.15)
  upper_arm = @chain(collar, 2, shoulder, elbow, 0.048, 0.9)
  forearm = @chain(upper_arm, 2, elbow, wrist, 0.038, 1.3)
  hand = @chain(forearm, 1, wrist, wrist + vec3(side * 0.06, 0.0, 0.0), 0.033, 0.6)
  for finger in 0..5 {
    spread = F64(finger - 2)
    knuckle = wrist + vec3(side * 0.075, 0.0, spread * 0.014)
    _ = @chain(hand, 3, knuckle, knuckle + vec3(side * 0.09, 0.0, spread * 0.016), 0.008, 0.4)
  }
}

fn Figure.add_leg(edit self, pelvis: Int, side: F64) {
  (hip, knee) = (vec3(side * 0.08, 0.92, 0.0), vec3(side * 0.11, 0.5, 0.0))
  (ankle, ball) = (vec3(side * 0.12, 0.07, 0.0), vec3(side * 0.12, 0.04, 0.12))
  thigh = @chain(pelvis, 2, hip, knee, 0.072, 0.6)
  shin = @chain(thigh, 1, knee, ankle, 0.055, 1.3)
  foot = @chain(shin, 1, ankle, ball, 0.042, 0.4)
  _ = @chain(foot, 1, ball, ball + vec3(0.0, 0.0, 0.05), 0.033, 0.3)
}

// Adds a straight run of bones, of which the first swings the most, and returns the last.
fn Figure.chain(
  edit self,
  parent: Int?,
  count: Int,
  from: Point,
  to: Point,
  radius: F64,
  swing: F64,
) -> Int {
  for i in 0..count {
    @limbs.push(Limb {
      parent: if i == 0 { parent } else { @limbs.size - 1 },
      start: from.mix(to, F64(i) / F64(count)),
      end: from.mix(to, F64(i + 1) / F64(count)),
      radius,
      swing: if i == 0 { swing } else { min(swing, 0.15) },
    })
  }

  @limbs.size - 1
}

pub fn Figure.bones(self) -> List<Bone> {
  @limbs.map(limb => Bone { parent: limb.parent, rest: @transform(limb, Quat.identity()) })
}

// Every joint bends and twists at its own pace.
pub fn Figure.pose(self, frame: Int) -> List<Transform> {
  List.filled_by(@limbs.size, bone => {
    phase = F64(frame) * (0.03 + 0.001 * F64(bone)) + F64(bone)
    angles = vec3(phase.sin(), (phase * 1.3).sin(), (phase * 0.7).cos()) * @limbs[bone].swing
    @transform(@limbs[bone], Quat.from_rotation_vector(angles))
  })
}

fn Figure.transform(self, limb: Limb, turn: Quat<F64>) -> Transform {
  at = if limb.parent is some(parent) { limb.start - @limbs[parent].start } else { limb.start }
  Pose { turn, at }.to_f32()
}

// The vertices wind along each limb in turn, and cover the limbs about evenly.
pub fn Figure.vertices(self, count: Size, seed: u64 = 1) -> List<WeightedVertex> {
  var rng = random.new(seed)
  areas = @limbs.map(limb => limb.radius * limb.height())
  var counts = List.filled(@limbs.size, 0)
  for _ in 0..count { counts[rng.weighted(areas) else panic("no limbs")] += 1 }

  var vertices = List<WeightedVertex>()
  for bone, limb in @limbs {
    for i in 0..counts[bone] {
      (position, normal) = limb.surface((F64(i) + 0.5) / F64(counts[bone]), F64(i) * 0.381966 * tau)
      influences = @influences(bone, position)
      vertices.push(WeightedVertex {
        position: position.to_f32(),
        normal: normal.to_f32(),
        influences,
      })
    }
  }

  vertices
}

// A point is pulled by the nearest few of its own bone's relatives, less as they get further away.
fn Figure.influences(self, own: Int, point: Point) -> List<Influence> {
  var influences = List<Influence>()
  for bone, limb in @limbs {
    if not @is_related(own, bone) { continue }
    reach = 1.2 * min(limb.radius, @limbs[own].radius)
    closeness = 1.0 - max(limb.distance(point), 0.0) / reach
    if closeness > 0.0 {
      influences.push(Influence { bone, weight: F32(closeness * closeness) })
    }
  }

  influences.sort_by(influence => -influence.weight)
  influences.truncate(most_influences)
  influences
}

// Whether the bones are at most two steps apart in the skeleton.
fn Figure.is_related(self, a: Int, b: Int) -> Bool {
  (above_a, above_b) = (@limbs[a].parent else a, @limbs[b].parent else b)
  above_a == above_b
    or above_a == b
    or above_b == a
    or @limbs[above_a].parent == b
    or @limbs[above_b].parent == a
}

fn Limb.height(self) -> F64 { (@end - @start).length() + 2.0 * @radius }

// Returns the point that's the given fraction of the way along the capsule, and its normal.
fn Limb.surface(self, fraction: F64, angle: F64) -> (Point, Point) {
  (length, axis) = ((@end - @start).length(), (@end - @start).normalize_or_zero())
  across = axis.unit_perpendicular() else panic("a limb has no length")
  outward = across * angle.cos() + axis.cross(across) * angle.sin()

  along = fraction * @height() - @radius
  on_bone = along.clamp(0.0, length)
  rise = (along - on_bone) / @radius
  normal = axis * rise + outward * (1.0 - rise * rise).sqrt()
  (@start + axis * on_bone + normal * @radius, normal)
}

// This is negative inside the capsule.
fn Limb.distance(self, point: Point) -> F64 {
  span = @end - @start
  nearest = @start + span * ((point - @start).dot(span) / span.length_squared()).clamp(0.0, 1.0)
  (point - nearest).length() - @radius
}
