// Times a posing program's ordinary work: it binds each figure once, and then takes it through its
// poses. Generating the figures isn't counted. The argument, if any, is the number of figures.

import random
import skinning { Bone, Skeleton, Skin, Transform, Vertex, WeightedVertex }
import ./figure { Figure }

const vertex_count = 100_000
const pose_count = 500

// `checksum` adds up a sample of the results, so that two builds can be compared.
data Tally { figures: Int = 0, binding: Duration = 0s, posing: Duration = 0s, checksum: F64 = 0.0 }

fn main() {
  figure_count = Env.args().first()?.to_int() else 100
  figure = Figure()
  poses = List.filled_by(pose_count, frame => figure.pose(frame))

  var rng = random.new(1), ordered = Tally {}, shuffled = Tally {}
  for number in 0..figure_count {
    var vertices = figure.vertices(vertex_count, seed: u64(number))
    if number % 2 == 0 {
      ordered.add(figure.bones(), vertices, poses)
    } else {
      rng.shuffle(edit vertices)
      shuffled.add(figure.bones(), vertices, poses)
    }
  }

  ordered.print("limb by limb")
  shuffled.print("shuffled")
  total = ordered.binding + ordered.posing + shuffled.binding + shuffled.posing
  Console.print("in all: {total.float_seconds().to_fixed(3)} s")
}

fn Tally.add(edit self, bones: List<Bone>, vertices: [WeightedVertex], poses: [List<Transform>]) {
  start = Clock.monotonic()
  skin = Skin(Skeleton(bones), vertices)
  bound = Clock.monotonic()

  var posed = List<Vertex>()
  for frame, pose in poses {
    skin.deform_into(pose, edit posed)
    sample = posed[frame * posed.size / poses.size]
    @checksum += F64(sample.position().x) + F64(sample.normal().z)
  }

  @figures += 1
  @binding += bound - start
  @posing += Clock.monotonic() - bound
}

fn Tally.print(self, title: Str) {
  bind_ms = @binding.float_seconds() * 1e3 / F64(@figures)
  pose_us = @posing.float_seconds() * 1e6 / F64(@figures * pose_count)
  Console.print(
    "{title}: {bind_ms.to_fixed(2)} ms to bind, {pose_us.to_fixed(1)} us a pose, "
      + "checksum {@checksum}"
  )
}
