// Checks that binding takes about as long wherever the vertices' long lists of bones differ.
// test/binding_time.sh builds this as a program, since a test's clock is simulated.

import skinning { Bone, Influence, Skeleton, Skin, Transform, WeightedVertex }
import vectors { vec3 }

const vertex_count = 100_000

fn main() -> u8 {
  in_the_middle = seconds_to_bind(i => {
    run(0, 240) + [240 + i % 64, 310 + i / 64 % 64] + run(542, 556)
  })

  at_the_end = seconds_to_bind(i => run(0, 254) + [260 + i % 64, 330 + i / 64 % 64])
  Console.print(
    "{in_the_middle.to_fixed(2)} s in the middle, {at_the_end.to_fixed(2)} s at the end"
  )
  if in_the_middle <= 3.0 * at_the_end { 0 } else { 1 }
}

fn run(first: Int, end: Int) -> List<Int> { List.filled_by(end - first, i => first + i) }

// This is the best of a few tries, since other scripts run at the same time.
fn seconds_to_bind(bones_of: fn(Int) -> List<Int>) -> F64 {
  skeleton = Skeleton(List.filled(556, Bone { parent: none, rest: Transform.identity() }))
  vertices = List.filled_by(vertex_count, i => WeightedVertex {
    position: vec3(1.0, 0.0, 0.0),
    normal: vec3(0.0, 1.0, 0.0),
    influences: bones_of(i).map(bone => Influence { bone, weight: 1.0 }),
  })

  var best = F64.infinity()
  for _ in 0..3 {
    start = Clock.monotonic()
    _ = Skin(copy skeleton, vertices)
    best = min(best, (Clock.monotonic() - start).float_seconds())
  }

  best
}
