// Checks that binding takes about as long wherever the vertices' long lists of bones differ.
// test/binding_time.sh builds this as a program, since a test's clock is simulated.

import skinning { Bone, Influence, Skeleton, Skin, Transform, WeightedVertex }
import vectors { vec3 }

const vertex_count = 100_000

fn main() -> u8 {
  first = mesh(i => run(0, 240) + [240 + i % 64, 310 + i / 64 % 64] + run(542, 556))
  second = mesh(i => run(0, 254) + [260 + i % 64, 330 + i / 64 % 64])

  // Other scripts run at the same time, so the two take turns, and the best of each counts.
  var middle = F64.infinity(), end = F64.infinity()
  for _ in 0..5 {
    middle = min(middle, seconds_to_bind(first))
    end = min(end, seconds_to_bind(second))
  }

  Console.print("{middle.to_fixed(2)} s in the middle, {end.to_fixed(2)} s at the end")
  if middle <= 3.0 * end { 0 } else { 1 }
}

fn run(first: Int, end: Int) -> List<Int> { List.filled_by(end - first, i => first + i) }

fn mesh(bones_of: fn(Int) -> List<Int>) -> List<WeightedVertex> {
  List.filled_by(vertex_count, i => WeightedVertex {
    position: vec3(1.0, 0.0, 0.0),
    normal: vec3(0.0, 1.0, 0.0),
    influences: bones_of(i).map(bone => Influence { bone, weight: 1.0 }),
  })
}

fn seconds_to_bind(vertices: [WeightedVertex]) -> F64 {
  skeleton = Skeleton(List.filled(556, Bone { parent: none, rest: Transform.identity() }))
  start = Clock.monotonic()
  _ = Skin(skeleton, vertices)
  (Clock.monotonic() - start).float_seconds()
}
