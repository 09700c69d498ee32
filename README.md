# skinning

Bends a character's mesh around its posed skeleton, by dual-quaternion skinning, so that elbows and knees keep their fullness. Vertices that share the same bones are grouped once, and are then blended, normalized and transformed 16 at a time with SIMD, on several cores.

Add it to a program with `stet add DIR figures/skinning`, where DIR is this folder.

```stet
import extra/space { Quat }
import figures/skinning { Bone, Influence, Skeleton, Skin, Transform, WeightedVertex }
import vectors { vec3 }

fn main() {
  skeleton = Skeleton([
    Bone { parent: none, rest: Transform.identity() },
    Bone { parent: 0, rest: Transform { turn: Quat.identity(), at: vec3(1.0, 0.0, 0.0) } },
  ])

  elbow = WeightedVertex {
    position: vec3(1.0, 0.5, 0.0),
    normal: vec3(0.0, 1.0, 0.0),
    influences: [Influence { bone: 0, weight: 0.5 }, Influence { bone: 1, weight: 0.5 }],
  }

  skin = Skin(skeleton, [elbow])  // Do this once.

  var pose = skeleton.rest_pose()
  pose[1].turn = Quat.from_rotation_vector(vec3(F32(90).to_radians(), 0.0, 0.0))
  for vertex in skin.deform(pose) {
    at = vertex.position()
    Console.print("{at.x.to_fixed(2)} {at.y.to_fixed(2)} {at.z.to_fixed(2)}")  // 1.00 0.35 0.35
  }
}
```

demo/main.stet does the same for a whole arm: `stet build demo/main.stet -o tmp/demo && tmp/demo`.

| Call | What it does |
|-|-|
| `Skeleton(bones)` | Checks the bones, which may be in any order and have several roots. |
| `skeleton.rest_pose()` | Returns the pose that moves nothing, for you to change. |
| `Skin(skeleton, vertices)` | Checks and groups the vertices. |
| `skin.deform(pose)` | Returns a `Vertex` for each of yours, in your order, with its `position()` and `normal()`. Its `parts` are those six F32s. |
| `skin.deform_into(pose, edit out)` | Does the same in a list that you reuse, which is over twice as fast on a large mesh. |

- **A pose** has a `Transform` for each bone, relative to its parent, in place of the bone's `rest`. That's extra/space's `Pose<F32>`. Its quaternion is normalized for you, and may have either sign.
- **A vertex may have any number of bones.** Only the ratios of its weights matter. A weight of 0 is ignored, and a bone that's listed twice has its weights added. Normals are rotated, and keep their length.
- **Small groups** share a block of 16 with the groups that are most like them, so they run as vector code too.
- **Bad input fails with a `Problem`** that names the bone or vertex at fault: an unknown bone, a loop of parents, a zero quaternion, a negative weight, a vertex with no weight, a number that isn't finite, or a coordinate beyond 1e18, where F32s could overflow. So does a pose of the wrong size.

## Speed
`stet build bench/main.stet -o tmp/bench && tmp/bench` takes a generated figure of 100,000 vertices and 60 bones through 500 poses. These are its median times for one pose, on a shared four-core Xeon with AVX-512. They can double when the machine is busy.

| Mesh | Plain version | One core | Four cores | Grouping, once |
|-|-|-|-|-|
| In order, limb by limb | 2.2 ms | 0.26 ms | 0.045 ms | 2 ms |
| Shuffled | 2.6 ms | 0.34 ms | 0.056 ms | 2.5 ms |
| Four random bones for each vertex | 2.5 ms | 0.9 ms | 0.26 ms | 15 ms |

Four cores are more than four times as fast as one, since each one's share of this figure fits in its own cache. A `Skin` takes about 43 bytes a vertex for either of the first two meshes.

bench/load.stet times a whole posing program, which binds 100 such figures in turn and takes each through 500 poses. That takes about 3 s.

With only AVX2, four cores take about half as long again. The arithmetic uses fused multiply-adds, so expect it to be far slower where those have to be emulated, as in a browser.

## What's proved and what's tested
Proved, for calls that return:
- A mesh is accepted exactly when each vertex has coordinates in range, weights that are finite and not negative, and some weight above 0, all of it on bones that exist.
- A pose is refused if it has the wrong size, a quaternion that's zero or isn't finite, or a translation that's out of range. `deform_into` then leaves your list as it was.
- There are as many results as vertices.

Only tested:
- The results are in your order, and equal those of the plain version in tests/plain.stet, with no difference in rounding. Both sum a vertex's bones in the order of their indexes. test/full_size.sh checks that on the whole figure, with and without AVX-512.
- They're close to the textbook algorithm's in F64. A vertex with one bone follows it rigidly, a joint keeps its radius, and negating a quaternion changes nothing.
- Every valid pose is accepted, a bad skeleton is refused, and accepted input gives finite results.

Indexes that aren't proved are checked at run time. Where each result goes is checked once, as the mesh is bound.
