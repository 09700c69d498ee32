# skinning

Bends a character's mesh around its posed skeleton, by dual-quaternion skinning, so that elbows and knees keep their fullness. Vertices that share the same bones are grouped once, and are then blended, normalized and transformed 16 at a time with SIMD, on several cores.

Add it to a program with `stet add DIR figures/skinning`, where DIR is this folder. The first add on a machine takes one to two minutes on four cores, since it proves that the package can't panic. Proving and releasing a program that just calls the package then takes seconds. If the program's own proofs reach `Skin`, as with a `claim` on a function that calls it, or `must not panic`, the first proof or release takes up to a minute more, since Stet proves the package's claims again for it.

```stet
import extra/space { Quat }
import figures/skinning { Bone, Influence, Skeleton, Skin, Transform, WeightedVertex }
import vectors { vec3 }

fn main() {
  skeleton = Skeleton([
    Bone { parent: none, rest: Transform.identity() },
    Bone { parent: 0, rest: Transform { turn: Quat.identity(), at: vec3(1.0, 0.0, 0.0) } },
  ])

  elbow = WeightedVertex {
    position: vec3(1.0, 0.5, 0.0),
    normal: vec3(0.0, 1.0, 0.0),
    influences: [Influence { bone: 0, weight: 0.5 }, Influence { bone: 1, weight: 0.5 }],
  }

  skin = Skin(skeleton, [elbow])  // Do this once.

  var pose = skeleton.rest_pose()
  pose[1].turn = Quat.from_rotation_vector(vec3(F32(90).to_radians(), 0.0, 0.0))
  for vertex in skin.deform(pose) {
    at = vertex.position()
    Console.print("{at.x.to_fixed(2)} {at.y.to_fixed(2)} {at.z.to_fixed(2)}")  // 1.00 0.35 0.35
  }
}
```

demo/main.stet does the same for a whole arm: `stet build demo/main.stet -o tmp/demo && tmp/demo`.

| Call | What it does |
|-|-|
| `Skeleton(bones)` | Checks the bones, which may be in any order and have several roots. |
| `skeleton.rest_pose()` | Returns the pose that moves nothing, for you to change. |
| `skeleton.pose_between(first, second, fraction)` | Returns a new pose that's part of the way from one pose to another. |
| `Skin(skeleton, vertices)` | Checks and groups the vertices. A list of morphs may follow. |
| `skin.deform(pose)` | Returns a `Vertex` for each of yours, in your order, with its `position()` and `normal()`. Its `parts` are those six F32s. The morphs' amounts may follow. |
| `skin.deform_into(pose, edit out)` | Does the same in a list that you reuse, which is over twice as fast on a large mesh. The amounts come last. |

- **A pose** has a `Transform` for each bone, relative to its parent, in place of the bone's `rest`. That's extra/space's `Pose<F32>`. Its quaternion is normalized for you, and may have either sign.
- **A vertex may have weight on at most 256 different bones,** since a blend of thousands can be lost in rounding. With more, the mesh is refused, and no bone is ever dropped to make it fit. Any weight above 0 counts, however small. A skeleton may have any number of bones, and a mesh may use them all.
- **Only the ratios of a vertex's weights matter.** A weight of 0 is ignored, and a bone that's listed twice counts once and has its weights added, so the list may be of any length. Normals are rotated, and keep their length.
- **Small groups** share a block of 16 with the groups that are most like them, so they run as vector code too.
- **Bad input fails with a `Problem`** that names the bone or vertex at fault: an unknown bone, a loop of parents, a zero quaternion, a negative weight, a vertex with no weight or too many bones, a number that isn't finite, or a coordinate beyond 1e18, where F32s could overflow. So does a pose of the wrong size.
- **A library of yours can be released for Python, Rust or Go** with exports that fail with a `Problem`, or that take and return the package's other types. Keep a `Skeleton` or a `Skin` in a private field of a type of your own. Python raises a `Problem` as an exception with its case and its message, such as `Problem.no_root(1)`.

## Morphs
A morph changes the mesh's shape before the bones move it, with no need to bind again. You set its amount in each pose, or let a joint drive it.

```stet
import extra/space { Quat }
import figures/skinning { Bone, Driver, Influence, Morph, MorphEntry, Skeleton, Skin, Transform, WeightedVertex }
import vectors { vec3 }

fn main() {
  skeleton = Skeleton([
    Bone { parent: none, rest: Transform.identity() },
    Bone { parent: 0, rest: Transform { turn: Quat.identity(), at: vec3(1.0, 0.0, 0.0) } },
  ])

  elbow = WeightedVertex {
    position: vec3(1.0, 0.5, 0.0),
    normal: vec3(0.0, 1.0, 0.0),
    influences: [Influence { bone: 0, weight: 0.5 }, Influence { bone: 1, weight: 0.5 }],
  }

  right_angle = F32(90).to_radians()
  muscle = Morph { entries: [MorphEntry { vertex: 0, position: vec3(0.0, 0.5, 0.0) }] }
  correction = Morph {
    entries: [MorphEntry { vertex: 0, position: vec3(0.0, -0.1, 0.0) }],
    driver: Driver { bone: 1, axis: vec3(0.0, 0.0, 1.0), start: 0.0, full: right_angle },
  }

  skin = Skin(skeleton, [elbow], [muscle, correction])

  var pose = skeleton.rest_pose()
  pose[1].turn = Quat.from_rotation_vector(vec3(0.0, 0.0, right_angle))
  corrected = skin.deform(pose)  // With no amounts, just the driven morph is on.
  flexed = skin.deform(pose, [1.0, 1.0])
  for vertex in corrected + flexed {
    at = vertex.position()
    Console.print("{at.x.to_fixed(2)} {at.y.to_fixed(2)}")  // 0.72 0.28, and then 0.36 0.64
  }
}
```

- **An entry** has a `vertex`, by your numbering, and offsets for its `position` and its `normal`, each of which is zero if you leave it out. Entries may be in any order, and a vertex that's listed twice gets both.
- **Amounts** are one for each morph, from -1,000 to 1,000. If you give none, a driven morph has 1 and any other has 0. A morph's strength is its amount, times its factor if it's driven.
- **The shape.** A vertex's position is its own plus each offset times its morph's strength. Its normal is summed likewise, and then scaled to the length of its own. If that sum is at most a thousandth of that length, it keeps its own.
- **A driver's factor** is (angle - `start`) / (`full` - `start`), held between 0 and 1, and either of those may be the larger. The angle is the bone's turn from its rest about `axis` alone, in radians from -π to π. The axis is in the bone's own frame, and may be of any length. For its ends, see "Half a turn", below.
- **Binding fails** in the name of the first morph with an unknown vertex or bone, an offset beyond 1e18, a zero axis, equal angles or a number that isn't finite. A fault in the mesh comes first. **A pose fails** for the wrong number of amounts, or in the name of the first that's out of range or isn't finite, whatever its factor.

## Between two poses
`pose_between` gives the frames between key poses, or applies a saved pose in part. It needs no mesh.

```stet
import extra/space { Quat }
import figures/skinning { Bone, Influence, Skeleton, Skin, Transform, WeightedVertex }
import vectors { vec3 }

fn main() {
  skeleton = Skeleton([
    Bone { parent: none, rest: Transform.identity() },
    Bone { parent: 0, rest: Transform { turn: Quat.identity(), at: vec3(1.0, 0.0, 0.0) } },
  ])

  var raised = skeleton.rest_pose()
  raised[1].turn = Quat.from_rotation_vector(vec3(0.0, 0.0, F32(100).to_radians()))
  pose = skeleton.pose_between(skeleton.rest_pose(), raised, 0.4)  // A turn of 40 degrees.

  hand = WeightedVertex {
    position: vec3(2.0, 0.0, 0.0),
    normal: vec3(0.0, 1.0, 0.0),
    influences: [Influence { bone: 1, weight: 1.0 }],
  }

  for vertex in Skin(skeleton, [hand]).deform(pose) {
    at = vertex.position()
    Console.print("{at.x.to_fixed(2)} {at.y.to_fixed(2)}")  // 1.77 0.64
  }
}
```

- **Each bone is worked out from its own two keys,** relative to its parent. Its translation moves along a straight line, and its rotation turns about one axis at a steady rate.
- **It turns the short way around,** so a turn of more than half a circle needs a key pose on the way, as does one of half a circle if you care which way it goes. A quaternion's length and sign make no difference, and those that you get back may be of any length.
- **The fraction** is an F32 from 0 to 1. At 0 you get a copy of the first pose, and at 1 of the second.
- **Morphs' amounts** aren't part of a pose. A driven morph follows the new pose as it would any other.
- **It fails** for a fault in the first pose, then for one in the second, each with the `Problem` that `deform` would give, and then with `bad_fraction`. Both poses are checked whatever the fraction is.

## Half a turn
A turn is half a turn when its unit quaternion has a w within 1e-6 of zero, so an F32's 180 degrees is one, and 179.999 isn't. Both ways around are then as short, and these rules choose.

- **A blend** goes from the bone with the lower index to the other, counterclockwise about their axis. That unit axis is taken as it lies in the mesh at rest, and points the way that makes the first of its x, y and z that isn't within 1e-6 of zero positive.
- **Between keys that are half a turn apart,** a bone goes the way around on which its blend with its parent doesn't jump. A root goes as if it had a parent that keeps still and is numbered before it. Swapping the keys retraces the same path.
- **A driver** counts half a turn as -π if its `start` and `full` add up to less than 0, and otherwise as +π. It counts as 0 if it's about an axis at right angles to the driver's.

A single pose can't say which way a joint got to half a turn, so the rules have limits:
- A joint may jump when it reaches or passes half a turn from rest, as it does between twists of 100° and -100°. One that's held there may change sides as its axis moves. At the very edge of those 1e-6, as with a twist of 179.99988°, rounding picks the side.
- The skin can tear where a vertex's three or more bones span over half a turn, as with two nearby joints that each bend 91°.
- A driven morph can snap on or off at half a turn.

## Speed
`stet build bench/main.stet -o tmp/bench && tmp/bench` takes a generated figure of 100,000 vertices and 60 bones through 500 poses. These are its median times for one pose, on a shared four-core Xeon with AVX-512. They can double when the machine is busy.

| Mesh | Plain version | One core | Four cores | Grouping, once |
|-|-|-|-|-|
| In order, limb by limb | 2.2 ms | 0.26 ms | 0.045 ms | 2 ms |
| Shuffled | 2.6 ms | 0.34 ms | 0.056 ms | 2.5 ms |
| Four random bones for each vertex | 2.5 ms | 0.9 ms | 0.26 ms | 15 ms |

Four cores are more than four times as fast as one, since each one's share of this figure fits in its own cache. A `Skin` takes about 43 bytes a vertex for either of the first two meshes.

bench/load.stet times a whole posing program, which binds 100 such figures in turn and takes each through 500 poses. That takes about 3 s.

bench/morphs.stet gives that figure 300 morphs of 2,000 neighboring vertices each, with offsets for both positions and normals. It uses 30 at a time, and changes both which they are and their amounts in every pose.

| Mesh | A pose, one core | Four cores | With no morph in use | Binding the bare mesh | Binding with morphs |
|-|-|-|-|-|-|
| In order, limb by limb | 1.2 ms | 0.28 ms | 0.076 ms | 1.6 ms | 12 ms |
| Shuffled | 1.8 ms | 0.39 ms | 0.075 ms | 2.5 ms | 19 ms |

The last three columns are on four cores, where a pose takes about a sixth of the time of binding the bare mesh. These were timed on a busier day than the table above. A morph at strength 0 costs a pose some 15 ns, plus working out its factor if it's driven, however many entries it has. An entry takes 32 bytes and some spare room, and a morph takes about 150 more for each run of up to 4,096 vertices that it reaches.

`pose_between` takes about 55 ns a bone, and two or three times that for one whose keys are half a turn apart.

With only AVX2, four cores take about half as long again. The arithmetic uses fused multiply-adds, so expect it to be far slower where those have to be emulated, as in a browser.

## What's proved and what's tested
The proofs hold for meshes and skeletons of any size.

Proved for all input, where "in range" means that each coordinate is within 1e18 of zero:
- **No call panics or runs forever,** unless memory runs out.
- **A skeleton is accepted exactly when** each bone's parents lead to a root through bones that exist, and its `rest` has a finite quaternion that isn't zero and a translation that's in range.
- **A mesh is accepted exactly when** its morphs are, and each vertex has a position and a normal in range, weights that are finite and not negative, and weight on 1 to 256 different bones, all of which exist.
- **A morph is accepted exactly when** its vertices exist and its offsets are in range, and any driver has a bone that exists, a finite axis that isn't zero, and two finite angles that differ.
- **A pose is accepted exactly when** it has one transform for each bone, each as a `rest` has to be, and either no amounts or one for each morph, from -1,000 to 1,000. So `rest_pose()` with no amounts always is.
- **An accepted pose gives one result for each vertex.** If a pose is refused, `deform_into` leaves your list as it was.
- **`pose_between` succeeds exactly when** `deform` would accept both poses and the fraction is from 0 to 1. The pose that it returns is always accepted for a mesh on that skeleton.
- **At 0 it returns the first pose, and at 1 the second,** bit for bit, so the mesh comes out exactly as it does in that pose.
- **In between, each translation is that fraction of the way along its line.** A coordinate is off by at most a millionth of its sizes in the two poses added together, plus 1e-30. How far a bone has turned there, and which way, are only tested.

Proved for each vertex that's "in scale", meaning that its numbers don't get too large or too small for F32s on the way:
- **Its result is in its own place, is finite, and equals a plain vertex-by-vertex version's.** So its neighbors make no difference. There's no difference in rounding, though a zero may have the other sign. The plain version is model.stet, which sums every bone that the vertex has weight on, in the order of their indexes.
- **With morphs, it comes out as the plain version gives it for its morphed shape,** whatever poses came before. That shape comes from a plain version of morphs, morph_model.stet, which adds the offsets in F64 and rounds once.
- **If no morph in use lists it, it comes out as it does with no morphs,** apart from a zero's sign. A morph is in use when its strength isn't 0.

Where the proofs stop:
- **Accepted input isn't proved to be in scale, so that it always gives finite results is only tested.** Tests find that ordinary meshes and morphs are in scale. A vertex is in scale when all of these hold:
  - No part of any bone's dual quaternion is beyond 1e30.
  - The vertex's blend has rotation parts within 2, a rotation at least 1e-6 long, and dual parts within 1e24. By a hand estimate, even 256 bones leave a rotation about 1/256 long, and rounding costs under 1% of that.
  - Its morphed position is within 2e24, and its morphed normal within 2e18. Passing 2e24 takes some 2,000 of the largest offsets at the largest amounts. By a hand estimate, overflowing an F32 would take more entries than fit in memory.
- **The plain versions aren't proved to be right.** The proofs show that the package does their arithmetic. That this is good skinning, and follows the rules above for amounts, drivers, normals and half a turn, is only tested. They also share some library code with the package: extra/space to multiply and invert transforms, and std's `atan2` for a driver's angle.
- The proofs assume that std works as its authors say, as for sorting, and that a parallel loop gives the results of a plain one.

Only tested:
- The results are close to the textbook algorithm's in F64. A vertex with one bone follows it rigidly, a joint keeps its radius, a blend takes the short way around, and negating a quaternion changes nothing.
- A vertex with up to 256 bones that nearly cancel, which is where rounding does the most harm, lands within 0.01 of the textbook's answer on a mesh of unit size. It's finite even with coordinates of 1e18 along a chain of a million bones, which is out of scale.
- Moving a bone doesn't change the shape of the joints below it, even of one that's twisted half a turn, except through a morph that it drives.
- A morphed vertex is close to what the package gives for a mesh that's bound in that shape. It's finite with the largest and the smallest numbers that are allowed, even if it's listed a million times, which is out of scale.
- A driver finds its bend under any swing across its axis and from any rest, and is exactly at an angle of 0 at rest.
- A vertex that no morph in use lists has the very bits that it has with no morphs.
- Between two poses, a bone turns about one axis at a steady rate, the short way around, to within 1e-6 radians. Between keys that are half a turn apart, it's within 7e-6 for a fraction within 2e-6 of either. Its quaternions' lengths and signs make no difference, even at half a turn, and a bone that doesn't turn keeps its very quaternion.
- A joint that's twisted half a turn doesn't flicker as it bends, and one doesn't jump between its rest and half a turn from it, however its two bones rest and are numbered. A driver matches its mirror image, even at half a turn, unless its `start` and `full` add up to 0.
- `pose_between` refuses a pose with the `Problem` that `deform` would give, and names its faults in the order above.
- The times and the memory above are only measured.
- A `Problem` is of the right kind and names the bone, vertex or morph at fault, which for a loop of parents is the lowest bone on one, and among morphs is the first. `rest_pose()` moves nothing.
- Vertices that share their bones end up side by side. Only the speed depends on that. Binding takes about as long wherever their lists of bones differ, which test/binding_time.sh times.
- The built code equals a second plain version, tests/plain.stet and tests/plain_morphs.stet, with and without AVX-512. test/full_size.sh checks that on the whole figure, bare and with morphs. test/odd_meshes.sh checks it on 6,000 odd scenes, at the edges of sections, on up to 2.5 million vertices, and on one core and several. It does the same with morphs on up to a million vertices, and with many poses of one `Skin` at once.
- A program that adds the package can be proved and released. test/importer.sh checks that for one that just makes every call, and test/python_library.sh for a library that a Python script calls. slow/importers.sh checks it from an empty cache, with the examples above, and with programs that rely on the package's claims or say `must not panic`. That takes minutes and isn't in the gate, so run it after any change to the code or the proofs, including `stet prove --prune`.

A build still tests some indexes at run time, though the proofs show that those tests can't fail.
