# skinning

This Stet package bends a character's mesh around its posed skeleton, for programs that pose or animate figures. It uses dual-quaternion skinning, so elbows and knees keep their fullness as they bend and twist. Vertices that share the same bones are grouped once, and each pose then moves them 16 at a time, on several cores. It also applies morphs, and finds the poses between two others.

## Posing a mesh
These commands make a program and add the package to it, where DIR is this folder. The first add on a machine takes a minute or two, since it proves that the package can't panic.

```sh
stet new poser tool empty
cd poser
stet add DIR figures/skinning
```

Save this as src/main.stet, and run it with `stet run src/main.stet`. It twists a forearm by 90 degrees, and prints where a vertex on the elbow goes.

```stet
import extra/space { Quat }
import figures/skinning { Bone, Influence, Skeleton, Skin, Transform, WeightedVertex }
import vectors { vec3 }

fn main() {
  skeleton = Skeleton([
    Bone { parent: none, rest: Transform.identity() },
    Bone { parent: 0, rest: Transform { turn: Quat.identity(), at: vec3(1.0, 0.0, 0.0) } },
  ])

  elbow = WeightedVertex {
    position: vec3(1.0, 0.5, 0.0),
    normal: vec3(0.0, 1.0, 0.0),
    influences: [Influence { bone: 0, weight: 0.5 }, Influence { bone: 1, weight: 0.5 }],
  }

  skin = Skin(skeleton, [elbow])  // Do this once.

  var pose = skeleton.rest_pose()
  pose[1].turn = Quat.from_rotation_vector(vec3(F32(90).to_radians(), 0.0, 0.0))
  for vertex in skin.deform(pose) {
    at = vertex.position()
    Console.print("{at.x.to_fixed(2)} {at.y.to_fixed(2)} {at.z.to_fixed(2)}")  // 1.00 0.35 0.35
  }
}
```

demo/main.stet does the same for a whole arm, and `stet run demo/main.stet` runs it from this folder.

## What's proved and what's tested
It's proved that no call panics or runs forever while memory lasts, and that a call is refused exactly when its input has one of the faults that are listed below. It's proved that a refused pose leaves your last results alone, and that in any other pose each vertex comes back in its own place, is finite, and equals a plain vertex-by-vertex version's result, provided that its numbers stay in a range where F32s have room. A pose between two others is proved to be accepted, to be exact at both ends, and to move each translation along a straight line.

It's only tested that ordinary input stays in that range, and that the plain version is good skinning, so that joints keep their fullness and, within the limits in "Half a turn", don't flicker or jump. How a bone turns between two poses, and which fault a refusal names, are also only tested. The times are only measured. "The fine print", below, has the details.

## The calls
| Call | What it does |
|-|-|
| `Skeleton(bones)` | Checks the bones, which may be in any order and have several roots. |
| `skeleton.rest_pose()` | Returns the pose that moves nothing, for you to change. |
| `skeleton.pose_between(first, second, fraction)` | Returns a pose that's part of the way from one to another. |
| `Skin(skeleton, vertices)` | Checks and groups the vertices. A list of morphs may follow. |
| `skin.deform(pose)` | Returns a `Vertex` for each of yours, in your order, with its `position()` and `normal()`, which are its six `parts`. The morphs' amounts may follow. |
| `skin.deform_into(pose, edit out)` | Does the same in a list that you reuse, which is faster. A refusal leaves the list as it was. |

- A pose has a `Transform` (extra/space's `Pose<F32>`) for each bone, relative to its parent, in place of the bone's `rest`. A quaternion is normalized for you, and may have either sign.
- A vertex may have weight on at most 256 different bones, and none is ever dropped to make it fit. A skeleton may have any number.
- Only the ratios of a vertex's weights matter. A weight of 0 is ignored, any other counts, and a bone that's listed twice has its weights added. Normals are rotated, and keep their length.
- A small group of vertices shares a block of 16 with the groups that are most like it, so it runs as vector code too.
- Bad input fails with a `Problem` that names the bone or vertex at fault. That means an unknown bone, a loop of parents, a zero quaternion, a negative weight, a vertex with no weight or too many bones, a number that isn't finite, or a coordinate beyond 1e18. So does a pose of the wrong size.
- A library of yours for Python, Rust or Go can pass on a `Problem` and the package's other types, if it keeps any `Skeleton` or `Skin` in a private field. Python raises a `Problem` as an exception, with its case and its message.

## Morphs
A morph changes the mesh's shape before the bones move it. You set its amount in each pose, or let a joint drive it.

```stet
import extra/space { Quat }
import figures/skinning { Bone, Driver, Influence, Morph, MorphEntry, Skeleton, Skin, Transform, WeightedVertex }
import vectors { vec3 }

fn main() {
  skeleton = Skeleton([
    Bone { parent: none, rest: Transform.identity() },
    Bone { parent: 0, rest: Transform { turn: Quat.identity(), at: vec3(1.0, 0.0, 0.0) } },
  ])

  elbow = WeightedVertex {
    position: vec3(1.0, 0.5, 0.0),
    normal: vec3(0.0, 1.0, 0.0),
    influences: [Influence { bone: 0, weight: 0.5 }, Influence { bone: 1, weight: 0.5 }],
  }

  right_angle = F32(90).to_radians()
  muscle = Morph { entries: [MorphEntry { vertex: 0, position: vec3(0.0, 0.5, 0.0) }] }
  correction = Morph {
    entries: [MorphEntry { vertex: 0, position: vec3(0.0, -0.1, 0.0) }],
    driver: Driver { bone: 1, axis: vec3(0.0, 0.0, 1.0), start: 0.0, full: right_angle },
  }

  skin = Skin(skeleton, [elbow], [muscle, correction])

  var pose = skeleton.rest_pose()
  pose[1].turn = Quat.from_rotation_vector(vec3(0.0, 0.0, right_angle))
  corrected = skin.deform(pose)  // With no amounts, just the driven morph is on.
  flexed = skin.deform(pose, [1.0, 1.0])
  for vertex in corrected + flexed {
    at = vertex.position()
    Console.print("{at.x.to_fixed(2)} {at.y.to_fixed(2)}")  // 0.72 0.28, and then 0.36 0.64
  }
}
```

- An entry has a `vertex`, and offsets for its `position` and its `normal`, which are zero if you leave them out. Entries may be in any order, and a vertex that's listed twice gets both.
- A pose has an amount for each morph, from -1,000 to 1,000. If you give none, a driven morph has 1 and any other has 0. A morph's strength is its amount, times its factor if it's driven.
- A vertex's position is its own plus each offset times its morph's strength. Its normal is summed likewise, and then scaled to the length of its own. If that sum is at most a thousandth of that length, it keeps its own.
- A driver's factor is (angle - `start`) / (`full` - `start`), held between 0 and 1, and either of those may be the larger. The angle is the bone's turn from its rest about `axis` alone, in radians from -π to π. The axis is in the bone's own frame, and may be of any length.
- Binding fails for a fault in the mesh, and then for the first morph with an unknown vertex or bone, an offset beyond 1e18, a zero axis, equal angles or a number that isn't finite. A pose fails for the wrong number of amounts, or for the first that's out of range or isn't finite, whatever its factor.

## Between two poses
`pose_between` gives the frames between key poses, or applies a saved pose in part. It needs no mesh.

```stet
import extra/space { Quat }
import figures/skinning { Bone, Influence, Skeleton, Skin, Transform, WeightedVertex }
import vectors { vec3 }

fn main() {
  skeleton = Skeleton([
    Bone { parent: none, rest: Transform.identity() },
    Bone { parent: 0, rest: Transform { turn: Quat.identity(), at: vec3(1.0, 0.0, 0.0) } },
  ])

  var raised = skeleton.rest_pose()
  raised[1].turn = Quat.from_rotation_vector(vec3(0.0, 0.0, F32(100).to_radians()))
  pose = skeleton.pose_between(skeleton.rest_pose(), raised, 0.4)  // A turn of 40 degrees.

  hand = WeightedVertex {
    position: vec3(2.0, 0.0, 0.0),
    normal: vec3(0.0, 1.0, 0.0),
    influences: [Influence { bone: 1, weight: 1.0 }],
  }

  for vertex in Skin(skeleton, [hand]).deform(pose) {
    at = vertex.position()
    Console.print("{at.x.to_fixed(2)} {at.y.to_fixed(2)}")  // 1.77 0.64
  }
}
```

- Relative to its parent, each bone moves along a straight line, and turns about one axis at a steady rate. It turns the short way around, so a turn of more than half a circle needs a key pose on the way.
- A quaternion's length and sign make no difference, and those that you get back may be of any length.
- The fraction is from 0 to 1. At 0 you get a copy of the first pose, and at 1 of the second.
- Amounts aren't part of a pose. A driven morph follows the new pose as it would any other.
- Whatever the fraction is, a fault in the first pose is named first and then one in the second, each as `deform` would name it. A fraction that isn't from 0 to 1 is named last.

## Half a turn
A turn is half a turn when its unit quaternion has a w within 1e-6 of zero, so an F32's 180 degrees is one, and 179.999 isn't. Both ways around are then as short, and these rules choose.

- A blend goes from the bone with the lower index to the other, counterclockwise about their axis. That unit axis is taken as it lies in the mesh at rest, and points the way that makes the first of its x, y and z that isn't within 1e-6 of zero positive.
- Between keys that are half a turn apart, a bone goes the way on which its blend with its parent doesn't jump. A root goes as if it had a parent that keeps still and is numbered before it. Swapping the keys retraces the same path.
- A driver counts half a turn as -π if its `start` and `full` add up to less than 0, and otherwise as +π. It counts as 0 if it's about an axis at right angles to the driver's.

A single pose can't say which way a joint got there, so these rules have limits. A joint may jump when it reaches or passes half a turn from rest, as it does between twists of 100° and -100°, and one that's held there may change sides as its axis moves. At the very edge of the 1e-6, as with a twist of 179.99988°, rounding picks the side. A driven morph can snap on or off at half a turn. The skin can tear where a vertex's three or more bones span over half a turn, as with two nearby joints that each bend 91°.

## Speed
These are median times for a generated figure of 100,000 vertices and 60 bones, with or without 300 morphs of 2,000 vertices each. They were all taken together on a shared four-core Xeon with AVX-512, and use all four cores unless they say otherwise. They vary twofold or more with how busy the machine is.

| Job | Vertices in order, limb by limb | Shuffled | Four random bones each |
|-|-|-|-|
| A pose in the plain version, on one core | 4.1 ms | 4.5 ms | 4.8 ms |
| A pose, on one core | 0.43 ms | 0.57 ms | 3.9 ms |
| A pose | 0.12 ms | 0.15 ms | 0.59 ms |
| A pose with 30 of the morphs in use | 0.49 ms | 0.82 ms | |
| A pose with none of the morphs in use | 0.13 ms | 0.15 ms | |
| Binding the bare mesh | 2.3 ms | 3.8 ms | 30 ms |
| Binding with the morphs | 18 ms | 32 ms | |

`pose_between` takes about 80 ns a bone, or 170 if its keys are half a turn apart. A `Skin` takes about 43 bytes a vertex, and a morph about 32 bytes an entry. The arithmetic uses fused multiply-adds, so expect it to be far slower where those are emulated, as in a browser.

To time the package yourself, run `stet build bench/main.stet -o tmp/bench && tmp/bench`. Beside it, morphs.stet times morphs, between.stet times `pose_between`, and load.stet times a whole posing program.

## The fine print
The proofs hold for meshes and skeletons of any size. They assume that std works as its authors say, and that a parallel loop gives the results of a plain one.

- The plain versions are model.stet and morph_model.stet. A result equals theirs for the vertex's morphed shape, with no difference in rounding, though a zero may have the other sign. So neither its neighbors nor earlier poses matter, and a vertex that no morph in use lists comes out as it does with no morphs.
- That's proved for a vertex that's "in scale". No part of any bone's dual quaternion may be beyond 1e30. The vertex's blend needs rotation parts within 2, a rotation at least 1e-6 long, and dual parts within 1e24. Its morphed position has to be within 2e24, and its morphed normal within 2e18. Some accepted input is out of scale, so that every accepted input gives finite results is only tested.
- The plain versions aren't proved to be right, and they share extra/space's transforms and std's `atan2` with the package. Tests compare the results with the textbook algorithm's in F64, and with the rules above for morphs, drivers and half a turn.
- Between two poses, a coordinate is proved to be off its line by at most a millionth of its sizes in the two poses added together, plus 1e-30. Tests find a rotation within 1e-6 radians of its path, or 7e-6 just beside keys that are half a turn apart.
- The scripts in test/ compare the built vector code with a second plain version, tests/plain.stet, on up to 2.5 million vertices.
- That a program which adds the package can be proved and released is only tested. If its own proofs reach `Skin`, as with `must not panic`, the first takes up to a minute more, since Stet proves the package's claims again for it.

## Changing the package
Read skinning.stet first. `Skin.new` shows how a mesh is bound, `Skin.deform_into` shows how a pose is made, and each file that they lead to begins by saying what it's for. NOTES.md has the rules that must always hold. The plain versions and the spec functions look like copies of the code that they check, and have to stay apart from it.

Run `stet test` as you work, and `stet prove --thorough` and `stet test --thorough --scripts` before a change lands. After any change to the package's code or proofs, including `stet prove --prune`, also run slow/importers.sh, which takes about five minutes. A program that imports the package proves it by stricter rules, so that script can fail when everything else passes.
