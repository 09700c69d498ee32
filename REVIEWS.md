# Reviews

## 2027-01-07, at 3490ad0
Tried, in a built program:
- Joints at and near half a turn while their parents turn, and weights that tie or nearly do.
- The gap that README.md names, that accepted input might not be in scale.
- A chain of a million bones, a loop of parents, 100,000 vertices that each list all 60 bones, and 64 poses of one `Skin` at once. All were right, and none took a second.
- The time for a pose at rest and away from it, with bones that rest at an angle. It hardly changes.

### Bugs
Both have since been fixed. The first fix also replaced NOTES.md's rule for half a turn, which itself let a joint flip.

1. **A joint that's twisted half a turn flickers when its parent moves.** Take README.md's arm and its vertex, give the forearm the quaternion (1, 0, 0, 0), and turn the shoulder about (1, 2, 3) from 0 to 90 degrees, a degree at a time. The elbow hasn't changed, so the vertex should just ride along. It jumped to the other side of the arm 33 times. With a twist of `F32(180).to_radians()`, which has a short way around, and a shoulder that rests at the rotation vector (0.3, 0.2, -0.7), it jumped 4 times. Nor did the results follow NOTES.md's rule for half a turn: two roots posed at (1, 1, 2, 5) and (-5, -2, 1, 1), with equal weights, should have taken (0, 1, 0) to (-0.452, 0.194, -0.871), and took it to the opposite point.
2. **A lighter bone can decide the signs.** Pose three roots at 0, 120 and 240 degrees about x, and give a vertex at (0, 1, 0) the weights 0.42, 0.42000002 and 0.3. Bone 1 is the heaviest, so by NOTES.md the result is (0, -0.256, 0.967). It was (0, 0.965, 0.262), which is bone 0's choice.

### For the owner to decide
The owner took both as faults. A vertex is now limited to 256 bones, and `no_root` names a bone that's on the loop.

1. **A vertex with thousands of bones can give NaNs,** which NOTES.md's rule 5 rules out. README.md said that this should take hundreds of thousands of bones, and it took 15,962. They're all roots, and are chosen so that rounding wears the sum down to exactly zero:
   - One has the quaternion (0.6, 0, 0, 0.8) and a weight of 1.
   - 4,090 have (-0.8, 0, 0, 0.600001) and a weight of 1, and then 7,750 have the same and a weight of 0.000171.
   - 4,090 have (0.800001, 0, 0, -0.6) and a weight of 1.
   - The last few cancel what's left, and some pairs near the start cancel each other and bring the weights' total to 8,192.

   No real mesh is like that, but a hostile file could be. NOTES.md has the question.
2. **`no_root` may name a bone that only hangs from the loop.** With the parents 1, 2 and 2, it names bone 0, though only bone 2's parent is wrong. Its message, "bone 0's ancestors form a loop", is true, and following the parents finds the fault, so I didn't count it as a bug.

## 2027-01-07, at 00a1d2e
Tried, in programs outside the project that add the package:
- 2,500 drawn scenes through `pose_between` and `deform_into`, against an F64 version written afresh from README.md and NOTES.md. They had tied weights, exact half turns, quaternions from 1e-42 to 1e38 long, driven morphs, one reused list, and sizes at the edges of sections. All 665,000 posed vertices were within 3e-6, and every rotation within 1e-7 radians.
- Fractions at and just past the ends, several faults at once, and a skeleton with no bones.
- The gap that README.md names, of input that's out of scale: 255 bones that nearly cancel, with translations of 1e18 and a million of the largest offsets. The results were finite.
- A million bones, a million driven morphs, and a vertex with five million influences. No call took a second. Rule 10's third holds, on four cores (a sixth) and on one (0.29).
- Releasing five new programs, with `must not panic`, claims of their own, drawn tests, or tasks that share a `Skin`, and a library for JavaScript and Wasm. All passed, as did slow/importers.sh.

### Bugs
None found.

### For the owner to decide
The owner took all five as faults, and they've been fixed. The first three followed the rules as they were written, but would show in an animation. The arm and the elbow vertex are README.md's.

1. **An animation to exactly half a turn can jump on its last frame.** This bears on NOTES.md's open question: `pose_between` and a blend each have a rule for half a turn, and the two can go opposite ways around. Make a left arm, whose shoulder rests at (0, 0, 1, 0) and whose elbow vertex is at (-1, -0.5, 0), and go from rest to a forearm of (1, 0, 0, 0). At 0.999 the vertex is at (-1, 0, 0.5), and at 1 it's at (-1, 0, -0.5), on the other side of the arm. The right arm is smooth, unless its forearm is numbered before its shoulder. Of 1,000 arms with drawn rests, 506 jumped. README.md does say that half a circle needs a key pose on the way, but the jump comes from the key pose at the end.
2. **With an F32's 180 degrees, a driven morph stays off and then snaps on.** Drive one by the forearm about z, with `start` 0 and `full` `F32(180).to_radians()`, and go from rest to that same angle. The factor is 0 at 0.5 and at 0.99, and 1 at 1. `pose_between` takes that turn as a little over half, and goes backward, while a driver takes it as +π.
3. **A morph that's full at -180 degrees is off when it gets there.** With `start` 0 and `full` -π, the factor is 0.999 at -179.9 degrees and 0 at -180, since half a turn counts as +π. Its mirror image is fully on at +180.
4. **Binding is slow when many vertices' bones differ only in the middle of long lists.** Give vertex i of 100,000 a weight of 1 on bones 0 to 239, 240 + i % 64, 310 + i / 64 % 64, and 542 to 555. That took 11 s, where 256 random bones each took 2 s. No real mesh is like that, but a hostile file could be.
5. **A library that passes on a `Problem` can't be released for Python.** An `export fn` that `fails Problem` is refused as `not-exportable`, since the type is in a private module. The same library is released for JavaScript and Wasm. README.md only promises Stet programs.

## 2027-01-07, at 72afe4f
This looked where the last review didn't. Tried, outside the project:
- Whole animations, comparing each frame with the one before, and neighboring vertices with each other.
- Proving and releasing a web page, a GPU page, a server, a terminal program, a package that wraps this one, and a program that adds that package. The web page, the server and the package were also tried with a claim about their `Skin`, as was a `must not panic` tool that runs much of extra/space. All passed.
- Running JavaScript and Wasm builds on 3,000 odd scenes, with morphs and `pose_between`. A hash of the results' bits was the same as the native build's. A pose of the benchmark's figure took about 280 ms in JavaScript and 50 ms in Wasm, on a busy machine.
- Figures that rest or are posed up to 1e17 from the origin. A vertex whose bones move as one was off by under a millionth of that distance.
- Feeding `pose_between` its own answer 5,000 times, as an easing does. It settled within 2e-6 radians of the key pose, and its quaternion's length didn't drift.
- Times for subnormal weights, a crowd of 1,000 figures in one mesh, 300 morphs that each list every vertex, 20,000 scattered morphs, and ten million vertices. No pose took over 0.12 s, even on one core.

### Bugs
It has since been fixed.

1. **A joint that's twisted half a turn flickers as it bends, if its bone rests at an angle.** Take README.md's arm and its elbow vertex, and have the forearm rest at the quaternion (0, 1, 0, 10), which is 11 degrees about y. Go from a forearm of (10, 0, -1, 0) to one of (10, 10, -1, -1) with `pose_between`, in 100 steps. The first is a twist of half a turn, and the second is that twist with a bend of 90 degrees.
   - **The right answer:** both key poses are exactly half a turn from rest, and so is every rotation on a steady turn between them. By NOTES.md's rule for half a turn, the vertex should glide from (1.099, 0, 0.490) to (1.315, 0.250, 0.297), on one side of the arm.
   - **What it did:** the vertex jumped to the other side of the arm, or back, 54 times. At 0.01, 0.02, 0.03 and 0.04, its z was 0.489, -0.492, 0.488 and -0.493.
   - **How often:** of 1,000 drawn rests, 997 flickered with a twist of (1, 0, 0, 0), and 224 with one of `F32(180).to_radians()`. None did at 179.999 degrees, and nor did a forearm that rests unturned. Frames that are made by hand, as rest × bend × twist, flicker too.

   Each call by itself is within what README.md allows for rounding. I count it because it looks just like the first review's first bug, and a twist dial that's at its end will do it.

### For the owner to decide
All of these follow the rules as they're written. The owner took the first three as limits, and README.md now gives them.

1. **The skin tears where a vertex's three bones span over half a turn,** as a fist's can. Give README.md's arm a third bone, the forearm's child at (0.2, 0, 0), and bend both joints about z. Put two vertices at (1, 0.5, 0), with the weights 0.401, 0.399, 0.2 and 0.399, 0.401, 0.2. With 89 degrees at each joint, they're within 0.002 of each other. With 91, the first has jumped to (0.812, 0.535, 0), and the second is at (0.594, 0.149, 0). Their heaviest bones differ, and so choose different signs. README.md doesn't warn of it.
2. **A joint can jump between key poses that are well short of half a turn.** From a twist of 100 degrees about x to one of -100, the short way is through 180 and not through rest. The elbow vertex's z is 0.5 at a fraction of 0.5, and -0.5 at 0.51.
3. **A driven morph blinks off at a twist of half a turn.** Drive one by the forearm about z, from 0 to 90 degrees, and bend it by 45. Its factor is 0.5 with a twist about x of 179.99 or 181 degrees, and 0 with one of 180.
4. **With many unrelated bones, a pose can be slower than the plain version.** For 100,000 vertices that each have 8 random bones of 1,000, it took 10 ms on four cores, against 7 ms for the plain version on one. Real figures aren't like that, and even a shuffled crowd of 100 took under 2 ms.
