# Reviews

## 2027-01-07, at 3490ad0
Tried, in a built program:
- Joints at and near half a turn while their parents turn, and weights that tie or nearly do.
- The gap that README.md names, that accepted input might not be in scale.
- A chain of a million bones, a loop of parents, 100,000 vertices that each list all 60 bones, and 64 poses of one `Skin` at once. All were right, and none took a second.
- The time for a pose at rest and away from it, with bones that rest at an angle. It hardly changes.

### Bugs
Both have since been fixed. The first fix also replaced NOTES.md's rule for half a turn, which itself let a joint flip.

1. **A joint that's twisted half a turn flickers when its parent moves.** Take README.md's arm and its vertex, give the forearm the quaternion (1, 0, 0, 0), and turn the shoulder about (1, 2, 3) from 0 to 90 degrees, a degree at a time. The elbow hasn't changed, so the vertex should just ride along. It jumped to the other side of the arm 33 times. With a twist of `F32(180).to_radians()`, which has a short way around, and a shoulder that rests at the rotation vector (0.3, 0.2, -0.7), it jumped 4 times. Nor did the results follow NOTES.md's rule for half a turn: two roots posed at (1, 1, 2, 5) and (-5, -2, 1, 1), with equal weights, should have taken (0, 1, 0) to (-0.452, 0.194, -0.871), and took it to the opposite point.
2. **A lighter bone can decide the signs.** Pose three roots at 0, 120 and 240 degrees about x, and give a vertex at (0, 1, 0) the weights 0.42, 0.42000002 and 0.3. Bone 1 is the heaviest, so by NOTES.md the result is (0, -0.256, 0.967). It was (0, 0.965, 0.262), which is bone 0's choice.

### For the owner to decide
The owner took both as faults. A vertex is now limited to 256 bones, and `no_root` names a bone that's on the loop.

1. **A vertex with thousands of bones can give NaNs,** which NOTES.md's rule 5 rules out. README.md said that this should take hundreds of thousands of bones, and it took 15,962. They're all roots, and are chosen so that rounding wears the sum down to exactly zero:
   - One has the quaternion (0.6, 0, 0, 0.8) and a weight of 1.
   - 4,090 have (-0.8, 0, 0, 0.600001) and a weight of 1, and then 7,750 have the same and a weight of 0.000171.
   - 4,090 have (0.800001, 0, 0, -0.6) and a weight of 1.
   - The last few cancel what's left, and some pairs near the start cancel each other and bring the weights' total to 8,192.

   No real mesh is like that, but a hostile file could be. NOTES.md has the question.
2. **`no_root` may name a bone that only hangs from the loop.** With the parents 1, 2 and 2, it names bone 0, though only bone 2's parent is wrong. Its message, "bone 0's ancestors form a loop", is true, and following the parents finds the fault, so I didn't count it as a bug.
