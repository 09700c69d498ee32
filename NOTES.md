# Notes

## Open question
- Should rule 13 hold at the very edge of half a turn too? A joint whose w stays within about 1e-7 of 1e-6, as with a twist of 179.99988 degrees, can still flicker as it bends, since rounding takes its frames in and out of half a turn. A single pose can't do better with any fixed limit. `pose_between` could pull its frames inside when both keys are, but that would change results that are meant to stay, so it doesn't.

## Rules that must always hold
1. Each vertex comes back in the place where I put it, with the position and normal that a plain vertex-by-vertex version gives. Its neighbors make no difference.
2. A vertex that's tied to one bone follows that bone rigidly, from wherever its morphs put it.
3. A joint keeps the fullness of its morphed shape, however far I bend or twist it.
4. Negating a quaternion changes nothing, and a blend takes the short way around, as does a bone between two poses. Moving a bone doesn't change the shape of the joints below it, except through a morph that it drives.
5. A skeleton, mesh, morph, pose, amount or fraction that makes no sense is refused, and my last results are left alone. One that's accepted never gives a NaN or an infinity.
6. A program that adds the package as README.md says can be proved and released, whichever of its calls it uses, with no option, edit or cache. That includes a program with claims of its own, or `must not panic`, and a library that passes the package's refusals on to a scripting language. So a function that has a `proved require` is `internal` and never `pub`, or every importer would have to prove it again, and the proofs have to hold by an importer's stricter rules too.
7. What README.md calls proved is proved. If some part can't be while importers can release, the release comes first, and README.md says that the part is only tested.
8. A morphed vertex comes out as if I had bound the mesh in that shape, allowing for rounding, whatever poses came before.
9. A vertex that's listed only by morphs at strength 0, or by none, comes out exactly as it would with no morphs.
10. The entries of a morph at strength 0 cost no time in a pose, and memory grows with the entries, not with morphs times vertices. With 30 of 300 morphs of 2,000 vertices in use, a pose of the benchmark's figure takes under a third of the time of binding the bare mesh.
11. A pose that I get between two others is never refused when I pose a mesh on that skeleton with it.
12. At a fraction of 0 the mesh comes out exactly as it does in the first pose, and at 1 exactly as in the second.
13. A joint that's twisted half a turn doesn't flicker back and forth as it bends.
14. Between its rest and half a turn from it, a joint doesn't jump, however its two bones rest and are numbered.

## Other rules
- A vertex's heaviest bone decides between a quaternion and its negative. Of bones that tie, the one with the lowest index does, in whatever order they're listed.
- A loop of parents is reported by the lowest-numbered bone that's on a loop, meaning one that's its own ancestor, and never by one that only hangs from it.
- Of several vertices at fault, the first is named. One that has too many bones and another fault too may be refused for either.
- An empty list of amounts isn't the same as giving none. It's the wrong number, unless the mesh has no morphs.
- A fault in a pose's transforms is named before one in its amounts, and the wrong number of amounts before a bad one.
- Of several morphs at fault, the first is named, and a fault in the mesh comes before them all. A morph with several faults may be refused for any of them.
- A bone that's posed just as it rests has an angle of exactly 0, however it rests. So a morph that starts at 0 is then at strength 0.
- Morphs may carry a vertex beyond 1e18, where it couldn't have been bound. That pose is accepted.
- A bone that has the same rotation in both poses, whatever its quaternions' lengths and signs, keeps the first pose's quaternion. So one that rests in both has an angle of exactly 0 all the way between them.
- Between keys that are half a turn apart, a fraction within 2e-6 of one gives that key's own rotation, since rounding could otherwise make the joint jump there.
- A fraction of -0 is 0.
