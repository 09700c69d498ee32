# Notes

## Rules that must always hold
1. Each vertex comes back in the place where I put it, with the position and normal that a plain vertex-by-vertex version gives. Its neighbors make no difference.
2. A vertex that's tied to one bone follows that bone rigidly, from wherever its morphs put it.
3. A joint keeps the fullness of its morphed shape, however far I bend or twist it.
4. Negating a quaternion changes nothing, and a blend takes the short way around, as does a bone between two poses. Moving a bone doesn't change the shape of the joints below it, except through a morph that it drives.
5. A skeleton, mesh, morph, pose, amount or fraction that makes no sense is refused, and my last results are left alone. One that's accepted never gives a NaN or an infinity.
6. A program that adds the package as README.md says can be proved and released, whichever of its calls it uses, with no option, edit or cache. That includes a program with claims of its own, or `must not panic`, and a library that passes the package's refusals on to a scripting language.
7. What README.md calls proved is proved. If some part can't be while importers can release, the release comes first, and README.md says that the part is only tested.
8. A morphed vertex comes out as if I had bound the mesh in that shape, allowing for rounding, whatever poses came before. One that's listed only by morphs at strength 0, or by none, comes out exactly as it would with no morphs.
9. The entries of a morph at strength 0 cost no time in a pose, and memory grows with the entries, not with morphs times vertices. With 30 of 300 morphs of 2,000 vertices in use, a pose of the benchmark's figure takes under a third of the time of binding the bare mesh.
10. A pose that I get between two others is never refused when I pose a mesh on that skeleton with it. At a fraction of 0 the mesh comes out exactly as it does in the first pose, and at 1 exactly as in the second.
11. A joint doesn't jump between its rest and half a turn from it, however its two bones rest and are numbered, and it doesn't flicker as it bends while it's twisted half a turn. The limit on flicker is the very edge of the 1e-6 that counts as half a turn, as with a twist of 179.99988 degrees, where rounding may pick the side.

## Other rules
- A vertex's heaviest bone decides between a quaternion and its negative. Of bones that tie, the one with the lowest index does, in whatever order they're listed.
- Of a skeleton's faults, an unknown parent is named first, then a loop of parents, and then a bad `rest`. A loop is named by the lowest-numbered bone that's on one, meaning one that's its own ancestor, and never by one that only hangs from it.
- Of a pose's faults, the wrong size is named first, then the first bad transform, then the wrong number of amounts, and then a bad amount. A transform's rotation is named before its translation.
- Of several vertices at fault, the first is named. One that has too many bones and another fault too may be refused for either, and a morph with several faults for any of them.
- An empty list of amounts isn't the same as giving none. It's the wrong number, unless the mesh has no morphs.
- Morphs may carry a vertex beyond 1e18, where it couldn't have been bound. That pose is accepted.
- A bone that's posed just as it rests has an angle of exactly 0, however it rests. So a morph that starts at 0 is then at strength 0.
- A bone that has the same rotation in both poses, whatever its quaternions' lengths and signs, keeps the first pose's quaternion. So one that rests in both has an angle of exactly 0 all the way between them.
- Between keys that are half a turn apart, a fraction within 2e-6 of one gives that key's own rotation, since rounding could otherwise make the joint jump there.
- A fraction of -0 is 0.
