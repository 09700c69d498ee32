# Notes

## Open questions
- SPEC.md doesn't say which bone decides between a quaternion and its negative. Here it's each vertex's heaviest bone, since a blend can then never cancel to nothing. A program that goes by the first bone listed can differ where three or more bones are far apart.

## Rules that must always hold
1. Each vertex comes back in the place where I put it, with the position and normal that a plain vertex-by-vertex version gives. Its neighbors make no difference.
2. A vertex that's tied to one bone follows that bone rigidly.
3. A joint keeps its fullness, however far I bend or twist it.
4. Negating a quaternion changes nothing, and a blend takes the short way around.
5. A skeleton, mesh or pose that makes no sense is refused, and my last results are left alone. One that's accepted never gives a NaN or an infinity.
6. A program that adds the package as README.md says can be proved and released, whichever of its calls it uses, with no option, edit or cache. So a function that has a `proved require` is `internal` and never `pub`, or every importer would have to prove it again.
7. What README.md calls proved is proved.

## Other rules
- Of a vertex's bones that tie as the heaviest, the one with the lowest index counts.
- Between bones that are exactly half a turn apart, both ways around are as short. A blend then takes each quaternion with the first of its w, x, y and z that isn't zero made positive.
