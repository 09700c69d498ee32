# Notes

## Rules that must always hold
1. Each vertex comes back in the place where I put it, with the position and normal that a plain vertex-by-vertex version gives. Its neighbors make no difference.
2. A vertex that's tied to one bone follows that bone rigidly.
3. A joint keeps its fullness, however far I bend or twist it.
4. Negating a quaternion changes nothing, and a blend takes the short way around. Moving a bone doesn't change the shape of the joints below it.
5. A skeleton, mesh or pose that makes no sense is refused, and my last results are left alone. One that's accepted never gives a NaN or an infinity.
6. A program that adds the package as README.md says can be proved and released, whichever of its calls it uses, with no option, edit or cache. That includes a program with claims of its own, or `must not panic`. So a function that has a `proved require` is `internal` and never `pub`, or every importer would have to prove it again, and the proofs have to hold by an importer's stricter rules too.
7. What README.md calls proved is proved. If some part can't be while importers can release, the release comes first, and README.md says that the part is only tested.

## Other rules
- A vertex's heaviest bone decides between a quaternion and its negative. Of bones that tie, the one with the lowest index does, in whatever order they're listed.
- Between bones that are exactly half a turn apart, both ways around are as short. A blend then goes from the bone with the lower index to the other, counterclockwise about their axis. That axis is taken as it lies in the mesh at rest, and points the way that makes the first of its x, y and z that isn't zero positive.
- A loop of parents is reported by the lowest-numbered bone that's on a loop, meaning one that's its own ancestor, and never by one that only hangs from it.
- Of several vertices at fault, the first is named. One that has too many bones and another fault too may be refused for either.
