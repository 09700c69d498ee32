# skinning

Bends a character's mesh around its posed skeleton, by dual-quaternion skinning.
