// Why the sections' results add up to what `Skin.deform_into` claims of the whole mesh.

part of skinning

// Whether the places before `end` have their vertices' results.
spec fn Skin.is_right_up_to(
  self,
  end: Int,
  out: [Vertex],
  motions: [Pose<F64>],
  strengths: [F64],
) -> Bool {
  require strengths.size == @morphs.size

  offsets = morph_model.offsets(@morphs, strengths, @vertex_count)
  out.size == @vertex_count
    and every i in 0..min(end, out.size) { is_right(out[i], @vertices[i], offsets[i], motions) }
}

// A section's pulls reach just its own vertices, and add to them what the model's morphs do.
proof fn section_is_ready(skin: Skin, number: Int, pulls: [Pull], strengths: [F64]) {
  spec size = even_section_size(skin.vertex_count)
  spec start = number * size
  spec end = min(start + size, skin.vertex_count)

  require 0 <= number < skin.sections.size, strengths.size == skin.morphs.size
  require are_pulls(pulls, skin.bound_morphs, strengths, skin.morphs.size, number)

  claim start < end, skin.sections[number].holds(skin.vertices[start..end], skin.links)
  claim stay_within(pulls, start, end)
  claim are_offsets(
    morph_model.offsets(skin.morphs, strengths, skin.vertex_count)[start..end],
    pulls,
    start,
  )

  (bound, morphs) = (skin.bound_morphs, skin.morphs)
  pulls_are_right(pulls, bound, morphs, strengths, morphs.size, skin.vertex_count, number, size)
}

// What the kernel makes of a section's shape is the model's result for each of its vertices.
proof fn part_is_right(
  skin: Skin,
  number: Int,
  pulls: [Pull],
  shape: [[Row; 6]],
  palette: [DualQuat],
  motions: [Pose<F64>],
  strengths: [F64],
  part: [Vertex],
) {
  require 0 <= number < skin.sections.size, strengths.size == skin.morphs.size

  spec section = skin.sections[number]
  spec start = number * even_section_size(skin.vertex_count)
  spec offsets = morph_model.offsets(skin.morphs, strengths, skin.vertex_count)

  require are_pulls(pulls, skin.bound_morphs, strengths, skin.morphs.size, number)
  require motions.size == skin.skeleton.bones.size, is_palette(palette, skin.links, motions)
  require is_shape_of(shape, section.blocks, start, pulls), part.size == section.size
  require every place, vertex in part {
    kernel.is_result(section.blocks, shape, palette, place, vertex)
  }

  claim start + part.size <= skin.vertex_count
  claim every place, moved in part {
    is_right(moved, skin.vertices[start + place], offsets[start + place], motions)
  }

  section_is_ready(skin, number, pulls, strengths)
  (vertices, own) = (skin.vertices[start..start + part.size], offsets[start..start + part.size])
  if pulls.size == 0 {
    // With no pulls, every offset is zero.
    rest_is_shaped(section, vertices, own, skin.links)
  } else {
    morphing_shapes(shape, section, vertices, own, skin.links, pulls, start)
  }

  section_is_right(section, shape, vertices, own, skin.links, palette, motions, part)
}

// A vertex that no morph in use lists has no offset, so its result is also that of the bare mesh.
proof fn all_is_right(
  skin: Skin,
  pose: [Transform],
  amounts: [F32]?,
  motions: [Pose<F64>],
  strengths: [F64],
  out: [Vertex],
) {
  spec bones = skin.skeleton.bones

  require pose.size == bones.size, identical(motions, model.motions(bones, pose))
  require identical(strengths, morph_model.strengths(skin.morphs, bones, pose, amounts))
  require skin.is_right_up_to(out.size, out, motions, strengths)

  claim skin.is_deformed_with(pose, amounts, out)

  prove every i, vertex in skin.vertices {
    is_listed(skin.morphs, strengths, i) or model.is_right(out[i], vertex, motions)
  } by {
    if not is_listed(skin.morphs, strengths, i) {
      unlisted_has_no_offset(skin.morphs, strengths, skin.morphs.size, i)
      no_offset_changes_nothing(out[i], vertex, motions)
    }
  }
}
