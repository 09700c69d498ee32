// Why a section's pulls add to each of its vertices what the model's morphs do.

part of morphs

// Those of the entries that are in the section, in their order.
spec fn nudges_in(entries: [MorphEntry], section: Int, size: Int) -> [Nudge] {
  require size > 0

  last = entries.last() else return []
  earlier = nudges_in(entries[..entries.size - 1], section, size)
  nudge = Nudge { vertex: last.vertex, parts: parts_of(last) }
  if last.vertex / size == section { earlier + [nudge] } else { earlier }
}

spec fn patch_at(patches: Patches, section: Int) -> [Nudge] {
  if patches.get(section) is some(nudges) { nudges } else { [] }
}

// Whether there's a patch for just those of the `count` sections that have any of the entries.
spec fn are_patches(patches: Patches, entries: [MorphEntry], size: Int, count: Int) -> Bool {
  require size > 0

  (every section, _ in patches { 0 <= section < count }) and every section in 0..count {
    identical(patch_at(patches, section), nudges_in(entries, section, size))
  }
}

// Whether `bound` has each of the morphs, cut into sections of this size.
pub spec fn are_bound(bound: [BoundMorph], morphs: [Morph], vertex_count: Int, size: Int) -> Bool {
  size > 0 and bound.size == morphs.size and every number, morph in morphs {
    identical(bound[number].driver, morph.driver)
      and are_patches(bound[number].patches, morph.entries, size, vertex_count.ceil_div(size))
  }
}

// What `sum` is for the vertex, once the nudges are added.
pub spec fn nudged(sum: Offset, nudges: [Nudge], strength: F64, vertex: Int) -> Offset {
  last = nudges.last() else return sum
  earlier = nudged(sum, nudges[..nudges.size - 1], strength, vertex)
  if last.vertex == vertex { plus(earlier, last.parts, strength) } else { earlier }
}

// What the pulls add to the vertex.
pub spec fn pulled(pulls: [Pull], vertex: Int) -> Offset {
  last = pulls.last() else return [0.0; 6]
  nudged(pulled(pulls[..pulls.size - 1], vertex), last.nudges, last.strength, vertex)
}

// Whether the pulls only reach the vertices from `first` up to `end`.
pub spec fn stay_within(pulls: [Pull], first: Int, end: Int) -> Bool {
  every pull in pulls {
    every nudge in pull.nudges { first <= nudge.vertex < end }
  }
}

// Whether these are the section's pulls from the first `count` morphs.
pub spec fn are_pulls(
  pulls: [Pull],
  bound: [BoundMorph],
  strengths: [F64],
  count: Int,
  section: Int,
) -> Bool {
  require 0 <= count <= bound.size, strengths.size == bound.size

  if count == 0 { return pulls.size == 0 }
  (patches, strength) = (bound[count - 1].patches, strengths[count - 1])
  if strength == 0.0 or not patches.has(section) {
    return are_pulls(pulls, bound, strengths, count - 1, section)
  }

  last = pulls.last() else return false
  identical(last.strength, strength)
    and identical(last.nudges, patch_at(patches, section))
    and are_pulls(pulls[..pulls.size - 1], bound, strengths, count - 1, section)
}

proof fn a_patch_adds_alike(
  sum: Offset,
  entries: [MorphEntry],
  strength: F64,
  vertex: Int,
  section: Int,
  size: Int,
) {
  require size > 0, vertex / size == section
  claim identical(
    nudged(sum, nudges_in(entries, section, size), strength, vertex),
    added(sum, entries, strength, vertex),
  )

  if entries.size > 0 {
    a_patch_adds_alike(sum, entries[..entries.size - 1], strength, vertex, section, size)
  }
}

proof fn a_patch_stays_within(entries: [MorphEntry], vertex_count: Int, section: Int, size: Int) {
  require size > 0, every entry in entries { 0 <= entry.vertex < vertex_count }
  claim every nudge in nudges_in(entries, section, size) {
    section * size <= nudge.vertex < min(section * size + size, vertex_count)
  }

  if entries.size > 0 {
    a_patch_stays_within(entries[..entries.size - 1], vertex_count, section, size)
  }
}

pub proof fn pulls_are_right(
  pulls: [Pull],
  bound: [BoundMorph],
  morphs: [Morph],
  strengths: [F64],
  count: Int,
  vertex_count: Int,
  section: Int,
  size: Int,
) {
  spec end = min(section * size + size, vertex_count)

  require are_bound(bound, morphs, vertex_count, size), 0 <= section < vertex_count.ceil_div(size)
  require every morph in morphs {
    every entry in morph.entries { 0 <= entry.vertex < vertex_count }
  }

  require 0 <= count <= morphs.size, strengths.size == morphs.size
  require are_pulls(pulls, bound, strengths, count, section)
  decreases count

  claim stay_within(pulls, section * size, end)
  claim every vertex in section * size..end {
    identical(pulled(pulls, vertex), offset_of(morphs, strengths, count, vertex))
  }

  if count == 0 { return }

  (entries, strength) = (morphs[count - 1].entries, strengths[count - 1])
  is_pulled = strength != 0.0 and bound[count - 1].patches.has(section)
  earlier = if is_pulled { pulls[..pulls.size - 1] } else { pulls }
  pulls_are_right(earlier, bound, morphs, strengths, count - 1, vertex_count, section, size)
  a_patch_stays_within(entries, vertex_count, section, size)
  prove every vertex in section * size..end {
    identical(pulled(pulls, vertex), offset_of(morphs, strengths, count, vertex))
  } by {
    a_patch_adds_alike(pulled(earlier, vertex), entries, strength, vertex, section, size)
  }
}

pub proof fn unlisted_has_no_offset(morphs: [Morph], strengths: [F64], count: Int, vertex: Int) {
  require 0 <= count <= morphs.size, strengths.size == morphs.size
  require not is_listed(morphs, strengths, vertex)
  claim identical(offset_of(morphs, strengths, count, vertex), [0.0; 6])

  if count > 0 { unlisted_has_no_offset(morphs, strengths, count - 1, vertex) }
}
