// The caller's morphs, and how they're checked, cut up by section and picked out for a pose.

part proofs/morphs

import ./drivers
import ./morph_model { Offset, added, is_listed, offset_of, parts_of, plus }
import ./problem { Problem, is_in_range, max_amount }
import ./records { Bone, Driver, Morph, MorphEntry, Transform, Vertex }

// The morphs that a mesh with this many vertices and bones should accept.
pub spec fn is_valid_morph(morph: Morph, vertex_count: Int, bone_count: Int) -> Bool {
  (if morph.driver is some(driver) { drivers.is_valid(driver, bone_count) })
    and every entry in morph.entries {
      0 <= entry.vertex < vertex_count
        and [entry.position, entry.normal].all(
          v => v.x.abs() <= 1e18 and v.y.abs() <= 1e18 and v.z.abs() <= 1e18
        )
    }
}

// The amounts that this many morphs should accept.
pub spec fn are_valid_amounts(amounts: [F32]?, morph_count: Int) -> Bool {
  if amounts is some(given) {
    given.size == morph_count and every amount in given { -1000.0 <= amount <= 1000.0 }
  }
}

// An entry with its offsets in one array, which vector code can load whole.
pub data Nudge { vertex: Int, parts: [F32; 6] }

// A morph's entries in the caller's order, under the number of the section that each one is in.
pub type Patches = Map<Int, List<Nudge>>

pub data BoundMorph { patches: Patches, driver: Driver? }

// One morph's entries in one section, and its strength in a pose.
pub data Pull { strength: F64, nudges: [Nudge] }

pub fn bind_morphs(
  morphs: [Morph],
  vertex_count: Size,
  bone_count: Size,
  section_size: Size,
) -> List<BoundMorph> fails Problem {
  require section_size > 0
  claim succeeds == every morph in morphs { is_valid_morph(morph, vertex_count, bone_count) }
  claim if succeeds { are_bound(result, morphs, vertex_count, section_size) }

  var bound = List<BoundMorph>()
  for number, morph in morphs {
    check(morph, number, vertex_count, bone_count)
    bound.push(BoundMorph {
      patches: by_section(morph.entries, proof_only(vertex_count), section_size),
      driver: morph.driver,
    })
  }

  bound
}

// `number` is the morph's, which a failure names.
fn check(morph: Morph, number: Int, vertex_count: Size, bone_count: Size) fails Problem {
  claim succeeds == is_valid_morph(morph, vertex_count, bone_count)

  for entry in morph.entries {
    if not (0 <= entry.vertex < vertex_count) { fail :unknown_morph_vertex(number) }
    if not is_in_range(entry.position) or not is_in_range(entry.normal) { fail :bad_offset(number) }
  }

  if morph.driver is some(driver) { drivers.check(driver, number, bone_count) }
}

fn by_section(entries: [MorphEntry], vertex_count: ProofOnly<Size>, section_size: Size) -> Patches {
  require section_size > 0
  proved require every entry in entries { 0 <= entry.vertex < vertex_count }
  claim are_patches(result, entries, section_size, vertex_count.ceil_div(section_size))

  var patches = Patches()
  for i, entry in entries {
    invariant are_patches(patches, entries[..i], section_size, vertex_count.ceil_div(section_size))

    nudge = Nudge { vertex: entry.vertex, parts: Vertex(entry.position, entry.normal).parts }
    patches.get_or_insert(entry.vertex / section_size, []).push(nudge)
  }

  patches
}

// Returns each morph's strength in a pose that has been checked.
internal fn strengths(
  morphs: [BoundMorph],
  bones: [Bone],
  pose: [Transform],
  amounts: [F32]?,
) -> List<F64> fails Problem {
  proved require pose.size == bones.size,
    every morph in morphs {
      if morph.driver is some(driver) { 0 <= driver.bone < bones.size }
    }

  claim succeeds == are_valid_amounts(amounts, morphs.size)
  claim if succeeds {
    result.size == morphs.size and every number, strength in result {
      amount: F32? = if amounts is some(given) { given[number] } else { none }
      identical(strength, morph_model.strength(morphs[number].driver, bones, pose, amount))
    }
  }

  if amounts is some(given) { check_amounts(given, morphs.size) }

  List.filled_by(morphs.size, number => {
    amount: F64? = if amounts is some(given) { F64(given[number]) } else { none }
    driver = morphs[number].driver else return amount else 0.0
    (amount else 1.0) * drivers.factor(driver, bones[driver.bone].rest.turn, pose[driver.bone].turn)
  })
}

fn check_amounts(amounts: [F32], morph_count: Size) fails Problem {
  claim succeeds == are_valid_amounts(amounts, morph_count)

  if amounts.size != morph_count { fail :wrong_amount_count }
  for number, amount in amounts {
    if not (amount.abs() <= max_amount) { fail :bad_amount(number) }
  }
}

// Returns each section's pulls, in the order of their morphs. Nothing of a morph at strength 0 is
// read, however many sections it has entries in.
internal fn pulls_by_section(
  morphs: [BoundMorph],
  strengths: [F64],
  section_count: Size,
) -> List<List<Pull>> {
  proved require strengths.size == morphs.size,
    every morph in morphs {
      every section, _ in morph.patches { 0 <= section < section_count }
    }

  claim result.size == section_count
  claim every section, pulls in result { are_pulls(pulls, morphs, strengths, morphs.size, section) }

  var pulls = List.filled_by(section_count, _ => List<Pull>())
  for number, strength in strengths {
    invariant every section, each in pulls { are_pulls(each, morphs, strengths, number, section) }

    if strength == 0.0 { continue }
    patches = morphs[number].patches
    for section, nudges in patches {
      invariant every other, each in pulls {
        are_pulls(
          each,
          morphs,
          strengths,
          if _rest.has(other) { number } else { number + 1 },
          other,
        )
      }

      pulls[section].push(Pull { strength, nudges })
    }
  }

  pulls
}
