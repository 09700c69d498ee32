// Cuts a mesh into sections, and checks, groups and packs them on several cores.

import parallel
import ./blocks { Packed, lanes }
import ./groups { Groups, max_section_size }
import ./mesh
import ./problem { Problem }
import ./records { WeightedVertex }

pub fn pack_sections(vertices: [WeightedVertex], bone_count: Size) -> List<Packed> fails Problem {
  claim succeeds == every vertex in vertices { mesh.is_valid(vertex, bone_count) }
  claim if succeeds {
    result.size == section_count(vertices.size) and every number, section in result {
      section.holds(section_of(vertices, number), bone_count)
    }
  }

  size = even_section_size(vertices.size)
  var packed = List.filled_by(vertices.size.ceil_div(size), number => {
    Packed.with_room(vertices.chunk_up_to(number, size).size)
  })

  // A proof can't follow a pass that fails, so each one returns its problem instead.
  var problems = List<Problem?>.filled(packed.size, none)
  parallel.each_index(packed.size, number => {
    invariant every k in 0..number {
      (problems[k] is none) == are_valid(vertices, k * size, size, bone_count)
    }

    invariant every k in 0..number {
      problems[k] is not none or packed[k].holds(section_of(vertices, k), bone_count)
    }

    problems[number] = pack_section(vertices, number * size, size, bone_count, edit packed[number])
  })

  for found in problems {
    if found is some(refusal) { fail refusal }
  }

  prove every i in 0..vertices.size { mesh.is_valid(vertices[i], bone_count) } by {
    prove i / size < problems.size and problems[i / size] is none
  }

  packed
}

// Whether those of the `count` vertices from `first` that exist are all valid.
spec fn are_valid(vertices: [WeightedVertex], first: Int, count: Int, bone_count: Int) -> Bool {
  every i in 0..vertices.size {
    i < first or i >= first + count or mesh.is_valid(vertices[i], bone_count)
  }
}

fn pack_section(
  vertices: [WeightedVertex],
  first: Size,
  size: Size,
  bone_count: Size,
  edit section: Packed,
) -> Problem? {
  require first < vertices.size, 1 <= size <= max_section_size
  claim (result is none) == are_valid(vertices, first, size, bone_count)
  claim if result is none {
    section.holds(vertices[first..min(first + size, vertices.size)], bone_count)
  }

  part = vertices[first..min(first + size, vertices.size)]
  grouped = Groups.of(part, first, bone_count) catch refusal { return refusal }
  section.fill(part, grouped)
  none
}

// A pose takes as long as its busiest core, so this aims for a multiple of four sections that are
// all about the same size. It's a whole number of blocks, so that no two share a cache line.
pub fn even_section_size(vertex_count: Size) -> Size {
  claim lanes <= result <= max_section_size, result % lanes == 0

  if vertex_count <= max_section_size { return max_section_size }

  count = vertex_count.ceil_div(max_section_size).round_up(4)
  vertex_count.ceil_div(count).round_up(lanes)
}

pub spec fn section_count(vertex_count: Size) -> Int {
  vertex_count.ceil_div(even_section_size(vertex_count))
}

// The vertices of the section that has this number.
pub spec fn section_of(vertices: [WeightedVertex], number: Int) -> [WeightedVertex] {
  if vertices.size > 1 << 56 or number < 0 { return [] }
  size = even_section_size(vertices.size)
  vertices[min(number * size, vertices.size)..min(number * size + size, vertices.size)]
}
