// Checks a section's vertices, and finds the groups of them that share the same bones.
//
// Nothing here allocates for each vertex or each group, since that would take most of the time.

part proofs/groups

import ./batches { Batch, batch_size, gets_its_shares, slot_count }
import ./catalog as catalogs { Catalog, Link, links_for }
import ./mesh
import ./model
import ./problem { Problem }
import ./proofs/shares as share_proofs {
  are_shares, are_weights, heaviest_has_weight, no_bone_is_lost, one_share_for_each_bone,
}
import ./records { Influence, WeightedVertex }

// The mesh is cut into sections of consecutive vertices, which are grouped separately so that each
// core writes its own part of the output. This is the most vertices that one can have. Smaller
// sections would break up more groups, and larger ones would be harder to share out evenly.
pub const max_section_size = 4096

// A group is the vertices that have the same links. Its links are in rising order, and each of its
// vertices has a weight for each.
pub type Groups {
  catalog: Catalog,

  // Each vertex's group, and where its weights start. There's room for four for each vertex, and
  // those of unusual vertices come after that.
  pub readonly group_of: List<u16>,
  weight_starts: List<Size>,
  weights: List<F32>,
}
  claim @weight_starts.size == @group_of.size, @catalog.room == @group_of.size
  claim 1 <= @group_of.size <= max_section_size, @weights.size >= slot_count * @group_of.size

// `first` is the first vertex's place in the mesh.
pub fn Groups.of(vertices: [WeightedVertex], first: Size, bone_count: Size) -> Groups
    fails Problem {
  require 1 <= vertices.size <= max_section_size
  claim succeeds == every vertex in vertices { mesh.is_valid(vertex, bone_count) }
  claim if succeeds { result.is_sound() and result.stand_for(vertices) }
  claim if succeeds {
    every link: Link {
      if result.have(link) { link.is_within(bone_count) }
    }
  }

  var groups = Groups.with_room(vertices.size), shares = List<Influence>()
  for start in 0..vertices.size by batch_size {
    // Each vertex of the earlier batches has its group and its weights.
    invariant groups.hold(vertices, min(start, vertices.size))
    invariant every done in 0..min(start, vertices.size) {
      mesh.is_valid(vertices[done], bone_count)
    }

    end = min(start + batch_size, vertices.size)
    var batch = Batch()
    for i in start..end {
      invariant every lane in i - start..batch_size { batch.is_empty(lane) }
      invariant every done in start..i {
        mesh.is_well_formed(vertices[done], bone_count)
          and batch.has_raw(done - start, vertices[done].influences)
      }

      // Each vertex's influences are in a block of memory of their own, which could be anywhere.
      if vertices.get(i + 2 * batch_size) is some(soon) {
        soon.influences.prefetch(0)
        soon.influences.prefetch(soon.influences.size - 1)
      }

      mesh.check(vertices[i], first + i, bone_count) catch problem {
        // The first vertex at fault is named, and an earlier one may have too many bones.
        for earlier in start..i {
          _ = mesh.standardize(vertices[earlier].influences, first + earlier, edit shares)
        }

        fail problem
      }

      batch.put(i - start, vertices[i])
    }

    spec raw = batch
    batch.standardize()
    prove every i in start..end { batch.has_shares(i - start, vertices[i].influences) } by {
      gets_its_shares(raw, batch, i - start, vertices[i].influences)
    }

    groups.add(vertices, first, start, end, batch, edit shares)
  }

  proof are_finished(groups, vertices, bone_count)
  groups
}

fn Groups.with_room(count: Size) -> Groups {
  require 1 <= count <= max_section_size
  claim result.group_of.size == count, result.catalog.lists.size == 0

  Groups {
    catalog: Catalog.with_room(count),
    group_of: List.filled(count, u16(0)),
    weight_starts: List.filled(count, Size(0)),
    weights: List.filled(slot_count * count, F32(0)),
  }
}

// Adds the vertices from `start` to `end`, which are those of the batch. `shares` is scratch space.
fn Groups.add(
  edit self,
  vertices: [WeightedVertex],
  first: Size,
  start: Size,
  end: Size,
  batch: Batch,
  edit shares: List<Influence>,
) fails Problem {
  require start <= end <= min(start + batch_size, vertices.size)
  proved require @hold(vertices, start)
  proved require every i in start..end {
    is_weighted(vertices[i]) and batch.has_shares(i - start, vertices[i].influences)
  }

  claim succeeds == every i in start..end { mesh.are_few_enough(vertices[i].influences) }
  claim if succeeds { @hold(vertices, end) }

  for index in start..end {
    invariant @hold(vertices, index)
    invariant every i in start..index { mesh.are_few_enough(vertices[i].influences) }

    lane = index - start
    if batch.is_usual(lane) {
      proof one_share_for_each_bone(vertices[index].influences)
      @group_of[index] = @catalog.group_of_usual(batch, lane, edit shares)
      @weight_starts[index] = slot_count * index
      edit weights = @weights.chunk(index, slot_count)
      for slot in 0..slot_count { weights[slot] = batch.weights[slot][lane] }
    } else {
      heaviest = mesh.standardize(vertices[index].influences, first + index, edit shares)
      @group_of[index] = @catalog.find_or_add(heaviest, shares)
      @weight_starts[index] = @weights.size
      spec kept = @weights
      for i, share in shares {
        invariant identical(@weights, kept + shares[..i].map(each => each.weight))

        @weights.push(share.weight)
      }
    }

    // This vertex has its shares.
    prove @has_shares(index, vertices[index].influences)

    // Adding it has left the earlier ones theirs.
    prove every i in 0..index { @has_shares(i, vertices[i].influences) }
  }
}

internal inline fn Groups.links_of(self, vertex: u16) -> [Link] {
  proved require @is_sound(), vertex < @group_of.size
  claim result == @links_at(vertex)

  @catalog.links_of(@group_of[vertex])
}

// Returns the vertex's weight for its group's link number `i`.
internal inline fn Groups.weight(self, vertex: u16, i: Size) -> F32 {
  proved require @is_sound(), vertex < @group_of.size, i < @links_at(vertex).size
  claim identical(result, @weights_at(vertex)[i])

  @weights[@weight_starts[vertex] + i]
}

// Returns the vertices' indexes, a group at a time. The groups are sorted by their links, so that
// each is beside those that are most like it.
internal fn Groups.order(self) -> List<u16> {
  proved require @is_sound()
  claim is_order_of(result, @group_of)

  var sorted = List.filled_by(@catalog.count(), group => u16(group))

  // `sort_with` would sort as well, but the stricter proof in a program that imports the package
  // couldn't then show this function's claim.
  sorted.sort_by(group => @catalog.links_of(group))
  order_by_group(@group_of, sorted)
}

// This is a counting sort. `sorted` has each group's number once.
fn order_by_group(group_of: [u16], sorted: [u16]) -> List<u16> {
  require group_of.size <= max_section_size
  proved require every group in group_of { group < sorted.size }, is_shuffle(sorted)
  claim is_order_of(result, group_of)

  // This holds each group's size at first, and then where its next vertex goes.
  var next = List.filled(sorted.size, 0), end = 0
  for group in group_of { next[group] += 1 }

  for i, group in sorted {
    invariant next.size == sorted.size, end == members_of_any(group_of, sorted[..i])
    invariant every later in i..sorted.size {
      next[sorted[later]] == members(group_of, sorted[later])
    }

    // A group's run starts after the members of all the groups before it.
    invariant every done in 0..i {
      next[sorted[done]] == members_of_any(group_of, sorted[..done])
    }

    (next[group], end) = (end, end + next[group])
  }

  spec starts = next
  proof runs_tile(group_of, sorted, starts)

  var order = List.filled(group_of.size, u16(0))
  for vertex, group in group_of {
    invariant every other in 0..next.size {
      next[other] == starts[other] + members(group_of[..vertex], other)
    }

    invariant every other in 0..next.size {
      next[other] <= starts[other] + members(group_of, other)
    }

    invariant every other in 0..next.size {
      every place in starts[other]..next[other] {
        order[place] < vertex and group_of[order[place]] == other
      }
    }

    invariant every done in 0..vertex {
      any place in starts[group_of[done]]..next[group_of[done]] { order[place] == done }
    }

    order[next[group]] = u16(vertex)
    next[group] += 1
  }

  order
}
