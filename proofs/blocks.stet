// What it means for blocks to hold a section's vertices.

part of blocks

// Whether the lists' sizes agree, and each block has some terms and writes inside the section.
pub spec fn Blocks.have_shape(self, size: Int) -> Bool {
  @rest.size > 0
    and @targets.size == @rest.size
    and @term_starts.size == @rest.size + 1
    and @term_starts[0] == 0
    and @weights.size == @term_links.size
    and every block, members in @targets {
      @term_starts[block] < @term_starts[block + 1] <= @term_links.size
        and every target in members { target < size }
    }
}

// Whether every vertex has a lane, and every lane has the vertex whose place it writes to.
pub spec fn Blocks.hold(self, vertices: [WeightedVertex]) -> Bool {
  @have_shape(vertices.size)
    and reach_all(@targets, vertices.size)
    and every block, members in @targets {
      (start, end) = (@term_starts[block], @term_starts[block + 1])
      every lane, target in members {
        is_in_lane(@rest[block], lane, vertices[target])
          and is_weighted_as(@weights[start..end], lane, @term_links[start..end], vertices[target])
      }
    }
}

pub spec fn Packed.holds(self, vertices: [WeightedVertex], bone_count: Int) -> Bool {
  @size == vertices.size
    and @blocks.hold(vertices)
    and name(@blocks.link_numbers, @links, @blocks.term_links)
    and every link in @links { link.is_within(bone_count) }
}

// `links` has all of the mesh's links, in the order of their numbers.
pub spec fn Section.holds(self, vertices: [WeightedVertex], links: [Link]) -> Bool {
  @size == vertices.size
    and @link_count <= links.size
    and @blocks.hold(vertices)
    and name(@blocks.link_numbers, links, @blocks.term_links)
}

pub spec fn reach_all(targets: [Targets], size: Int) -> Bool {
  every vertex in 0..size {
    any members in targets {
      any target in members { target == vertex }
    }
  }
}

// Whether the lane has the vertex's position and normal.
pub spec fn is_in_lane(rows: [Row; 6], lane: Int, vertex: WeightedVertex) -> Bool {
  require 0 <= lane < lanes

  identical(vec3(rows[0][lane], rows[1][lane], rows[2][lane]), vertex.position)
    and identical(vec3(rows[3][lane], rows[4][lane], rows[5][lane]), vertex.normal)
}

pub spec fn is_weighted_as(
  rows: [Row],
  lane: Int,
  term_links: [Link],
  vertex: WeightedVertex,
) -> Bool {
  require 0 <= lane < lanes

  shares = model.shares(vertex.influences)
  is_rising(term_links)
    and has_all(term_links, links_from(vertex.influences))
    and is_column(rows, lane, term_links, links_from(vertex.influences), weights_of(shares))
}

// Whether the lane has each link's weight in that link's row, and 0 in every other row.
pub spec fn is_column(
  rows: [Row],
  lane: Int,
  term_links: [Link],
  links: [Link],
  weights: [F32],
) -> Bool {
  require 0 <= lane < lanes

  rows.size == term_links.size and weights.size == links.size and every t, term in term_links {
    (links.has(term) or rows[t][lane] == 0.0)
      and every i, link in links { link != term or identical(rows[t][lane], weights[i]) }
  }
}

pub spec fn has_all(term_links: [Link], links: [Link]) -> Bool {
  every link in links { term_links.has(link) }
}

// Whether each number is the place in `links` of its term.
pub spec fn name(numbers: [u32], links: [Link], term_links: [Link]) -> Bool {
  numbers.size == term_links.size
    and every t, number in numbers { number < links.size and links[number] == term_links[t] }
}

pub spec fn keys(numbering: Numbering) -> [Link] { numbering.entry_list().map(entry => entry.key) }

pub spec fn is_numbering(numbering: Numbering) -> Bool {
  every i, entry in numbering.entry_list() { entry.value == i }
}

// Whether `now` is `before` and then some of `links`.
pub spec fn has_gained(now: [Link], before: [Link], links: [Link]) -> Bool {
  before.size <= now.size and every i, link in now {
    if i < before.size { link == before[i] } else { links.has(link) }
  }
}

spec fn is_blank(row: Row) -> Bool {
  every weight in row { weight == 0.0 }
}

spec fn is_uniform(members: Targets, group_of: [u16]) -> Bool {
  every vertex in members {
    vertex < group_of.size
      and members[0] < group_of.size
      and group_of[vertex] == group_of[members[0]]
  }
}

// Whether the members exist, and are all of one group if the first and the last are.
spec fn is_run(members: Targets, group_of: [u16]) -> Bool {
  (every vertex in members { vertex < group_of.size })
    and (group_of[members[0]] != group_of[members[lanes - 1]] or is_uniform(members, group_of))
}

spec fn is_cut(members: Targets, order: [u16], block: Int) -> Bool {
  require order.size > 0, block >= 0

  every lane, vertex in members { vertex == order[min(block * lanes + lane, order.size - 1)] }
}

proof fn cuts_are_runs(cuts: [Targets], order: [u16], group_of: [u16]) {
  require order.size > 0, is_order_of(order, group_of), cuts.size == order.size.ceil_div(lanes)
  require every block, members in cuts { is_cut(members, order, block) }
  claim reach_all(cuts, order.size), every members in cuts { is_run(members, group_of) }

  prove every place in 0..order.size { cuts[place / lanes][place % lanes] == order[place] }
}

// Whether the terms have all of the members' links, and nothing more if those are of one group.
spec fn cover(term_links: [Link], members: Targets, groups: Groups) -> Bool {
  is_run(members, groups.group_of)
    and is_rising(term_links)
    and (every vertex in members { has_all(term_links, groups.links_at(vertex)) })
    and if is_uniform(members, groups.group_of) { term_links == groups.links_at(members[0]) }
}

// Whether the first `count` blocks have their terms.
spec fn are_terms(
  term_links: [Link],
  starts: [Size],
  targets: [Targets],
  groups: Groups,
  count: Int,
) -> Bool {
  require 0 <= count <= targets.size, starts.size == targets.size + 1

  starts[0] == 0 and every block in 0..count {
    starts[block] < starts[block + 1] <= term_links.size
      and cover(term_links[starts[block]..starts[block + 1]], targets[block], groups)
  }
}

spec fn are_rows(rows: [Row], term_links: [Link], members: Targets, groups: Groups) -> Bool {
  every lane, vertex in members {
    is_column(rows, lane, term_links, groups.links_at(vertex), groups.weights_at(vertex))
  }
}

// How far a merge has got, once it has passed `at` of the old links and `i` of the new ones.
spec fn is_merged(both: [Link], old_links: [Link], at: Int, new_links: [Link], i: Int) -> Bool {
  require 0 <= at <= old_links.size, 0 <= i <= new_links.size

  is_rising(both) and (every done in 0..at { both.has(old_links[done]) }) and every link in both {
    (old_links.has(link) or new_links.has(link))
      and (at == old_links.size or link.is_before(old_links[at]))
      and (i == new_links.size or link.is_before(new_links[i]))
  }
}
