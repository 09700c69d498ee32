// Lays a section's groups out in blocks for vector code.
//
// A block has one list of links for all of its vertices. Groups are packed end to end, so a small
// group, or the tail of a large one, shares a block with the groups that are most like it. That
// block lists the links of them all, and a vertex has a weight of 0 for any that isn't its own,
// which leaves its sum exactly as it was.
//
// The blocks are put in the order of the places that they write to. Neighbors in the output are
// then often written while their cache line is still at hand, though their groups differ.

import ./groups { Groups, Link }
import ./mesh { WeightedVertex }

pub const lanes = 16

// How far ahead the output is prefetched, in vertices. That's enough for a block that writes no
// further than this from its middle.
pub const nearby = 256

// Few meshes need more terms than this for the average block. For those, the list grows.
const usual_terms = 4

// One number for each vertex of a block.
pub type Row = [F32; lanes]

// Numbers links from 0, in the order that they're first seen.
pub type LinkNumbers = Map<Link, u32>

// Where in its section each of a block's vertices goes.
pub type Targets = [u16; lanes]

// Rows are kept in lists of their own, where each fills one cache line and none straddles two.
//
// `rest`, `targets` and `term_counts` have an item for each block, and `rest` has a row for each of
// a Vertex's parts. `weights` and `links` have an item for each term, which is one link of one
// block. A block's terms follow those of the block before it, in rising order of their links.
pub data Blocks {
  rest: List<[Row; 6]> = [],
  targets: List<Targets> = [],
  term_counts: List<u32> = [],
  weights: List<Row> = [],
  links: List<u32> = [],
}

// `is_scattered` says that most blocks write to places that are far apart.
//
// The indexes are checked once, as a section is made, so that they needn't be in every pose.
pub data Section { size: Size, link_count: Size, blocks: Blocks, is_scattered: Bool }
  where blocks.rest.size > 0,
    blocks.targets.size == blocks.rest.size,
    blocks.term_counts.size == blocks.rest.size,
    blocks.links.size == blocks.weights.size,
    every targets in blocks.targets {
      every target in targets { target < size }
    },
    every link in blocks.links { link < link_count }

// A section's blocks, whose links are still numbered by their places in its own list of them.
pub data Packed { size: Size, blocks: Blocks, links: List<Link>, is_scattered: Bool }

// Lets the caller's core allocate the rows that another will fill. When each core allocates its
// own, a program that binds many meshes in turn holds on to more memory.
pub fn Packed.with_room(size: Size) -> Packed {
  var blocks = Blocks {}
  blocks.rest.reserve_exact(size.ceil_div(lanes))
  blocks.weights.reserve_exact(usual_terms * size.ceil_div(lanes))
  Packed { size, blocks, links: [], is_scattered: false }
}

pub fn Packed.fill(edit self, vertices: [WeightedVertex], groups: Groups) {
  targets = cut_into_blocks(groups.order())

  var terms = List<Link>(), spare = List<Link>()
  @blocks.term_counts = targets.map(members => add_terms(members, groups, edit terms, edit spare))

  var numbers = LinkNumbers()
  @blocks.links = terms.map(link => number_of(link, edit numbers))
  @links = numbers.keys()

  add_weight_rows(targets, @blocks.term_counts, terms, groups, edit @blocks.weights)
  add_rest_rows(targets, vertices, edit @blocks.rest)
  @is_scattered = 2 * targets.count(is_spread_out) > targets.size
  @blocks.targets = targets
}

// Gives the links the numbers that they have in the whole mesh.
pub fn Packed.into_section(take self, edit numbers: LinkNumbers) -> Section {
  renumbered = @links.map(link => number_of(link, edit numbers))
  for edit link in @blocks.links { link = renumbered[link] }
  Section {
    size: @size,
    link_count: numbers.size,
    blocks: take @blocks,
    is_scattered: @is_scattered,
  }
}

fn number_of(link: Link, edit numbers: LinkNumbers) -> u32 {
  next = u32(numbers.size)
  numbers.get_or_insert(link, next)
}

fn cut_into_blocks(order: [u16]) -> List<Targets> {
  var blocks = List.filled(order.size.ceil_div(lanes), [u16(0); lanes])
  for block, edit targets in blocks {
    // Spare lanes repeat the last vertex, and just write its result again.
    for lane in 0..lanes {
      targets[lane] = order[min(block * lanes + lane, order.size - 1)]
    }
  }

  blocks.sort_by_int(targets => targets.sum(target => Int(target)))
  blocks
}

// Adds all the links that the members have between them, in rising order, and returns their number.
fn add_terms(
  members: Targets,
  groups: Groups,
  edit terms: List<Link>,
  edit spare: List<Link>,
) -> u32 {
  first = terms.size
  terms.extend(groups.links_of(groups.group_of[members[0]]))
  for lane in 1..lanes {
    group = groups.group_of[members[lane]]
    if group == groups.group_of[members[lane - 1]] { continue }

    merge(terms[first..], groups.links_of(group), edit spare)
    terms.truncate(first)
    terms.extend(spare)
  }

  u32(terms.size - first)
}

fn merge(old_links: [Link], new_links: [Link], edit both: List<Link>) {
  both.clear()
  var at = 0
  for link in new_links {
    while at < old_links.size and old_links[at].is_before(link) {
      both.push(old_links[at])
      at += 1
    }

    if at == old_links.size or old_links[at] != link { both.push(link) }
  }

  both.extend(old_links[at..])
}

fn add_weight_rows(
  targets: [Targets],
  term_counts: [u32],
  terms: [Link],
  groups: Groups,
  edit rows: List<Row>,
) {
  rows.reserve_exact(terms.size)
  rows.grow_to(terms.size, [F32(0); lanes])
  var start = 0
  for block, members in targets {
    end = start + term_counts[block]
    if is_one_group(members, groups) {
      for term, edit row in rows[start..end] {
        for lane, vertex in members { row[lane] = groups.weight(vertex, term) }
      }
    } else {
      fill_mixed_rows(members, groups, terms[start..end], edit rows[start..end])
    }

    start = end
  }
}

// A group's vertices are side by side, so it's enough to look at the two ends.
inline fn is_one_group(members: Targets, groups: Groups) -> Bool {
  groups.group_of[members[0]] == groups.group_of[members[lanes - 1]]
}

fn fill_mixed_rows(members: Targets, groups: Groups, terms: [Link], edit rows: [Row]) {
  for lane, vertex in members {
    var term = 0
    for i, link in groups.links_of(groups.group_of[vertex]) {
      while terms[term] != link { term += 1 }
      rows[term][lane] = groups.weight(vertex, i)
      term += 1
    }
  }
}

fn add_rest_rows(targets: [Targets], vertices: [WeightedVertex], edit rest: List<[Row; 6]>) {
  rest.grow_to(targets.size, [[F32(0); lanes]; 6])
  for block, edit rows in rest {
    for lane, index in targets[block] {
      (p, n) = (vertices[index].position, vertices[index].normal)
      (rows[0][lane], rows[1][lane], rows[2][lane]) = (p.x, p.y, p.z)
      (rows[3][lane], rows[4][lane], rows[5][lane]) = (n.x, n.y, n.z)
    }
  }
}

fn is_spread_out(targets: Targets) -> Bool {
  var least = targets[0], most = targets[0]
  for target in targets { (least, most) = (min(least, target), max(most, target)) }
  most - least > 2 * nearby
}
