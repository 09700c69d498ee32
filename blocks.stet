// Lays a section's groups out in blocks for vector code.
//
// A block has one list of links for all of its vertices. Groups are packed end to end, so a small
// group, or the tail of a large one, shares a block with the groups that are most like it. That
// block lists the links of them all, and a vertex has a weight of 0 for any that isn't its own,
// which leaves its sum exactly as it was.
//
// The blocks are put in the order of the places that they write to. Neighbors in the output are
// then often written while their cache line is still at hand, though their groups differ.

part proofs/blocks

import vectors { Vec3, vec3 }
import ./catalog { Link }
import ./groups as grouping { Groups, is_order_of, is_rising, links_from, weights_of }
import ./model
import ./records { WeightedVertex }

pub const lanes = 16

// How far ahead the output is prefetched, in vertices. That's enough for a block that writes no
// further than this from its middle.
pub const nearby = 256

// Few meshes need more terms than this for the average block. For those, the list grows.
const usual_terms = 4

// One number for each vertex of a block.
pub type Row = [F32; lanes]

// Numbers links from 0, in the order that they're first seen.
pub type Numbering = Map<Link, u32>

// Where in its section each of a block's vertices goes.
pub type Targets = [u16; lanes]

// Rows are kept in lists of their own, where each fills one cache line and none straddles two.
//
// `rest` and `targets` have an item for each block, and `rest` has a row for each of a Vertex's
// parts. `weights`, `link_numbers` and `term_links` have an item for each term, which is one link
// of one block. A block's terms are in rising order of their links, and `term_starts` says where
// each block's start and the last one's end.
pub data Blocks {
  rest: List<[Row; 6]> = [],
  targets: List<Targets> = [],
  term_starts: List<Size> = [0],
  weights: List<Row> = [],
  link_numbers: List<u32> = [],
  term_links: ProofOnly<List<Link>> = proof_only([]),
}

// `is_scattered` says that most blocks write to places that are far apart.
//
// This `where` is proved, but it's still tested once, as a section is made. A claim in its place
// would cost nothing here, but the kernel would then test the indexes in every pose.
pub data Section { size: Size, link_count: Size, blocks: Blocks, is_scattered: Bool }
  where blocks.rest.size > 0,
    blocks.targets.size == blocks.rest.size,
    blocks.term_starts.size == blocks.rest.size + 1,
    blocks.link_numbers.size == blocks.weights.size,
    every targets in blocks.targets {
      every target in targets { target < size }
    },
    every number in blocks.link_numbers { number < link_count }

// A section's blocks, whose link numbers are still places in `links`, its own list of them.
pub data Packed { size: Size, blocks: Blocks, links: List<Link>, is_scattered: Bool }

// Lets the caller's core allocate the rows that another will fill. When each core allocates its
// own, a program that binds many meshes in turn holds on to more memory.
pub fn Packed.with_room(size: Size) -> Packed {
  var blocks = Blocks {}
  blocks.rest.reserve_exact(size.ceil_div(lanes))
  blocks.weights.reserve_exact(usual_terms * size.ceil_div(lanes))
  Packed { size: 0, blocks, links: [], is_scattered: false }
}

internal fn Packed.fill(edit self, vertices: [WeightedVertex], groups: Groups) {
  proved require groups.is_sound(), groups.stand_for(vertices)
  claim @size == vertices.size,
    @blocks.hold(vertices),
    name(@blocks.link_numbers, @links, @blocks.term_links)
  claim every link in @links { groups.have(link) }

  targets = cut_into_blocks(groups.order(), proof_only(groups.group_of))

  var term_links = List<Link>(), spare = List<Link>()
  var starts = List.filled(targets.size + 1, Size(0))
  for block, members in targets {
    invariant starts.size == targets.size + 1, starts[block] == term_links.size

    // Each block so far has the links of all its members.
    invariant are_terms(term_links, starts, targets, groups, block)

    add_terms(members, groups, edit term_links, edit spare)
    starts[block + 1] = term_links.size
  }

  var numbering = Numbering()
  @blocks.link_numbers = numbers_of(term_links, edit numbering)
  @links = numbering.keys()

  add_weight_rows(targets, starts, term_links, groups, edit @blocks.weights)
  add_rest_rows(targets, vertices, edit @blocks.rest)
  @size = vertices.size
  @is_scattered = 2 * targets.count(is_spread_out) > targets.size
  (@blocks.targets, @blocks.term_starts, @blocks.term_links) =
    (targets, starts, proof_only(term_links))
}

// Gives the links the numbers that they have in the whole mesh.
internal fn Packed.into_section(take self, edit numbering: Numbering) -> Section {
  proved require @blocks.have_shape(@size),
    name(@blocks.link_numbers, @links, @blocks.term_links),
    is_numbering(numbering)
  claim is_numbering(numbering), has_gained(keys(numbering), keys(old numbering), @links)
  claim result.size == @size, result.link_count == numbering.size
  claim identical(result.blocks, Blocks { ..@blocks, link_numbers: result.blocks.link_numbers })
  claim name(result.blocks.link_numbers, keys(numbering), @blocks.term_links)

  renumbered = numbers_of(@links, edit numbering)
  for edit number in @blocks.link_numbers { number = renumbered[number] }

  Section {
    size: @size,
    link_count: numbering.size,
    blocks: take @blocks,
    is_scattered: @is_scattered,
  }
}

fn numbers_of(links: [Link], edit numbering: Numbering) -> List<u32> {
  proved require is_numbering(numbering)
  claim is_numbering(numbering), has_gained(keys(numbering), keys(old numbering), links)
  claim name(result, keys(numbering), links)

  var numbers = List.filled(links.size, u32(0))
  for i, link in links { numbers[i] = number_of(link, edit numbering) }

  numbers
}

fn number_of(link: Link, edit numbering: Numbering) -> u32 {
  proved require is_numbering(numbering)
  claim is_numbering(numbering), result < numbering.size, keys(numbering)[result] == link
  claim keys(numbering) == keys(old numbering) or keys(numbering) == keys(old numbering) + [link]

  next = u32(numbering.size)
  numbering.get_or_insert(link, next)
}

fn cut_into_blocks(order: [u16], group_of: ProofOnly<List<u16>>) -> List<Targets> {
  proved require order.size > 0, is_order_of(order, group_of)
  claim result.size > 0, reach_all(result, order.size)
  claim every members in result { is_run(members, group_of) }

  var blocks = List.filled(order.size.ceil_div(lanes), [u16(0); lanes])
  for block, edit targets in blocks {
    // Spare lanes repeat the last vertex, and just write its result again.
    for lane in 0..lanes {
      targets[lane] = order[min(block * lanes + lane, order.size - 1)]
    }
  }

  spec unsorted = blocks
  proof cuts_are_runs(unsorted, order, group_of)
  blocks.sort_by_int(targets => targets.sum(target => Int(target)))
  blocks
}

// Adds all the links that the members have between them, in rising order.
fn add_terms(
  members: Targets,
  groups: Groups,
  edit term_links: List<Link>,
  edit spare: List<Link>,
) {
  proved require groups.is_sound(), is_run(members, groups.group_of)
  claim term_links.size > old term_links.size, term_links[..old term_links.size] == old term_links
  claim cover(term_links[old term_links.size..], members, groups)
  claim every link in term_links[old term_links.size..] { groups.have(link) }

  first = term_links.size
  term_links.extend(groups.links_of(members[0]))
  for lane in 1..lanes {
    invariant term_links.size > first,
      term_links[..first] == old term_links,
      is_rising(term_links[first..])
    invariant every done in 0..lane { has_all(term_links[first..], groups.links_at(members[done])) }
    invariant every link in term_links[first..] { groups.have(link) }
    invariant if is_uniform(members, groups.group_of) {
      term_links[first..] == groups.links_at(members[0])
    }

    if groups.group_of[members[lane]] == groups.group_of[members[lane - 1]] { continue }

    merge(term_links[first..], groups.links_of(members[lane]), edit spare)
    term_links.truncate(first)
    term_links.extend(spare)
    prove term_links[first..] == spare
  }
}

fn merge(old_links: [Link], new_links: [Link], edit both: List<Link>) {
  proved require is_rising(old_links), is_rising(new_links)
  claim is_rising(both), has_all(both, old_links), has_all(both, new_links)
  claim every link in both { old_links.has(link) or new_links.has(link) }

  both.clear()
  var at = 0
  for i, link in new_links {
    while at < old_links.size and old_links[at] < link {
      invariant 0 <= at <= old_links.size, is_merged(both, old_links, at, new_links, i)

      both.push(old_links[at])
      at += 1
    }

    if at == old_links.size or old_links[at] != link { both.push(link) }
  }

  both.extend(old_links[at..])
}

fn add_weight_rows(
  targets: [Targets],
  starts: [Size],
  term_links: [Link],
  groups: Groups,
  edit rows: List<Row>,
) {
  proved require groups.is_sound(), starts.size == targets.size + 1
  proved require are_terms(term_links, starts, targets, groups, targets.size)
  claim rows.size == term_links.size
  claim every block, members in targets {
    (start, end) = (starts[block], starts[block + 1])
    are_rows(rows[start..end], term_links[start..end], members, groups)
  }

  rows.clear()
  rows.reserve_exact(term_links.size)
  rows.grow_to(term_links.size, [F32(0); lanes])
  for block, members in targets {
    invariant rows.size == term_links.size,
      every term in starts[block]..rows.size { is_blank(rows[term]) }
    invariant every done in 0..block {
      (from, to) = (starts[done], starts[done + 1])
      to <= starts[block] and are_rows(rows[from..to], term_links[from..to], targets[done], groups)
    }

    (start, end) = (starts[block], starts[block + 1])
    if is_one_group(members, groups) {
      fill_rows(members, groups, proof_only(term_links[start..end]), edit rows[start..end])
    } else {
      fill_mixed_rows(members, groups, term_links[start..end], edit rows[start..end])
    }
  }
}

// A group's vertices are side by side, so it's enough to look at the two ends.
inline fn is_one_group(members: Targets, groups: Groups) -> Bool {
  proved require is_run(members, groups.group_of)
  claim result == is_uniform(members, groups.group_of)

  groups.group_of[members[0]] == groups.group_of[members[lanes - 1]]
}

inline fn fill_rows(
  members: Targets,
  groups: Groups,
  term_links: ProofOnly<List<Link>>,
  edit rows: [Row],
) {
  proved require groups.is_sound(), rows.size == term_links.size
  proved require every vertex in members {
    vertex < groups.group_of.size and groups.links_at(vertex) == term_links
  }

  claim are_rows(rows, term_links, members, groups)

  for term, edit row in rows {
    for lane, vertex in members { row[lane] = groups.weight(vertex, term) }
  }
}

fn fill_mixed_rows(members: Targets, groups: Groups, term_links: [Link], edit rows: [Row]) {
  proved require groups.is_sound(), cover(term_links, members, groups), rows.size == term_links.size
  proved require every row in rows { is_blank(row) }
  claim are_rows(rows, term_links, members, groups)

  for lane, vertex in members {
    invariant every row in rows {
      every later in lane..lanes { row[later] == 0.0 }
    }

    links = groups.links_of(vertex)
    var term = 0
    for i, link in links {
      invariant 0 <= term <= term_links.size,
        i == links.size or every t in 0..term { term_links[t].is_before(links[i]) }

      invariant is_column(rows, lane, term_links, links[..i], groups.weights_at(vertex)[..i])

      while term_links[term] != link {
        // The link is still ahead, so the search stays in range. This project's proof finds that by
        // itself, but the stricter one in a program that imports the package doesn't.
        invariant 0 <= term, any t in term..term_links.size { term_links[t] == link }
        decreases term_links.size - term

        term += 1
      }

      rows[term][lane] = groups.weight(vertex, i)
      term += 1
    }
  }
}

fn add_rest_rows(targets: [Targets], vertices: [WeightedVertex], edit rest: List<[Row; 6]>) {
  proved require every members in targets {
    every index in members { index < vertices.size }
  }

  claim rest.size == targets.size
  claim every block, members in targets {
    every lane, index in members { is_in_lane(rest[block], lane, vertices[index]) }
  }

  rest.clear()
  rest.grow_to(targets.size, [[F32(0); lanes]; 6])
  for block, edit rows in rest {
    for lane, index in targets[block] {
      (p, n) = (vertices[index].position, vertices[index].normal)
      (rows[0][lane], rows[1][lane], rows[2][lane]) = (p.x, p.y, p.z)
      (rows[3][lane], rows[4][lane], rows[5][lane]) = (n.x, n.y, n.z)
    }
  }
}

fn is_spread_out(targets: Targets) -> Bool {
  var least = targets[0], most = targets[0]
  for target in targets { (least, most) = (min(least, target), max(most, target)) }
  most - least > 2 * nearby
}
