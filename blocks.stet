// Groups the vertices that share the same bones, and lays them out in blocks for vector code.
//
// A block has one list of links for all of its vertices. Groups are packed end to end, so a small
// group, or the tail of a large one, shares a block with the groups that are most like it. That
// block lists the links of them all, and a vertex has a weight of 0 for any that isn't its own,
// which leaves its sum exactly as it was.
//
// The blocks are then put in the order of the places that they write to. Neighbors in the output
// are then often written while their cache line is still at hand, though their groups differ.

import ./mesh { BoundVertex }

pub const lanes = 16

// The mesh is cut into sections of consecutive vertices, which are grouped separately so that each
// core writes its own part of the output. Smaller sections would break up more groups.
pub const section_size = 8192

// Vertices that are at most this far apart in the output can be fetched by reading ahead.
pub const nearby = 256

// One number for each vertex of a block.
pub type Row = [F32; lanes]

// A bone, as it's blended into a vertex whose heaviest bone is `heaviest`. The pair decides whether
// the bone's quaternion is negated, so that can be settled once for each pose.
pub data Link { heaviest: Int, bone: Int }

// Numbers the links that a mesh uses, from 0, in the order that they're first seen.
pub type LinkNumbers = Map<Link, u32>

// Where in its section each of a block's vertices goes.
pub type Targets = [u16; lanes]

// Rows are kept in lists of their own, where each fills one cache line and none straddles two.
//
// `rest`, `targets` and `term_counts` have an item for each block, and `rest` has a row for each of
// a Vertex's parts. `weights` and `links` have an item for each term, which is one link of one
// block. A block's terms follow those of the block before it, in rising order of their links.
pub data Blocks {
  rest: List<[Row; 6]> = [],
  targets: List<Targets> = [],
  term_counts: List<u32> = [],
  weights: List<Row> = [],
  links: List<u32> = [],
}

// `is_scattered` says that most blocks write to places that are far apart.
//
// The indexes are checked once, as a section is made, so that they needn't be in every pose.
pub data Section { size: Size, link_count: Size, blocks: Blocks, is_scattered: Bool }
  where blocks.rest.size > 0,
    blocks.targets.size == blocks.rest.size,
    blocks.term_counts.size == blocks.rest.size,
    blocks.links.size == blocks.weights.size,
    every targets in blocks.targets {
      every target in targets { target < size }
    },
    every link in blocks.links { link < link_count }

pub fn pack(vertices: [BoundVertex], edit links: LinkNumbers) -> Section {
  require 1 <= vertices.size <= section_size

  order = grouped_order(vertices)
  var runs = order.chunks(lanes).list()
  runs.sort_by_int(members => members.sum() * lanes / members.size)

  var blocks = Blocks {}
  for members in runs { blocks.add(vertices, members, edit links) }

  is_scattered = 2 * blocks.targets.count(is_spread_out) > blocks.targets.size
  Section { size: vertices.size, link_count: links.size, blocks, is_scattered }
}

fn is_spread_out(targets: Targets) -> Bool {
  var least = targets[0], most = targets[0]
  for target in targets { (least, most) = (min(least, target), max(most, target)) }
  most - least > nearby
}

// Returns the vertices' indexes, sorted by their heaviest bone and then by all of their bones.
fn grouped_order(vertices: [BoundVertex]) -> List<Int> {
  var groups = Map<(Int, List<Int>), List<Int>>()
  for index, vertex in vertices {
    bones = vertex.shares.map(share => share.bone)
    groups.get_or_insert((vertex.heaviest, bones), []).push(index)
  }

  var entries = groups.entry_list()
  entries.sort_with((a, b) => a.key < b.key)
  entries.flat_map(entry => entry.value)
}

fn Blocks.add(edit self, vertices: [BoundVertex], members: [Int], edit links: LinkNumbers) {
  require 1 <= members.size <= lanes

  var rest = [[F32(0); lanes]; 6], targets = [u16(0); lanes], weights = Map<Link, Row>()
  for lane in 0..lanes {
    // Spare lanes repeat the last vertex, and just write its result again.
    index = members[min(lane, members.size - 1)]
    vertex = vertices[index]
    targets[lane] = u16(index)
    for part in 0..6 { rest[part][lane] = vertex.rest.parts[part] }
    for share in vertex.shares {
      link = Link { heaviest: vertex.heaviest, bone: share.bone }
      weights.get_or_insert(link, [F32(0); lanes])[lane] = share.weight
    }
  }

  for entry in weights.entry_list().sorted_by(entry => (entry.key.heaviest, entry.key.bone)) {
    next_number = u32(links.size)
    @links.push(links.get_or_insert(entry.key, next_number))
    @weights.push(entry.value)
  }

  @rest.push(rest)
  @targets.push(targets)
  @term_counts.push(u32(weights.size))
}
