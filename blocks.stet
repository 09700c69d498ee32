// Groups the vertices that share the same bones, and lays them out in blocks for vector code.
//
// A block has one list of bones for all of its vertices. Groups are packed end to end, so a small
// group, or the tail of a large one, shares a block with the groups that are most like it. That
// block lists the bones of them all, and a vertex has a weight of 0 for any that isn't its own,
// which leaves its sum exactly as it was.

import ./mesh { BoundVertex }

pub const lanes = 16

// The mesh is cut into sections of consecutive vertices, which are grouped separately so that each
// core writes its own part of the output. Smaller sections would break up more groups.
pub const section_size = 8192

// One number for each vertex of a block.
pub type Row = [F32; lanes]

// A bone, as it's blended into a vertex whose heaviest bone is `heaviest`. The pair decides whether
// the bone's quaternion is negated, so that can be settled once for each pose.
pub data Link { heaviest: Int, bone: Int }

// Numbers the links that a mesh uses, from 0, in the order that they're first seen.
pub type LinkNumbers = Map<Link, u32>

// One bone of one block.
pub data Term { weights: Row, link: u32 }

// `rest` has a row for each of a Vertex's parts, and `targets` says where in the section each goes.
pub data Block { rest: [Row; 6], targets: [u16; lanes], term_count: u32 }

// Each block's terms follow those of the block before it, in rising order of their bones.
pub data Section { blocks: List<Block> = [], terms: List<Term> = [] }

pub fn pack(vertices: [BoundVertex], edit links: LinkNumbers) -> Section {
  require vertices.size <= section_size

  var section = Section {}
  order = grouped_order(vertices)

  // Vertices with different heaviest bones may need different signs, so they never share a block.
  for run in order.chunks_by(index => vertices[index].heaviest) {
    for members in run.chunks(lanes) { section.add_block(vertices, members, edit links) }
  }

  section
}

// Returns the vertices' indexes, sorted by their heaviest bone and then by all of their bones.
fn grouped_order(vertices: [BoundVertex]) -> List<Int> {
  var groups = Map<(Int, List<Int>), List<Int>>()
  for index, vertex in vertices {
    bones = vertex.shares.map(share => share.bone)
    groups.get_or_insert((vertex.heaviest, bones), []).push(index)
  }

  var entries = groups.entry_list()
  entries.sort_with((a, b) => a.key < b.key)
  entries.flat_map(entry => entry.value)
}

fn Section.add_block(edit self, vertices: [BoundVertex], members: [Int], edit links: LinkNumbers) {
  require 1 <= members.size <= lanes

  var rest = [[F32(0); lanes]; 6], targets = [u16(0); lanes], weights = Map<Int, Row>()
  for lane in 0..lanes {
    // Spare lanes repeat the last vertex, and just write its result again.
    index = members[min(lane, members.size - 1)]
    vertex = vertices[index]
    targets[lane] = u16(index)
    for part in 0..6 { rest[part][lane] = vertex.rest.parts[part] }
    for share in vertex.shares {
      weights.get_or_insert(share.bone, [F32(0); lanes])[lane] = share.weight
    }
  }

  heaviest = vertices[members[0]].heaviest
  for entry in weights.entry_list().sorted_by(entry => entry.key) {
    next_number = u32(links.size)
    link = links.get_or_insert(Link { heaviest, bone: entry.key }, next_number)
    @terms.push(Term { weights: entry.value, link })
  }

  @blocks.push(Block { rest, targets, term_count: u32(weights.size) })
}
