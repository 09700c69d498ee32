// Checks a section's vertices, and finds the groups of them that share the same bones.
//
// Nothing here allocates for each vertex or each group, since that would take most of the time.

import ./batches { Batch, batch_size, slot_count }
import ./mesh { Influence, WeightedVertex }
import ./problem { Problem }
import ./proofs/shares as share_proofs { are_weights }

// The mesh is cut into sections of consecutive vertices, which are grouped separately so that each
// core writes its own part of the output. This is the most vertices that one can have. Smaller
// sections would break up more groups, and larger ones would be harder to share out evenly.
pub const section_size = 4096

// A bone, as it's blended into a vertex whose heaviest bone is `heaviest`. The pair decides whether
// the bone's quaternion is negated, so that can be settled once for each pose.
pub data Link { heaviest: Int, bone: Int }

pub fn Link.is_before(self, other: Link) -> Bool {
  @heaviest < other.heaviest or (@heaviest == other.heaviest and @bone < other.bone)
}

// A group is the vertices that have the same links. Its links are in rising order, and each of its
// vertices has a weight for each.
pub type Groups {
  // The groups' links, end to end, and where each group's start and the last one's end.
  links: List<Link> = [],
  link_starts: List<Size> = [0],

  // Each vertex's group, and where its weights start. There's room for four for each vertex, and
  // those of unusual vertices come after that.
  pub readonly group_of: List<u16>,
  weight_starts: List<Size>,
  weights: List<F32>,

  // A hash table of the groups' numbers, which is never more than half full.
  slots: List<u16>,

  // A cache in front of that table, where a usual vertex finds its group without a loop.
  recent: List<Recent>,
}

data Recent { key: u64, heaviest: u32, group: u16 }

// 2^64 divided by the golden ratio, which spreads keys well.
const golden: u64 = 0x9e37_79b9_7f4a_7c15

const empty_slot: u16 = 0xffff

// `first` is the first vertex's place in the mesh.
pub fn Groups.of(vertices: [WeightedVertex], first: Size, bone_count: Size) -> Groups
    fails Problem {
  require 1 <= vertices.size <= section_size
  claim succeeds == every vertex in vertices { mesh.is_valid(vertex, bone_count) }

  var groups = Groups.with_room(vertices.size), shares = List<Influence>()
  for start in 0..vertices.size by batch_size {
    end = min(start + batch_size, vertices.size)
    var batch = Batch()
    for i in start..end {
      // Each vertex's influences are in a block of memory of their own, which could be anywhere.
      if vertices.get(i + 2 * batch_size) is some(soon) {
        soon.influences.prefetch(0)
        soon.influences.prefetch(soon.influences.size - 1)
      }

      mesh.check(vertices[i], first + i, bone_count)
      batch.put(i - start, vertices[i])
    }

    batch.standardize()
    groups.add(start, vertices[start..end], batch, edit shares)
  }

  groups
}

fn Groups.with_room(count: Size) -> Groups {
  slots = 2 << (count - 1).bit_width()
  nothing_yet = Recent { key: u64.max_value(), heaviest: 0, group: empty_slot }
  Groups {
    group_of: List.filled(count, u16(0)),
    weight_starts: List.filled(count, Size(0)),
    weights: List.filled(slot_count * count, F32(0)),
    slots: List.filled(slots, empty_slot),
    recent: List.filled(max(slots / 4, 1), nothing_yet),
  }
}

// `shares` is scratch space.
fn Groups.add(
  edit self,
  start: Size,
  vertices: [WeightedVertex],
  batch: Batch,
  edit shares: List<Influence>,
) {
  require vertices.size <= batch_size
  proved require every vertex in vertices { are_weights(vertex.influences) }

  for lane, vertex in vertices {
    index = start + lane
    if batch.is_usual(lane) {
      @group_of[index] = @group_of_usual(batch, lane, edit shares)
      @weight_starts[index] = slot_count * index
      edit weights = @weights.chunk(index, slot_count)
      for slot in 0..slot_count { weights[slot] = batch.weights[slot][lane] }
    } else {
      mesh.standardize(vertex.influences, edit shares)
      @group_of[index] = @find_or_add(mesh.heaviest(shares), shares)
      @weight_starts[index] = @weights.size
      for share in shares { @weights.push(share.weight) }
    }
  }
}

inline fn Groups.group_of_usual(
  edit self,
  batch: Batch,
  lane: Size,
  edit shares: List<Influence>,
) -> u16 {
  (key, heaviest) = (batch.key(lane), batch.heaviest[lane])
  at = Int((((key ^ (key >> 29)) +% u64(heaviest)) *% golden) >> 48) & (@recent.size - 1)
  if @recent[at].key != key or @recent[at].heaviest != heaviest {
    batch.get(lane, edit shares)
    @recent[at] = Recent { key, heaviest, group: @find_or_add(heaviest, shares) }
  }

  @recent[at].group
}

fn Groups.find_or_add(edit self, heaviest: Int, shares: [Influence]) -> u16 {
  var hash = u64(heaviest)
  for share in shares { hash = ((hash <<% 8) +% u64(share.bone) +% 1) *% golden }

  for probe in 0..@slots.size {
    slot = (Int(hash >> 48) + probe) & (@slots.size - 1)
    if @slots[slot] == empty_slot { @slots[slot] = @add_group(heaviest, shares) }
    if are_links_of(@links_of(@slots[slot]), heaviest, shares) { return @slots[slot] }
  }

  panic("the table of groups is full")
}

fn Groups.add_group(edit self, heaviest: Int, shares: [Influence]) -> u16 {
  for share in shares { @links.push(Link { heaviest, bone: share.bone }) }
  @link_starts.push(@links.size)
  u16(@count() - 1)
}

inline fn are_links_of(links: [Link], heaviest: Int, shares: [Influence]) -> Bool {
  if links.size != shares.size or links[0].heaviest != heaviest { return false }
  for i, link in links {
    if link.bone != shares[i].bone { return false }
  }

  true
}

fn Groups.count(self) -> Size { @link_starts.size - 1 }

pub inline fn Groups.links_of(self, group: u16) -> [Link] {
  @links[@link_starts[group]..@link_starts[Int(group) + 1]]
}

// Returns the vertex's weight for its group's link number `i`.
pub inline fn Groups.weight(self, vertex: u16, i: Size) -> F32 {
  @weights[@weight_starts[vertex] + i]
}

// Returns the vertices' indexes, a group at a time. The groups are sorted by their links, so that
// each is beside those that are most like it.
pub fn Groups.order(self) -> List<u16> {
  var sorted = List.filled_by(@count(), group => u16(group))
  sorted.sort_with((a, b) => comes_before(@links_of(a), @links_of(b)))

  // This holds each group's size at first, and then where its next vertex goes.
  var next = List.filled(@count(), 0), end = 0
  for group in @group_of { next[group] += 1 }
  for group in sorted { (next[group], end) = (end, end + next[group]) }

  var order = List.filled(@group_of.size, u16(0))
  for vertex, group in @group_of {
    order[next[group]] = u16(vertex)
    next[group] += 1
  }

  order
}

fn comes_before(a: [Link], b: [Link]) -> Bool {
  for i in 0..min(a.size, b.size) {
    if a[i] != b[i] { return a[i].is_before(b[i]) }
  }

  a.size < b.size
}
