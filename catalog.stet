// Numbers a section's groups, each of which is the vertices that have the same list of links.

import ./batches { Batch, Lane, bones_in }
import ./records { Influence }

// A bone, as it's blended into a vertex whose heaviest bone is `heaviest`. The pair decides whether
// the bone's quaternion is negated, so that can be settled once for each pose.
pub data Link { heaviest: Int, bone: Int }

pub Link is Ordered

// This is `<`, for claims.
pub spec fn Link.is_before(self, other: Link) -> Bool {
  @heaviest < other.heaviest or (@heaviest == other.heaviest and @bone < other.bone)
}

pub spec fn Link.is_within(self, bone_count: Int) -> Bool {
  0 <= @heaviest < bone_count and 0 <= @bone < bone_count
}

// A proof's Ints have no limits and a Link's do, so a program that imports the package can't prove
// this without the `require`. It doesn't call `Int.min_value` or `Int.max_value`, since a program
// that ran those too couldn't then prove the package's guards.
pub spec fn links_for(heaviest: Int, shares: [Influence]) -> [Link] {
  require -(1 << 63) <= heaviest < 1 << 63

  shares.map(share => Link { heaviest, bone: share.bone })
}

spec fn are_links(links: [Link], heaviest: Int, bones: [Int]) -> Bool {
  links.size == bones.size
    and every i, link in links { link.heaviest == heaviest and link.bone == bones[i] }
}

pub type Catalog {
  // The groups' links, end to end, and where each group's start and the last one's end.
  links: List<Link> = [],
  link_starts: List<Size> = [0],

  // A hash table of the groups' numbers, which is never more than half full. Each group's whole
  // hash is kept, so that a search needn't read the long lists of other groups that it passes.
  slots: List<u16>,
  hashes: List<u64> = [],

  // A cache in front of that table, where a usual vertex finds its group without a loop.
  recent: List<Recent>,

  // Each group's links, and the most groups that there may be.
  pub readonly lists: ProofOnly<List<List<Link>>> = proof_only([]),
  pub readonly room: ProofOnly<Size>,
}
  claim @link_starts.size == @lists.size + 1, @link_starts[@lists.size] == @links.size
  claim every group, list in @lists {
    @link_starts[group] < @link_starts[group + 1] <= @links.size
      and @links[@link_starts[group]..@link_starts[group + 1]] == list
      and every link in list { link.heaviest == list[0].heaviest }
  }
  claim @slots.count(slot => slot != empty_slot)
    <= @lists.size
    <= @room
    < min(@slots.size, empty_slot)
  claim @hashes.size == @lists.size
  claim every slot in @slots { slot == empty_slot or slot < @lists.size }

  // The cache is never wrong.
  claim @recent.size > 0
  claim every entry in @recent {
    entry.key == no_key
      or (entry.group < @lists.size
        and are_links(@lists[entry.group], entry.heaviest, bones_in(entry.key)))
  }

data Recent { key: u64, heaviest: u32, group: u16 }

// 2^64 divided by the golden ratio, which spreads keys well.
const golden: u64 = 0x9e37_79b9_7f4a_7c15

const empty_slot: u16 = 0xffff
const no_key: u64 = 0xffff_ffff_ffff_ffff

pub fn Catalog.with_room(count: Size) -> Catalog {
  require 1 <= count < empty_slot
  claim result.lists.size == 0, result.room == count

  slots = 2 << (count - 1).bit_width()
  nothing_yet = Recent { key: no_key, heaviest: 0, group: empty_slot }
  Catalog {
    slots: List.filled(slots, empty_slot),
    recent: List.filled(max(slots / 4, 1), nothing_yet),
    room: proof_only(count),
  }
}

// Whether this has the groups that `before` had and at most one more, and `group` has these links.
pub spec fn Catalog.has_found(self, before: Catalog, group: Int, links: [Link]) -> Bool {
  @room == before.room
    and before.lists.size <= @lists.size <= before.lists.size + 1
    and (every other, list in before.lists { @lists[other] == list })
    and 0 <= group < @lists.size
    and @lists[group] == links
}

// `shares` is scratch space.
internal inline fn Catalog.group_of_usual(
  edit self,
  batch: Batch,
  lane: Lane,
  edit shares: List<Influence>,
) -> u16 {
  proved require @lists.size < @room, batch.is_filled(lane)
  claim @has_found(old self, result, links_for(batch.heaviest[lane], batch.shares(lane)))

  (key, heaviest) = (batch.key(lane), batch.heaviest[lane])
  at = Int(stirred(key, u64(heaviest)) >> 48) & (@recent.size - 1)
  if @recent[at].key != key or @recent[at].heaviest != heaviest {
    batch.get(lane, edit shares)
    @recent[at] = Recent { key, heaviest, group: @find_or_add(heaviest, shares) }
  }

  @recent[at].group
}

internal fn Catalog.find_or_add(edit self, heaviest: Int, shares: [Influence]) -> u16 {
  proved require @lists.size < @room, shares.size > 0
  claim @has_found(old self, result, links_for(heaviest, shares))
  claim @recent == old @recent

  var hash = u64.wrap(heaviest) *% golden
  for share in shares { hash = stirred(hash, u64.wrap(share.bone) +% 1) }

  home = Int(hash >> 48) & (@slots.size - 1)
  for probe in home..home + @slots.size {
    invariant every slot, entry in @slots {
      entry != empty_slot or (if slot >= home { slot } else { slot + @slots.size }) >= probe
    }

    slot = if probe < @slots.size { probe } else { probe - @slots.size }
    if @slots[slot] == empty_slot {
      @slots[slot] = @add_group(heaviest, shares, hash)
      return @slots[slot]
    }

    group = @slots[slot]
    if @hashes[group] == hash and are_links_of(@links_of(group), heaviest, shares) { return group }
  }

  never  // There are more slots than groups.
}

// This can be undone, so a hash loses nothing that went into it, however much follows.
inline fn stirred(hash: u64, number: u64) -> u64 { ((hash ^ (hash >> 29)) +% number) *% golden }

fn Catalog.add_group(edit self, heaviest: Int, shares: [Influence], hash: u64) -> u16 {
  proved require @lists.size < @room, shares.size > 0
  claim @lists == old @lists + [links_for(heaviest, shares)], result == old @lists.size
  claim @slots == old @slots, @recent == old @recent, @room == old @room

  for i, share in shares {
    invariant @links == old @links + links_for(heaviest, shares[..i])

    @links.push(Link { heaviest, bone: share.bone })
  }

  @link_starts.push(@links.size)
  @hashes.push(hash)
  @lists = proof_only(@lists + [links_for(heaviest, shares)])
  u16(@link_starts.size - 2)
}

inline fn are_links_of(links: [Link], heaviest: Int, shares: [Influence]) -> Bool {
  proved require links.size > 0, every link in links { link.heaviest == links[0].heaviest }
  claim result == (links == links_for(heaviest, shares))

  if links.size != shares.size or links[0].heaviest != heaviest { return false }
  for i, link in links {
    if link.bone != shares[i].bone { return false }
  }

  true
}

pub fn Catalog.count(self) -> Size {
  claim result == @lists.size, result <= @room, result < empty_slot

  @link_starts.size - 1
}

internal inline fn Catalog.links_of(self, group: u16) -> [Link] {
  proved require group < @lists.size
  claim result == @lists[group]

  @links[@link_starts[group]..@link_starts[Int(group) + 1]]
}
