// What the groups hold, and why the counting sort leaves no vertex out.

part of groups

spec fn is_weighted(vertex: WeightedVertex) -> Bool {
  are_weights(vertex.influences) and any influence in vertex.influences { influence.weight > 0.0 }
}

pub spec fn links_from(influences: [Influence]) -> [Link] {
  links_for(model.heaviest(influences).bone, model.shares(influences))
}

pub spec fn weights_of(shares: [Influence]) -> [F32] { shares.map(share => share.weight) }

pub spec fn is_rising(links: [Link]) -> Bool {
  every j in 0..links.size {
    every i in 0..j { links[i].is_before(links[j]) }
  }
}

pub spec fn Groups.links_at(self, vertex: Int) -> [Link] {
  if 0 <= vertex < @group_of.size and @group_of[vertex] < @catalog.lists.size {
    @catalog.lists[@group_of[vertex]]
  } else {
    []
  }
}

pub spec fn Groups.weights_at(self, vertex: Int) -> [F32] {
  if not (0 <= vertex < @weight_starts.size) { return [] }
  end = @weight_starts[vertex] + @links_at(vertex).size
  if end <= @weights.size { @weights[@weight_starts[vertex]..end] } else { [] }
}

// Whether each vertex has some links, in rising order, and a weight for each.
pub spec fn Groups.is_sound(self) -> Bool {
  every vertex in 0..@group_of.size {
    @links_at(vertex).size > 0
      and is_rising(@links_at(vertex))
      and @weights_at(vertex).size == @links_at(vertex).size
  }
}

// Whether each vertex has the links and the weights that the model gives it.
pub spec fn Groups.stand_for(self, vertices: [WeightedVertex]) -> Bool {
  @group_of.size == vertices.size and every i, vertex in vertices {
    shares = model.shares(vertex.influences)
    @links_at(i) == links_from(vertex.influences) and identical(@weights_at(i), weights_of(shares))
  }
}

pub spec fn Groups.have(self, link: Link) -> Bool {
  any vertex in 0..@group_of.size { @links_at(vertex).has(link) }
}

pub proof fn links_are_sound(vertex: WeightedVertex, bone_count: Int) {
  require mesh.is_valid(vertex, bone_count)

  spec links = links_from(vertex.influences)
  claim are_shares(model.shares(vertex.influences)),
    is_rising(links),
    every link in links { link.is_within(bone_count) }

  no_bone_is_lost(vertex.influences)
  heaviest_has_weight(vertex.influences)
}

proof fn are_finished(groups: Groups, vertices: [WeightedVertex], bone_count: Int) {
  require groups.hold(vertices, vertices.size),
    every vertex in vertices { mesh.is_valid(vertex, bone_count) }
  claim groups.stand_for(vertices), groups.is_sound()
  claim every link: Link {
    if groups.have(link) { link.is_within(bone_count) }
  }

  prove every i in 0..vertices.size {
    groups.links_at(i).size > 0
      and is_rising(groups.links_at(i))
      and every link in groups.links_at(i) { link.is_within(bone_count) }
  } by {
    links_are_sound(vertices[i], bone_count)
  }
}

// Whether the first `count` vertices have been added, each with the model's shares.
spec fn Groups.hold(self, vertices: [WeightedVertex], count: Int) -> Bool {
  @group_of.size == vertices.size
    and @catalog.lists.size <= count <= vertices.size
    and every i in 0..count { @has_shares(i, vertices[i].influences) }
}

spec fn Groups.has_shares(self, vertex: Int, influences: [Influence]) -> Bool {
  if not (0 <= vertex < min(@group_of.size, @weight_starts.size)) { return false }

  (start, shares) = (@weight_starts[vertex], model.shares(influences))
  @group_of[vertex] < @catalog.lists.size
    and @catalog.lists[@group_of[vertex]] == links_from(influences)
    and start + shares.size <= @weights.size
    and (start + shares.size <= slot_count * (vertex + 1) or start >= slot_count * @group_of.size)
    and every i, share in shares { identical(@weights[start + i], share.weight) }
}

// Whether `order` has every vertex and nothing else, with each group's side by side.
pub spec fn is_order_of(order: [u16], group_of: [u16]) -> Bool {
  order.size == group_of.size
    and (every vertex in order { vertex < group_of.size })
    and (every vertex in 0..group_of.size {
      any place in 0..order.size { order[place] == vertex }
    })
    and every last in 0..order.size {
      every first in 0..last {
        if group_of[order[first]] == group_of[order[last]] {
          every place in first..last { group_of[order[place]] == group_of[order[last]] }
        }
      }
    }
}

// Whether the list has each number below its size once.
spec fn is_shuffle(sorted: [u16]) -> Bool {
  (every j, group in sorted {
    group < sorted.size and every i in 0..j { sorted[i] != group }
  })
    and every group in 0..sorted.size {
      any i in 0..sorted.size { sorted[i] == group }
    }
}

spec fn members(group_of: [u16], group: Int) -> Int { group_of.count(each => each == group) }

spec fn members_of_any(group_of: [u16], groups: [u16]) -> Int {
  group_of.count(each => groups.has(each))
}

proof fn one_more_group(group_of: [u16], sorted: [u16], i: Int) {
  require is_shuffle(sorted), 0 <= i < sorted.size
  claim members_of_any(group_of, sorted[..i + 1])
    == members_of_any(group_of, sorted[..i]) + members(group_of, sorted[i])

  if group_of.size > 0 { one_more_group(group_of[..group_of.size - 1], sorted, i) }
}

proof fn runs_follow(group_of: [u16], sorted: [u16], count: Int) {
  require is_shuffle(sorted), 0 <= count <= sorted.size

  spec end = members_of_any(group_of, sorted[..count])
  claim every i in 0..count {
    members_of_any(group_of, sorted[..i]) + members(group_of, sorted[i]) <= end
  }

  claim every place in 0..end {
    any i in 0..count {
      0 <= place - members_of_any(group_of, sorted[..i]) < members(group_of, sorted[i])
    }
  }

  if count > 0 {
    runs_follow(group_of, sorted, count - 1)
    one_more_group(group_of, sorted, count - 1)
  }
}

// The groups' runs fill the order, and no two overlap.
proof fn runs_tile(group_of: [u16], sorted: [u16], starts: [Int]) {
  require is_shuffle(sorted), starts.size == sorted.size
  require every group in group_of { group < sorted.size }
  require every i, group in sorted { starts[group] == members_of_any(group_of, sorted[..i]) }
  claim every group, start in starts {
    0 <= start and start + members(group_of, group) <= group_of.size
  }

  claim every a in 0..starts.size {
    every b in 0..starts.size {
      a == b
        or starts[a] + members(group_of, a) <= starts[b]
        or starts[b] + members(group_of, b) <= starts[a]
    }
  }

  claim every place in 0..group_of.size {
    any group in 0..starts.size {
      starts[group] <= place < starts[group] + members(group_of, group)
    }
  }

  runs_follow(group_of, sorted, sorted.size)
  prove every group in group_of { sorted.has(group) }
  prove every j in 0..sorted.size {
    every i in 0..j {
      starts[sorted[i]] + members(group_of, sorted[i]) <= starts[sorted[j]]
    }
  }
}
