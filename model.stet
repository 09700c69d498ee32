// The plain vertex-by-vertex version that the claims compare the package with. It's never built,
// and calls none of the package's code.

import ./mesh { Influence }

// A vertex's bones, each once and in rising order, with weights that add up to 1.
pub spec fn shares(influences: [Influence]) -> [Influence] {
  opaque
  listed = sorted(used(influences))
  merged(listed, listed.size)
}

pub spec fn used(influences: [Influence]) -> [Influence] {
  influences.filter(influence => influence.weight != 0.0)
}

pub spec fn sorted(influences: [Influence]) -> [Influence] {
  last = influences.last() else return []
  inserted(sorted(influences[..influences.size - 1]), last)
}

pub spec fn inserted(listed: [Influence], new: Influence) -> [Influence] {
  last = listed.last() else return [new]
  if is_before(new, last) {
    inserted(listed[..listed.size - 1], new) + [last]
  } else {
    listed + [new]
  }
}

pub spec fn is_before(a: Influence, b: Influence) -> Bool {
  if a.bone == b.bone { a.weight < b.weight } else { a.bone < b.bone }
}

// A share for each bone whose last influence is among the first `count`.
pub spec fn merged(listed: [Influence], count: Int) -> [Influence] {
  require 0 <= count <= listed.size

  if count == 0 { return [] }
  bone = listed[count - 1].bone
  if count < listed.size and listed[count].bone == bone { return merged(listed, count - 1) }
  weight = F32(total(on_bone(listed[..count], bone)) / total(listed))
  merged(listed, count - 1) + [Influence { bone, weight }]
}

pub spec fn on_bone(influences: [Influence], bone: Int) -> [Influence] {
  influences.filter(influence => influence.bone == bone)
}

pub spec fn total(influences: [Influence]) -> F64 {
  last = influences.last() else return 0.0
  total(influences[..influences.size - 1]) + F64(last.weight)
}

// Of shares that tie, this is the first.
pub spec fn heaviest(shares: [Influence]) -> Influence {
  last = shares.last() else return Influence { bone: 0, weight: 0.0 }
  if shares.size == 1 { return last }
  best = heaviest(shares[..shares.size - 1])
  if last.weight > best.weight { last } else { best }
}
