import random

// A search may go through all of a run of slots that are in use.
fn Catalog.longest_run(self) -> Int {
  var longest = 0, run = 0
  for slot in @slots {
    run = if slot == empty_slot { 0 } else { run + 1 }
    longest = max(longest, run)
  }

  longest
}

test "groups are spread through the table, wherever their lists of bones differ" (seed: u64) {
  var rng = random.new(seed), catalog = Catalog.with_room(256)
  (size, stride) = (each(2 + rng.below(10), 2 + rng.below(255)), 1 << rng.below(12))
  var places = List.filled_by(size, place => place)
  rng.shuffle(edit places)

  // Each place has 16 bones to choose from, and two of the places use them all.
  var shares = List.filled_by(size, place => Influence { bone: 16 * place * stride, weight: 1.0 })
  for group in 0..256 {
    shares[places[0]].bone = (16 * places[0] + group % 16) * stride
    shares[places[1]].bone = (16 * places[1] + group / 16) * stride
    heaviest = shares[places[size - 1]].bone
    expect catalog.find_or_add(heaviest, shares) == u16(group)
    expect catalog.find_or_add(heaviest, shares) == u16(group)
  }

  // By chance alone, a run this long would come up about once in a hundred million tables.
  expect catalog.longest_run() < 128
}
