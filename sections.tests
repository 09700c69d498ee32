fn is_fair_cut(vertex_count: Size) -> Bool {
  size = even_section_size(vertex_count)
  size % lanes == 0 and lanes <= size <= max_section_size
}

test "a section is a whole number of blocks, and is never too large" (vertex_count: Size) {
  expect is_fair_cut(vertex_count)
}

test "a section is whole blocks and not too large, on both sides of where a mesh gets more" {
  for sections in 1..3000 {
    for extra in -1..=1 { expect is_fair_cut(sections * max_section_size + extra) }
  }
}
