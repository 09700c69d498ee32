import ./mesh { Influence, Vertex }

// The first of the bones is the heaviest.
fn on_bones(bones: [Int]) -> BoundVertex {
  BoundVertex {
    rest: Vertex { parts: [0.0; 6] },
    shares: bones.sorted().map(bone => Influence { bone, weight: 1.0 / F32(bones.size) }),
    heaviest: bones[0],
  }
}

fn packed(vertices: [BoundVertex]) -> Section {
  var links = LinkNumbers()
  pack(vertices, edit links)
}

test "vertices that share their bones come together, wherever they are in the mesh" {
  section =
    packed(List.filled_by(32, i => if i % 2 == 0 { on_bones([0, 1]) } else { on_bones([0]) }))
  expect section.blocks.term_counts == [1, 2]
  expect section.blocks.targets[0][..] == List.filled_by(16, i => u16(2 * i + 1))
  expect section.blocks.targets[1][..] == List.filled_by(16, i => u16(2 * i))
}

test "small groups share a block, with no weight on each other's bones" {
  var links = LinkNumbers()
  section = pack([on_bones([1, 2]), on_bones([1, 0])], edit links)
  expect section.blocks.rest.size == 1
  expect section.blocks.targets[0][..3] == [1, 0, 0]
  expect section.blocks.links.map(link => links.keys()[link].bone) == [0, 1, 2]
  expect section.blocks.weights.map(row => row[0]) == [0.5, 0.5, 0.0]
  expect section.blocks.weights.map(row => row[1]) == [0.0, 0.5, 0.5]
}

type BoneNumber = Int where 0 <= it < 3

test "no vertex is left out, and each heaviest bone wastes less than a block" (
  pairs: List<(BoneNumber, BoneNumber)>,
) {
  if pairs.is_empty() { return }  // An empty mesh has no sections.

  vertices = pairs.map(((heaviest, other)) => on_bones([heaviest, other + 3]))
  section = packed(vertices)
  targets = section.blocks.targets.flat_map(row => copy row[..])
  expect Set.of(targets) == Set.of(List.filled_by(vertices.size, i => u16(i)))

  sizes = [0, 1, 2].map(bone => vertices.count(vertex => vertex.heaviest == bone))
  expect section.blocks.rest.size == sizes.sum(size => size.ceil_div(lanes))
}
