import vectors { Vec3 }
import ./records { Influence }

// The first of the bones is three times as heavy as each of the others.
fn on_bones(bones: [Int]) -> WeightedVertex {
  influences =
    bones.map(bone => Influence { bone, weight: if bone == bones[0] { 3.0 } else { 1.0 } })
  WeightedVertex { position: Vec3<F32>.zero(), normal: Vec3<F32>.zero(), influences }
}

fn numbered(vertices: [WeightedVertex], edit numbering: Numbering) -> Section {
  var section = Packed.with_room(vertices.size)
  section.fill(vertices, Groups.of(vertices, 0, 64))
  section.into_section(edit numbering)
}

fn packed(vertices: [WeightedVertex]) -> Section {
  var numbering = Numbering()
  numbered(vertices, edit numbering)
}

test "vertices that share their bones come together, wherever they are in the mesh" {
  section =
    packed(List.filled_by(32, i => if i % 2 == 0 { on_bones([0, 1]) } else { on_bones([0]) }))
  expect section.blocks.term_starts == [0, 2, 3]
  expect section.blocks.targets[0][..] == List.filled_by(16, i => u16(2 * i))
  expect section.blocks.targets[1][..] == List.filled_by(16, i => u16(2 * i + 1))
}

test "small groups share a block, with no weight on each other's bones" {
  var numbering = Numbering()
  section = numbered([on_bones([1, 2]), on_bones([1, 0])], edit numbering)
  expect section.blocks.rest.size == 1
  expect section.blocks.targets[0][..3] == [1, 0, 0]
  expect section.blocks.link_numbers.map(number => numbering.keys()[number].bone) == [0, 1, 2]
  expect section.blocks.weights.map(row => row[0]) == [0.25, 0.75, 0.0]
  expect section.blocks.weights.map(row => row[1]) == [0.0, 0.75, 0.25]
}

test "vertices with different heaviest bones share a block, with a link for each sign" {
  var numbering = Numbering()
  section = numbered([on_bones([1, 0]), on_bones([0, 1])], edit numbering)
  expect section.blocks.targets.map(row => (row[0], row[1])) == [(1, 0)]
  expect numbering.keys().map(link => (link.heaviest, link.bone))
    == [(0, 0), (0, 1), (1, 0), (1, 1)]
  expect section.blocks.weights.map(row => row[0]) == [0.75, 0.25, 0.0, 0.0]
  expect section.blocks.weights.map(row => row[1]) == [0.0, 0.0, 0.25, 0.75]
}

test "sections share the numbers of the links that they have in common" {
  var numbering = Numbering()
  expect numbered([on_bones([1, 2])], edit numbering).blocks.link_numbers == [0, 1]
  expect numbered([on_bones([1, 0])], edit numbering).blocks.link_numbers == [2, 0]
}

test "blocks go in the order of the output, and not of their bones" {
  section = packed(List.filled_by(48, i => on_bones([2 - i / lanes])))
  expect section.blocks.targets.map(row => row[0]) == [0, 16, 32]
}

test "a section is scattered if its groups are spread thinly through it" {
  expect not packed(List.filled_by(2048, i => on_bones([i / 32]))).is_scattered
  expect packed(List.filled_by(2048, i => on_bones([i % 64]))).is_scattered
}

type BoneNumber = Int where 0 <= it < 3

test "no vertex is left out, and only one block has spare lanes" (
  pairs: List<(BoneNumber, BoneNumber)>,
) {
  if pairs.is_empty() { return }  // An empty mesh has no sections.

  vertices = pairs.map(((heaviest, other)) => on_bones([heaviest, other + 3]))
  section = packed(vertices)
  targets = section.blocks.targets.flat_map(row => copy row[..])
  expect Set.of(targets) == Set.of(List.filled_by(vertices.size, i => u16(i)))
  expect section.blocks.rest.size == vertices.size.ceil_div(lanes)
}
