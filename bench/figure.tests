import skinning { Skeleton, Skin }

test "the figure has 60 bones, and vertices with one to four of them" {
  figure = Figure()
  vertices = figure.vertices(1000)
  expect figure.bones().size == 60
  expect Set.of(vertices.map(vertex => vertex.influences.size)) == Set.of([1, 2, 3, 4])
  expect Skin(Skeleton(figure.bones()), vertices).deform(figure.pose(0)).size == 1000
}
