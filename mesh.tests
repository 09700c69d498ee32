import ./records { Vertex }

fn influences(pairs: [(Int, F32)]) -> List<Influence> {
  pairs.map(((bone, weight)) => Influence { bone, weight })
}

fn weighted(pairs: [(Int, F32)]) -> WeightedVertex {
  WeightedVertex {
    position: vec3(1.0, 2.0, 3.0),
    normal: vec3(4.0, 5.0, 6.0),
    influences: influences(pairs),
  }
}

// Binds vertex 7 of a mesh whose skeleton has four bones, and returns its shares and heaviest bone.
fn shares_of(vertex: WeightedVertex) -> (List<Influence>, Int) {
  var shares = influences([(3, 0.5)])  // This stands for what the last vertex left.
  check(vertex, 7, 4)
  heaviest = standardize(vertex.influences, 7, edit shares)
  (shares, heaviest)
}

fn bound(pairs: [(Int, F32)]) -> (List<Influence>, Int) { shares_of(weighted(pairs)) }

test "weights are sorted, merged and scaled to add up to 1" {
  (shares, heaviest) = bound([(3, 3.0), (1, 2.0), (0, 4.0), (3, 1.0), (1, 6.0)])
  expect shares == influences([(0, 0.25), (1, 0.5), (3, 0.25)])
  expect heaviest == 1
}

test "a vertex gives back its position and its normal" {
  vertex = Vertex(vec3(1.0, 2.0, 3.0), vec3(4.0, 5.0, 6.0))
  expect vertex.position() == vec3(1.0, 2.0, 3.0)
  expect vertex.normal() == vec3(4.0, 5.0, 6.0)
}

test "a tie for the heaviest goes to the lowest bone, however large or small the weights are" {
  weight: F32 = each(1.0, 3e38, 1e-45)
  (shares, heaviest) = bound([(2, weight), (1, weight)])
  expect shares == influences([(1, 0.5), (2, 0.5)])
  expect heaviest == 1
}

test "a weight of zero is ignored, whichever bone it names" {
  expect bound([(-1, 0.0), (2, 0.3), (0, -0.0), (255, 0.0)]) == (influences([(2, 1.0)]), 2)
}

test "weights that mean nothing are refused" {
  expect bound([]) fails :unweighted(7)
  expect bound([(1, 0.0)]) fails :unweighted(7)
  expect bound([(0, 1.0), (each(-1, 4), 1.0)]) fails :unknown_bone(7)
  expect bound([(0, 1.0), (1, each(-0.1, F32.nan(), F32.infinity()))]) fails :bad_weight(7)
}

test "a position or a normal that's out of range is refused" {
  bad: F32 = each(2e18, F32.nan(), -F32.infinity())
  v: Vec3<F32> = each(vec3(bad, 0.0, 0.0), vec3(0.0, bad, 0.0), vec3(0.0, 0.0, bad))
  vertex = weighted([(0, 1.0)])
  expect shares_of(WeightedVertex { ..vertex, position: v }) fails :bad_vertex(7)
  expect shares_of(WeightedVertex { ..vertex, normal: v }) fails :bad_vertex(7)
}
