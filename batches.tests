import vectors { Vec3 }
import ./mesh

fn batch_of(influences: List<Influence>, lane: Size) -> Batch {
  var batch = Batch()
  zero = Vec3<F32>.zero()
  batch.put(lane, WeightedVertex { position: zero, normal: zero, influences })
  batch.standardize()
  batch
}

fn is_usual(pairs: [(Int, F32)]) -> Bool {
  batch_of(pairs.map(((bone, weight)) => Influence { bone, weight }), 0).is_usual(0)
}

test "a usual vertex lists up to four bones, whose numbers fit in a key, and none twice" {
  expect is_usual([(3, 1.0), (0, 1.0), (65_534, 1.0), (2, 1.0)])
  expect is_usual([(3, 1.0), (3, 0.0), (-1, 0.0), (70_000, -0.0), (4, 0.0)])
  expect not is_usual([(3, 1.0), (0, 1.0), (1, 1.0), (2, 1.0), (4, 1.0)])
  expect not is_usual([(3, 1.0), (0, 1.0), (3, 2.0)])
  expect not is_usual([(each(65_535, 65_536, 1 << 32), 1.0)])
}

const weights: List<F32> = [0.0, -0.0, 1e-45, 1e-20, 0.1, 0.3, 1.0, 3e38]

test "a usual vertex gets the shares that it would by itself" (
  slots: [(u8, u8); 4],
  count: u8,
  place: u8,
) {
  influences = slots[..1 + count % 4].map(((bone, weight)) => {
    Influence { bone: bone % 16, weight: weights[weight % 8] }
  })

  lane = Int(place) % batch_size
  batch = batch_of(influences, lane)
  if influences.all(influence => influence.weight == 0.0) or not batch.is_usual(lane) { return }

  var actual = List<Influence>(), expected = List<Influence>()
  batch.get(lane, edit actual)
  heaviest = mesh.standardize(influences, 0, edit expected)
  expect actual == expected
  expect batch.heaviest[lane] == heaviest
}
