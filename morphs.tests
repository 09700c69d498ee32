test "a morph is kept as just its entries, under the sections that have any" {
  entries = [250, 3, 299, 3, 200].map(vertex => MorphEntry { vertex })
  patches = bind_morphs([Morph { entries }], 1000, 1, 100)[0].patches
  listed = patches.map((section, patch) => (section, patch.map(entry => entry.vertex)))
  expect listed == [(2, [250, 299, 200]), (0, [3, 3])]
}
