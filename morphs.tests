test "a morph is kept as just its entries, under the sections that have any" {
  entries = [250, 3, 299, 3, 200].map(vertex => MorphEntry { vertex })
  patches = bind_morphs([Morph { entries }], 1000, 1, 100)[0].patches
  listed = patches.map((section, patch) => (section, patch.map(entry => entry.vertex)))
  expect listed == [(2, [250, 299, 200]), (0, [3, 3])]
}

test "a pose picks out only the morphs in use, and only for the sections that they reach" {
  lists: List<List<Int>> = [[0, 250], [0, 100, 200], [299]]
  morphs = lists.map(listed => {
    Morph { entries: listed.map(vertex => MorphEntry { vertex }) }
  })

  bound = bind_morphs(morphs, 300, 1, 100)
  pulls = pulls_by_section(bound, [2.0, each(0.0, -0.0), -3.0], 3)
  expect pulls.map(section => section.map(pull => pull.strength)) == [[2.0], [], [2.0, -3.0]]
}
