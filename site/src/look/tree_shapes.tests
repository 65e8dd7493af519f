import ../life/tree { Species }

fn grown(species: Species) -> Tree { Tree { at: vec2(500, 500), species, growth: 1 } }

fn redness(tree: Tree) -> F32 { pieces_of(tree, 0, 0).sum(piece => piece.color.r) }

test "a drained tree is yellower than a fresh one" (species: Species) {
  expect redness(Tree { ..grown(species), sap: 0, is_resting: true }) > redness(grown(species))
}

test "only a tree with a thriving herd glitters" (species: Species) {
  expect pieces_of(Tree { ..grown(species), aphids: 0.2 }, 0, 0).all(piece => piece.sparkle == 0)
  expect pieces_of(Tree { ..grown(species), aphids: 1 }, 0, 0).any(piece => piece.sparkle > 0.5)
}

test "a felled tree ends up as a bare log on the ground, and then as nothing" (species: Species) {
  log = pieces_of(Tree { ..grown(species), felled_for: 20 }, 0, 0)
  expect log.all(piece => piece.is_wood())
  expect log[0].quad.center.x.abs() > 50 > log[0].quad.center.y.abs()
  expect pieces_of(Tree { ..grown(species), felled_for: seconds_to_rot }, 0, 0).is_empty()
}
