import ./tree { Tree }

// A mound at (600, 600), and two trees of which the second stands partly in front of the first.
fn two_trees() -> Habitat {
  var habitat = Habitat.new(1, vec2(600, 600), 100)
  habitat.forest.trees =
    [vec2(900, 600), vec2(930, 700)].map(at => Tree { at, species: :pine, growth: 1 })
  habitat
}

test "the axe fells the tree that's pointed at, by its crown or by its foot" {
  var habitat = two_trees()
  expect apply(edit habitat, :axe, vec2(900, 430))?.tree == 0
  expect habitat.forest.trees.map(tree => tree.is_standing()) == [false, true]
  expect apply(edit habitat, :axe, vec2(900, 430)) is none
  expect apply(edit habitat, :axe, vec2(930, 705))?.tree == 1
}

test "aphids are encouraged on just one tree" {
  var habitat = two_trees()
  expect apply(edit habitat, :aphids, vec2(925, 590)) is not none
  expect habitat.forest.trees.map(tree => tree.bloom) == [0, 1]
}

test "a seedling can't be planted on a mound" {
  var habitat = two_trees()
  expect apply(edit habitat, :seedling, vec2(620, 600)) is none and habitat.forest.trees.size == 2
  expect apply(edit habitat, :seedling, vec2(720, 600)) is not none
    and habitat.forest.trees.size == 3
}

test "a seedling can't be planted where settlers are about to found a mound" {
  var habitat = two_trees()
  habitat.sites[0].plan = :budding(vec2(600, 900), 40)
  expect apply(edit habitat, :seedling, vec2(600, 900)) is none
  expect apply(edit habitat, :seedling, vec2(660, 900)) is none and habitat.forest.trees.size == 2
  expect apply(edit habitat, :seedling, vec2(680, 900)) is not none
}

test "no tool touches the colony's books" (tool: Tool, x: u8, y: u8) {
  var habitat = two_trees()
  before = habitat.colony
  _ = apply(edit habitat, tool, vec2(F32(x) * 2 + 550, F32(y) * 2 + 350))
  expect habitat.colony == before
}
