import ../life/tree { Tree }

// A mound at (600, 600), and two trees of which the second stands partly in front of the first.
fn two_trees() -> Habitat {
  var habitat = Habitat.new(1, vec2(600, 600), 100)
  habitat.forest.trees =
    [vec2(900, 600), vec2(930, 700)].map(at => Tree { at, species: :pine, growth: 1 })
  habitat
}

fn tap(edit habitat: Habitat, tool: Tool, at: Vec2) -> Outcome {
  outcome = outcome_of(habitat, 0, tool, at)
  if outcome is :use_tool(job) { tools.apply(edit habitat, job) }
  outcome
}

test "the axe fells the tree that's pointed at, by its crown or by its foot" {
  var habitat = two_trees()
  expect tap(edit habitat, :axe, vec2(900, 430)) == :use_tool(:fell(0))
  expect habitat.forest.trees.map(tree => tree.is_standing()) == [false, true]
  expect tap(edit habitat, :axe, vec2(900, 430)) == :refuse
  expect tap(edit habitat, :axe, vec2(930, 705)) == :use_tool(:fell(1))
}

test "aphids are encouraged on just one tree" {
  var habitat = two_trees()
  expect tap(edit habitat, :aphids, vec2(925, 590)) == :use_tool(:encourage(1))
  expect habitat.forest.trees.map(tree => tree.bloom) == [0, 1]
}

test "a tap on a mound opens its card, with any tool" (tool: Tool) {
  expect outcome_of(two_trees(), 0, tool, vec2(620, 600)) == :open_card(Serial(0))
}

test "a seedling can't be planted on a mound, or just beside it" {
  var habitat = two_trees()
  expect not tools.has_room_for_seedling(habitat, vec2(620, 600))
  expect tap(edit habitat, :seedling, vec2(660, 600)) == :refuse and habitat.forest.trees.size == 2
  expect tap(edit habitat, :seedling, vec2(720, 600)) is :use_tool(_)
    and habitat.forest.trees.size == 3
}

test "a seedling can't be planted where settlers are about to found a mound" {
  var habitat = two_trees()
  habitat.sites[0].plan = :budding(vec2(600, 900), 40)
  expect tap(edit habitat, :seedling, vec2(600, 900)) == :refuse
  expect tap(edit habitat, :seedling, vec2(660, 900)) == :refuse and habitat.forest.trees.size == 2
  expect tap(edit habitat, :seedling, vec2(680, 900)) is :use_tool(_)
}

test "no tool touches the colony's books" (tool: Tool, x: u8, y: u8) {
  var habitat = two_trees()
  before = habitat.colony
  _ = tap(edit habitat, tool, vec2(F32(x) * 2 + 550, F32(y) * 2 + 350))
  expect habitat.colony == before
}
