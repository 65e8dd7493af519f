test "the first mound finds its trees, and wears roads to them" {
  var world = World.new(1)
  world.run_for(40)
  expect world.habitat.colony.harvested > 100
  expect world.habitat.roads.patches.count(patch => patch.wear > 0.3) > 100
}

test "a colony with no trees dwindles, but doesn't die out" {
  var world = World.new(1)
  world.habitat.forest.trees = []
  world.habitat.survey(0)
  world.run_for(200)
  expect world.workers.size == colony.fewest_ants
  expect world.habitat.colony.ants.size == colony.fewest_ants
}
