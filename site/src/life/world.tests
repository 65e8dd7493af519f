test "the first mound finds its trees, and wears roads to them" {
  var world = World.new(1)
  world.run_for(40)
  expect world.habitat.colony.harvested > 100
  expect world.habitat.roads.patches.count(patch => patch.wear > 0.3) > 100
}
