// What the simulation's tests set their scenes with.
import shading { Vec2, vec2 }
import ../page/tapping
import ./colony { Colony }
import ./habitat { Habitat }
import ./settling
import ./tools { Tool }
import ./worker { Worker }
import ./world { World }

// ## A few mounds, by hand

// Where Needle Hill stands, which is mound 0.
pub const first_home: Vec2 = vec2(600, 600)

// One mound of 100 ants, with no trees about.
pub fn bare_habitat() -> Habitat {
  var habitat = Habitat.new(1, first_home, 100)
  habitat.forest.trees = []
  habitat.survey(0)
  habitat
}

// An ant puts down whatever she carries, and then brings her home this many drops.
pub fn stock(edit books: Colony, ant: Size, drops: Int) {
  books.unload(ant)
  for _ in 0..drops {
    expect books.harvest(ant)
    books.unload(ant)
  }
}

// One of Needle Hill's ants founds a mound this far from it, and lives there with this much food.
pub fn settle(edit habitat: Habitat, ant: Size, offset: Vec2, food: Int) {
  habitat.sites[0].plan = :budding(habitat.sites[0].at + offset, 1)
  expect settling.enlist(edit habitat, ant)
  stock(edit habitat.colony, ant, food)
}

pub fn walk_home(edit walker: Worker, ant: Size, edit habitat: Habitat) {
  while walker.task is not :indoors(_) { walker.step(ant, edit habitat, 0.1) }
}

// ## Whole forests

pub data Census { ants: Int, founded: Int, abandoned: Int }

// How the opening forest stands at second 1,200, if no tool is used and nobody is sent for food.
pub const opening_forest_at_1200 = Census { ants: 1435, founded: 36, abandoned: 27 }

// Uses a tool if a viewer's tap there would.
pub fn tap(edit world: World, tool: Tool, at: Vec2) {
  if tapping.outcome_of(world.habitat, 0, tool, at) is :use_tool(job) { world.use_tool(job) }
}

// The tree whose foot is nearest to a place.
pub fn nearest_tree(world: World, at: Vec2) -> Size {
  trees = world.habitat.forest.trees
  List.filled_by(trees.size, index => index).min_by(index => (trees[index].at - at).length())
    else panic("there are no trees")
}
