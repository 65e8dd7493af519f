// What the simulation's tests set their scenes with.
import shading { Vec2 }
import ../page/tapping
import ./tools { Tool }
import ./world { World }

// Uses a tool if a viewer's tap there would.
pub fn tap(edit world: World, tool: Tool, at: Vec2) {
  if tapping.outcome_of(world.habitat, 0, tool, at) is :use_tool(job) { world.use_tool(job) }
}

// The tree whose foot is nearest to a place.
pub fn nearest_tree(world: World, at: Vec2) -> Size {
  trees = world.habitat.forest.trees
  List.filled_by(trees.size, index => index).min_by(index => (trees[index].at - at).length())
    else panic("there are no trees")
}
