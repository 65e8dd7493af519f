// What the viewer can do to the forest. None of it touches the colony, which has to respond by
// itself.
import shading { Vec2, vec2 }
import ./forest { Forest, clearing_radius }
import ./habitat { Habitat }
import ./tree { Species }

pub type Tool = aphids | axe | clearing | seedling

// The patch of ground that a tool would act on.
pub data Target { at: Vec2, radius: F32, tree: Size? = none }

const gap_from_mounds: F32 = 70

// This is none if the tool would do nothing there. `drawn` is the standing tree that the viewer
// sees at that place, if there is one.
pub fn target_of(habitat: Habitat, tool: Tool, at: Vec2, drawn: Size? = none) -> Target? {
  match tool {
    :aphids | :axe => {
      index = drawn else try tree_near(habitat.forest, at)
      Target { at: habitat.forest.trees[index].at, radius: 30, tree: index }
    }
    :clearing => Target { at, radius: clearing_radius }
    :seedling => {
      is_free = habitat.forest.can_plant(at)
        and habitat.mounds_near(at, gap_from_mounds) == 0
        and not habitat.is_claimed(at, gap_from_mounds)
      if is_free { Target { at, radius: 18 } } else { none }
    }
  }
}

// Returns where the tool acted, if it did.
pub fn apply(edit habitat: Habitat, tool: Tool, at: Vec2, drawn: Size? = none) -> Target? {
  target = try target_of(habitat, tool, at, drawn: drawn)
  match (tool, target.tree) {
    (:aphids, some(index)) => habitat.forest.trees[index].encourage()
    (:axe, some(index)) => habitat.forest.trees[index].fell()
    (:clearing, _) => habitat.forest.clear(at)
    (:seedling, _) => habitat.forest.plant(at, Species.all[habitat.rng.below(Species.all.size)])
    else => panic("a tool for trees has no tree")
  }

  target
}

// The standing tree that a tap has only just missed. If there are several, it's the one whose
// middle is nearest.
fn tree_near(woods: Forest, at: Vec2) -> Size? {
  var found: Size? = none, nearest: F32 = 1
  for index, tree in woods.trees {
    reach = vec2(tree.height() * 0.24 + 14, tree.height() * 0.5 + 22)
    gap = ((at - tree.at + vec2(0, tree.height() * 0.5)) / reach).length()
    if tree.is_standing() and gap < nearest { (found, nearest) = (index, gap) }
  }

  found
}
