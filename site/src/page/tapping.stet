// What a tap on the forest does. The tool's ring and the tree's note go by the same answer.
import shading { Vec2, vec2 }
import ../life/forest { Forest, clearing_radius }
import ../life/habitat { Habitat }
import ../life/ledger { Serial }
import ../life/tools { Job, Tool }
import ../look/rings { Ring }
import ../look/trees
import ./manual { manual_for }

pub type Outcome = use_tool(Job) | open_card(Serial) | refuse

// `time` is the picture's, since the trees sway in the wind.
pub fn outcome_of(habitat: Habitat, time: F32, tool: Tool, at: Vec2) -> Outcome {
  // A tool for trees takes the one that's drawn in front, even with a mound behind it.
  if tool is :aphids | :axe and trees.tree_at(habitat.forest, time, at) is some(tree) {
    return on_tree(tool, tree)
  }

  if habitat.mound_under(at) is some(id) { return :open_card(habitat.sites[id].serial) }

  match tool {
    :aphids | :axe => on_tree(tool, tree_just_missed(habitat.forest, at) else return :refuse)
    :clearing => :use_tool(:clear(at))
    :seedling if tools.has_room_for_seedling(habitat, at) => :use_tool(:plant(at))
    :seedling => :refuse
  }
}

fn on_tree(tool: Tool, tree: Size) -> Outcome {
  :use_tool(if tool == :axe { :fell(tree) } else { :encourage(tree) })
}

// The standing tree that a tap has only just missed. If there are several, it's the one whose
// middle is nearest.
pub fn tree_just_missed(woods: Forest, at: Vec2) -> Size? {
  var found: Size? = none, nearest: F32 = 1
  for index, tree in woods.trees {
    reach = vec2(tree.height() * 0.24 + 14, tree.height() * 0.5 + 22)
    gap = ((at - tree.at + vec2(0, tree.height() * 0.5)) / reach).length()
    if tree.is_standing() and gap < nearest { (found, nearest) = (index, gap) }
  }

  found
}

pub fn Outcome.job(self) -> Job? {
  if self is :use_tool(job) { job } else { none }
}

// The tree that Aphids or Fell would act on.
pub fn Outcome.tree(self) -> Size? {
  if self is :use_tool(:encourage(tree) | :fell(tree)) { tree } else { none }
}

// The ring that marks a job's patch of ground, in its tool's color.
pub fn ring_around(job: Job, woods: Forest) -> Ring {
  (tool, at, radius): (Tool, Vec2, F32) = match job {
    :encourage(tree) => (:aphids, woods.trees[tree].at, 30)
    :fell(tree) => (:axe, woods.trees[tree].at, 30)
    :clear(middle) => (:clearing, middle, clearing_radius)
    :plant(foot) => (:seedling, foot, 18)
  }

  Ring { at, radius, color: manual_for(tool).color }
}
