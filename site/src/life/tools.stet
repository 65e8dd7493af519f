// What the viewer can do to the forest. None of it touches the colony, which has to respond by
// itself.
import shading { Vec2 }
import ./habitat { Habitat }
import ./tree { Species }

pub type Tool = aphids | axe | clearing | seedling

// One use of a tool, which has already been aimed. page/tapping.stet says which a tap asks for.
pub type Job = encourage(tree: Size) | fell(tree: Size) | clear(at: Vec2) | plant(at: Vec2)

const gap_from_mounds: F32 = 70

pub fn has_room_for_seedling(habitat: Habitat, at: Vec2) -> Bool {
  habitat.forest.can_plant(at)
    and habitat.mounds_near(at, gap_from_mounds) == 0
    and not habitat.is_claimed(at, gap_from_mounds)
}

pub fn apply(edit habitat: Habitat, job: Job) {
  match job {
    :encourage(tree) => habitat.forest.trees[tree].encourage()
    :fell(tree) => habitat.forest.trees[tree].fell()
    :clear(at) => habitat.forest.clear(at)
    :plant(at) => habitat.forest.plant(at, Species.all[habitat.rng.below(Species.all.size)])
  }
}
