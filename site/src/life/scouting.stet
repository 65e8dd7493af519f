// Choosing where a new mound should stand: near food that nobody else has claimed, and in the sun.
import shading { Vec2, smoothstep }
import ./colony { MoundId }
import ./habitat { Habitat }
import ./land { distance, random_around }
import ./site { neighbor_reach }
import ./tree { Tree }

const places_tried = 24
const least_appeal: F32 = 1.6

const gap_from_trees: F32 = 66
const gap_from_neighbors: F32 = 190
const gap_from_ruins: F32 = 80

// A herd that the viewer has encouraged can be smelled from this far away.
const scent_reach: F32 = 1000

// The best of a few places within walking distance of a mound, unless they're all poor.
pub fn find_site(edit habitat: Habitat, from: MoundId) -> Vec2? {
  var best: Vec2? = none, best_appeal = least_appeal
  for _ in 0..places_tried {
    at = random_around(
      edit habitat.rng,
      habitat.sites[from].at,
      gap_from_neighbors,
      neighbor_reach - 30,
    )
    if not is_vacant(habitat, at) { continue }
    appeal = appeal_of(habitat, at)
    if appeal > best_appeal { (best, best_appeal) = (at, appeal) }
  }

  best
}

fn is_vacant(habitat: Habitat, at: Vec2) -> Bool {
  for id, place in habitat.sites {
    if place.plan is :budding(claimed, _) and distance(claimed, at) < gap_from_neighbors {
      return false
    }

    if habitat.colony.mounds[id] == colony.Mound {} { continue }
    gap = if habitat.is_lived_in(id) { gap_from_neighbors } else { gap_from_ruins }
    if distance(place.at, at) < gap { return false }
  }

  land.is_inland(at) and habitat.forest.has_room(at, gap_from_trees)
}

fn appeal_of(habitat: Habitat, at: Vec2) -> F32 {
  food = habitat.forest.trees.sum(tree => worth_of(tree, habitat, at))
  food * (0.35 + habitat.forest.sunlight(at).powi(2) * 3)
}

// What a tree would be worth to a mound here, which has to share it with any others nearby.
fn worth_of(tree: Tree, habitat: Habitat, at: Vec2) -> F32 {
  walk = distance(tree.at, at)
  scent = tree.bloom * 12 * smoothstep(scent_reach, 0, walk)
  if walk > site.tree_reach { return scent }

  var sharers: F32 = 1
  for id, place in habitat.sites {
    if habitat.is_lived_in(id) and distance(place.at, tree.at) < 210 { sharers += 1 }
  }

  scent + tree.promise() * smoothstep(site.tree_reach * 1.3, 60, walk) / sharers
}
