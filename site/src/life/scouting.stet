// Choosing where a new mound should stand: near food that nobody else has claimed, in the sun, and
// not too far from company.
import shading { Vec2, smoothstep }
import ./colony
import ./habitat { Habitat }
import ./land { distance, random_around }
import ./site { tree_reach }
import ./tree { Tree }

const places_tried = 90
const least_appeal: F32 = 0.6

const gap_from_trees: F32 = 66
const gap_from_neighbors: F32 = 175
const gap_from_ruins: F32 = 80

// Settlers like to stay close. But a starving colony will trek across a drained forest, and so will
// one that's been tempted by something.
pub table Search | nearest: F32 | farthest: F32 | love_of_company: Int {
  close          | 175.0        | 310.0         | 3
  far            | 175.0        | 900.0         | 0
  tempted        | 30.0         | 170.0         | 0
}

// The best of a few places around `center`, unless they're all poor.
pub fn find_site(edit habitat: Habitat, center: Vec2, search: Search) -> Vec2? {
  var best: Vec2? = none, best_appeal = least_appeal
  for _ in 0..places_tried {
    at = random_around(edit habitat.rng, center, search.nearest, search.farthest)
    if not is_vacant(habitat, at) { continue }
    appeal = appeal_of(habitat, at, search)
    if appeal > best_appeal { (best, best_appeal) = (at, appeal) }
  }

  best
}

// The encouraged trees and fresh clearings that have no mound beside them yet.
pub fn temptations(habitat: Habitat) -> List<Vec2> {
  trees = habitat.forest.trees.filter(tree => tree.bloom > 0.3).map(tree => tree.at)
  clearings = habitat.forest.clearings
    .filter(open => 0.9 < open.openness() and open.age < 120)
    .map(open => open.at)
  (trees + clearings).filter(
    at => habitat.mounds_near(at, Search.tempted.farthest) == 0
      and not habitat.is_claimed(at, gap_from_neighbors)
  )
}

fn is_vacant(habitat: Habitat, at: Vec2) -> Bool {
  if habitat.is_claimed(at, gap_from_neighbors) { return false }
  for id, place in habitat.sites {
    if habitat.colony.mounds[id] == colony.Mound {} { continue }
    gap = if habitat.is_lived_in(id) { gap_from_neighbors } else { gap_from_ruins }
    if distance(place.at, at) < gap { return false }
  }

  land.is_inland(at) and habitat.forest.has_room(at, gap_from_trees) and is_in_the_open(habitat, at)
}

// A mound that stood behind a tree's crown would be hidden from the viewer.
fn is_in_the_open(habitat: Habitat, at: Vec2) -> Bool {
  not habitat.forest.trees.any(tree => (tree.at.x - at.x).abs() < 52 and 0 < tree.at.y - at.y < 190)
}

fn appeal_of(habitat: Habitat, at: Vec2, search: Search) -> F32 {
  food = habitat.forest.trees.sum(tree => worth_of(tree, habitat, at))
  warmth = 0.35 + habitat.forest.sunlight(at).powi(2) * 3
  food * warmth * company(habitat, at).powi(search.love_of_company)
}

// What a tree would be worth to a mound here, which has to share it with any others nearby.
fn worth_of(tree: Tree, habitat: Habitat, at: Vec2) -> F32 {
  walk = distance(tree.at, at)
  if walk > tree_reach { return 0 }
  tree.promise() * smoothstep(tree_reach * 1.4, 60, walk)
    / F32(1 + habitat.mounds_near(tree.at, 200))
}

// How strongly a place smells of the colony, from 0.0 to 1.0. Without this, the settlement would
// spread outward in a ring and break up, instead of creeping along as one.
fn company(habitat: Habitat, at: Vec2) -> F32 {
  var ants_nearby: F32 = 0
  for id, mound in habitat.colony.mounds {
    ants_nearby += F32(mound.residents) * smoothstep(900, 300, distance(habitat.sites[id].at, at))
  }

  ants_nearby / F32(habitat.colony.ants.size)
}
