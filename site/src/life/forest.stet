// All the trees, and the sunlight that gets past them.
import random { Rng }
import shading { Vec2, exp, noise, smoothstep, vec2 }
import ./land { distance, random_between }
import ./tree { Species, Tree, seconds_to_rot }

const tree_spacing: F32 = 165
const least_tree_gap: F32 = 70
pub const shade_radius: F32 = 175
pub const clearing_radius: F32 = 170
const seconds_to_open: F32 = 5
const clearing_seconds: F32 = 360

pub data Clearing { at: Vec2, age: F32 = 0 }

// This rises from 0.0 to 1.0 as flowers come up, and falls again as the forest closes in.
pub fn Clearing.openness(self) -> F32 {
  smoothstep(0, seconds_to_open, @age) * smoothstep(clearing_seconds, clearing_seconds - 60, @age)
}

// A tree keeps its place in the list for ever, since a seedling comes up wherever one has rotted.
pub data Forest { trees: List<Tree>, clearings: List<Clearing> = [] }

// Grows a forest that leaves a gap around `glade`.
pub fn Forest.new(edit rng: Rng, glade: Vec2) -> Forest {
  var trees = List<Tree>()
  stands = vec2(random_between(edit rng, 0, 99), random_between(edit rng, 0, 99))
  for row in 0..9 {
    for column in 0..15 {
      spot = vec2(F32(column) + F32(row % 2) * 0.5 + 0.3, F32(row) * 0.88 + 1.3) * tree_spacing
      at = land.random_around(edit rng, spot, 10, 46)
      if not land.is_inland(at) or distance(at, glade) < 120 or rng.chance(0.16) { continue }
      species = species_in(noise(at / 420 + stands) + random_between(edit rng, -0.25, 0.25))
      growth = min(random_between(edit rng, 0.3, 1.4), 1)
      sap = random_between(edit rng, 0.4, 1)
      trees.push(Tree { at, species, growth, sap, aphids: 0.2, shade: growth })
    }
  }

  Forest { trees }
}

// Trees of a kind tend to stand together, on the soil that suits them.
fn species_in(soil: F32) -> Species {
  if soil < 0.42 { :spruce } else if soil < 0.6 { :pine } else { :birch }
}

// Workers and mounds know a tree by its place in the list, so none may leave it or move.
pub spec fn Forest.has_trees_of(self, before: Forest) -> Bool {
  @trees.size >= before.trees.size
    and every index, tree in before.trees { identical(@trees[index].at, tree.at) }
}

pub fn Forest.step(edit self, seconds: F32) {
  claim @has_trees_of(old self)

  for edit clearing in @clearings { clearing.age += seconds }
  @clearings.retain(clearing => clearing.age < clearing_seconds)

  for edit tree in @trees {
    tree.step(seconds)
    has_rotted = (tree.felled_for else 0) > seconds_to_rot
    if has_rotted and not @clearings.any(open => distance(open.at, tree.at) < clearing_radius) {
      tree = Tree { at: tree.at, species: tree.species }
    }
  }
}

// How much of the sun reaches the ground here, from 0.0 to 1.0.
pub fn Forest.sunlight(self, at: Vec2) -> F32 {
  shade = @trees.sum(tree => tree.shade * smoothstep(shade_radius, 0, distance(tree.at, at)))
  var sunlight = exp(shade * -1.5) * 0.75
  for clearing in @clearings {
    nearness = smoothstep(clearing_radius * 1.2, clearing_radius * 0.7, distance(clearing.at, at))
    sunlight = max(sunlight, nearness * clearing.openness())
  }

  sunlight
}

// Whether a place is in a clearing that hasn't closed yet.
pub fn Forest.is_cleared(self, at: Vec2) -> Bool {
  @clearings.any(open => distance(open.at, at) < clearing_radius)
}

// Whether every tree and stump is at least this far away.
pub fn Forest.has_room(self, at: Vec2, gap: F32) -> Bool {
  @trees.all(tree => distance(tree.at, at) >= gap)
}

// Fells the trees around a place, and keeps seedlings out of it for a while.
pub fn Forest.clear(edit self, at: Vec2) {
  for edit tree in @trees {
    if distance(tree.at, at) < clearing_radius { tree.fell() }
  }

  // Clearing the same place again only renews it, so that sunbeams don't pile up.
  if @clearings.find_where(open => distance(open.at, at) < clearing_radius / 3) is some(index) {
    @clearings[index].age = min(@clearings[index].age, seconds_to_open)
  } else {
    @clearings.push(Clearing { at })
  }
}

pub fn Forest.can_plant(self, at: Vec2) -> Bool {
  land.is_inland(at) and @has_room(at, least_tree_gap)
}

pub fn Forest.plant(edit self, at: Vec2, species: Species) {
  @trees.push(Tree { at, species, growth: 0.25 })
}
