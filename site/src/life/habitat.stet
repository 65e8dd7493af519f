// Everything that a worker can run into.
import random { Rng }
import shading { Vec2 }
import ./colony { Colony, Headcount, MoundId, most_mounds }
import ./forest { Forest }
import ./land { distance }
import ./ledger { Ledger, Serial }
import ./roads { Roads }
import ./site { Errand, Site }

pub type Event = founded(name: Text, parent: Text) | abandoned(name: Text)

// `sites` goes with the colony's mounds, id for id. A site means nothing while its id is free.
pub data Habitat {
  colony: Colony,
  sites: List<Site>,
  forest: Forest,
  roads: Roads,
  rng: Rng,
  ledger: Ledger = Ledger(),
  founded: Size = 0,
  abandoned: Size = 0,
  latest_events: List<Event> = [],
} where sites.size == most_mounds

const events_kept = 3

pub fn Habitat.new(seed: Int, first_mound: Vec2, headcount: Headcount) -> Habitat {
  var rng = random.new(seed)
  forest = Forest.new(edit rng, first_mound)
  serial = Serial(0)
  var sites = List.filled(most_mounds, Site { at: first_mound, serial, name: "", plan: :deserted })
  sites[0] = Site { at: first_mound, serial, name: site.name_for(serial), occupied_for: 0 }
  var habitat = Habitat { colony: Colony.new(headcount), sites, forest, roads: Roads(), rng }
  habitat.survey(0)
  habitat
}

pub fn Habitat.is_lived_in(self, id: MoundId) -> Bool { @colony.mounds[id].residents > 0 }

// Whether there's a mound or a ruin with this id.
pub fn Habitat.is_there(self, id: MoundId) -> Bool { @colony.mounds[id] != colony.Mound {} }

pub spec fn Habitat.has_own_serials(self) -> Bool {
  every id, place in @sites {
    Int(place.serial) <= @founded and every other in 0..most_mounds {
      other == id
        or not @is_there(id)
        or not @is_there(other)
        or @sites[other].serial != place.serial
    }
  }
}

// This is none once nothing is left of that mound.
pub fn Habitat.id_of(self, serial: Serial) -> MoundId? {
  for id, place in @sites {
    if place.serial == serial and @is_there(id) { return id }
  }

  none
}

pub fn Habitat.is_in_reach(self, id: MoundId, from: MoundId) -> Bool {
  distance(@sites[from].at, @sites[id].at) < site.neighbor_reach
}

pub fn Habitat.mounds_near(self, at: Vec2, reach: F32) -> Size {
  var count = 0
  for id, place in @sites {
    if @is_lived_in(id) and distance(place.at, at) < reach { count += 1 }
  }

  count
}

// Whether settlers are about to found a mound this near to a place.
pub fn Habitat.is_claimed(self, at: Vec2, reach: F32) -> Bool {
  @sites.any(place => place.plan is :budding(goal, _) and distance(goal, at) < reach)
}

// The mound that's drawn at a place. Its dome stands out beyond its radius, and has a ragged edge.
pub fn Habitat.mound_under(self, at: Vec2) -> MoundId? {
  for id, mound in @colony.mounds {
    reach = site.radius_of(mound) * 1.15 + 2
    if mound.residents > 0 and distance(@sites[id].at, at) < reach { return id }
  }

  none
}

pub fn Habitat.record(edit self, take event: Event) {
  @latest_events.push(event)
  if @latest_events.size > events_kept { _ = @latest_events.remove(0) }
}

pub fn Habitat.place_of(self, errand: Errand) -> Vec2 {
  match errand {
    :tree(index) => @forest.trees[index].at
    :neighbor(id) => @sites[id].at
    :needles(at) => at
  }
}

// Brings a mound's knowledge of its surroundings up to date.
pub fn Habitat.survey(edit self, id: MoundId) {
  claim @knows_surroundings(id)

  at = @sites[id].at
  var nearby = List<Errand>()
  for index, tree in @forest.trees {
    if tree.is_standing() and distance(at, tree.at) < site.tree_reach { nearby.push(:tree(index)) }
  }

  for other, mound in @colony.mounds {
    invariant every k in 0..most_mounds {
      nearby.has(:neighbor(k)) == (k < other and @is_worth_a_visit(k, id))
    }

    has_ants_or_food = mound.residents > 0 or mound.food > 0
    if other != id and has_ants_or_food and @is_in_reach(other, id) {
      nearby.push(:neighbor(other))
    }
  }

  @sites[id].nearby = nearby
  @sites[id].sunlight = @forest.sunlight(at)
}

// Whether a mound's list has just the standing trees and the other mounds that are within reach.
pub spec fn Habitat.knows_surroundings(self, id: MoundId) -> Bool {
  Site { at, nearby, .. } = @sites[id]
  knows_trees = every index, tree in @forest.trees {
    nearby.has(:tree(index)) == (tree.is_standing() and distance(at, tree.at) < site.tree_reach)
  }

  knows_trees and every other in 0..most_mounds {
    nearby.has(:neighbor(other)) == @is_worth_a_visit(other, id)
  }
}

// A ruin is, for as long as there's any food to fetch.
spec fn Habitat.is_worth_a_visit(self, id: MoundId, from: MoundId) -> Bool {
  is_bare_ruin = @colony.mounds[id].residents == 0 and @colony.mounds[id].food == 0
  id != from and not is_bare_ruin and distance(@sites[from].at, @sites[id].at) < site.neighbor_reach
}
