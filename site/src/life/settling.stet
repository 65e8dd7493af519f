// How the settlement moves. Each mound goes only by its own state and by what its scouts find.
import shading { Vec2 }
import ./colony { MoundId }
import ./habitat { Habitat }
import ./land { distance }
import ./scouting
import ./site { Site }

pub const crowd = 220
const fewest_residents = 45
const seconds_between_buds: F32 = 25

// A mound is idle if it trades fewer drops than this for each resident, over a stretch of about
// `trade_memory` seconds. So one that only lives off its neighbors is idle, but a staging post
// isn't.
const least_trade: F32 = 0.34
const trade_memory: F32 = 25
const seconds_of_grace: F32 = 50

// A mound calls this once a second.
pub fn make_plans(edit habitat: Habitat, id: MoundId) {
  habitat.sites[id].settled_for += 1
  habitat.sites[id].recent_trade *= 1 - 1 / trade_memory
  if not habitat.is_lived_in(id) { return desert(edit habitat, id) }
  if habitat.sites[id].plan != :staying { return }

  (residents, settled_for) = (habitat.colony.mounds[id].residents, habitat.sites[id].settled_for)
  if is_idle(habitat, id) and settled_for > seconds_of_grace {
    give_up(edit habitat, id)
  } else if is_lonely(habitat, id) and settled_for > seconds_of_grace {
    _ = take_refuge(edit habitat, id)
  } else if residents >= crowd and settled_for > seconds_between_buds {
    bud(edit habitat, id, residents * 2 / 5, :close)
  }
}

fn is_idle(habitat: Habitat, id: MoundId) -> Bool {
  habitat.sites[id].recent_trade < F32(habitat.colony.mounds[id].residents) * least_trade
}

// Whether it's too small to keep going, or has been left behind with no neighbor in reach.
fn is_lonely(habitat: Habitat, id: MoundId) -> Bool {
  residents = habitat.colony.mounds[id].residents
  is_cut_off = not habitat.sites[id].nearby.any(errand => errand is :neighbor(_))
  residents < fewest_residents or (is_cut_off and residents < crowd)
}

// If there's no busy mound to join, most of an idle one's ants look for a better place of their
// own.
fn give_up(edit habitat: Habitat, id: MoundId) {
  if not take_refuge(edit habitat, id) {
    bud(edit habitat, id, habitat.colony.mounds[id].residents * 3 / 4, :far)
  }
}

// Plans for everyone to join the nearest busy mound, and returns false if there's none.
fn take_refuge(edit habitat: Habitat, id: MoundId) -> Bool {
  refuge = nearest_busy_mound(habitat, id) else return false
  habitat.sites[id].plan = :leaving(refuge)
  true
}

fn nearest_busy_mound(habitat: Habitat, from: MoundId) -> MoundId? {
  var nearest: MoundId? = none, shortest_walk = F32.infinity()
  for id, place in habitat.sites {
    is_busy = habitat.is_lived_in(id) and place.plan is not :leaving(_) and not is_idle(habitat, id)
    if id == from or not is_busy { continue }
    walk = distance(place.at, habitat.sites[from].at)
    if walk < shortest_walk { (nearest, shortest_walk) = (id, walk) }
  }

  nearest
}

fn desert(edit habitat: Habitat, id: MoundId) {
  if habitat.sites[id].plan == :deserted { return }
  habitat.sites[id].plan = :deserted
  habitat.sites[id].settled_for = 0
  habitat.abandoned += 1
  habitat.record(:abandoned(habitat.sites[id].name))
}

fn bud(edit habitat: Habitat, id: MoundId, settlers: Size, search: scouting.Search) {
  at = scouting.find_site(edit habitat, id, search) else return
  habitat.sites[id].plan = :budding(at, settlers)
  habitat.sites[id].settled_for = 0
}

// An ant calls this on her way out of her mound. If it needs a settler, she moves house, and this
// returns true.
pub fn enlist(edit habitat: Habitat, ant: Size) -> Bool {
  home = habitat.colony.ants[ant].home
  (destination, settlers) = match habitat.sites[home].plan {
    :staying | :deserted => return false
    :leaving(to) => {
      if habitat.colony.move(ant, to) { return true }
      (none, 0)
    }
    :budding(at, settlers) => (found(edit habitat, ant, at), settlers)
    :sending(to, settlers) => (if habitat.colony.move(ant, to) { some(to) } else { none }, settlers)
  }

  habitat.sites[home].plan = if destination is some(to) and settlers > 1 {
    :sending(to, settlers - 1)
  } else {
    :staying
  }

  destination is not none
}

fn found(edit habitat: Habitat, ant: Size, at: Vec2) -> MoundId? {
  parent = habitat.colony.ants[ant].home
  id = try habitat.colony.found(ant)
  habitat.founded += 1
  habitat.sites[id] = Site { at, name: site.name_for(habitat.founded) }
  habitat.survey(id)
  habitat.record(:founded(habitat.sites[id].name, habitat.sites[parent].name))
  id
}
