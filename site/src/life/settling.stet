// How the settlement moves. Each mound makes its own plans, and its ants carry them out one by one.
import shading { Vec2 }
import ./colony { MoundId }
import ./deeds
import ./habitat { Habitat }
import ./land { distance }
import ./ledger { Serial }
import ./scouting
import ./site { Site }

pub const crowd = 220
const fewest_residents = 45
const seconds_between_buds: F32 = 25

// A mound is idle if it trades fewer drops than this for each resident, over a stretch of about
// `trade_memory` seconds. So one that only lives off its neighbors is idle, but a staging post
// isn't.
const least_trade: F32 = 0.34
const trade_memory: F32 = 25
const seconds_of_grace = 50

// A mound calls this once a second.
pub fn make_plans(edit habitat: Habitat, id: MoundId) {
  // Plans are only plans. Even giving a mound up leaves its food and needles where they are.
  claim habitat.colony == old habitat.colony

  // It counts one more second since the first settler came, and gives nothing up in the first 50.
  claim habitat.sites[id].occupied_for
    == (old habitat.sites[id].occupied_for).map(seconds => seconds + 1)
  claim if (old habitat.sites[id].occupied_for else 0) < 50 {
    give_up never called
      and (habitat.sites[id].plan is not :leaving(_) or old habitat.sites[id].plan is :leaving(_))
  }

  habitat.sites[id].settled_for += 1
  if edit habitat.sites[id].occupied_for is some(seconds) { seconds += 1 }
  habitat.sites[id].recent_trade *= 1 - 1 / trade_memory
  if not habitat.is_lived_in(id) { return desert(edit habitat, id) }
  if habitat.sites[id].plan != :staying { return }

  (residents, settled_for) = (habitat.colony.mounds[id].residents, habitat.sites[id].settled_for)
  if give_in_to_temptation(edit habitat, id) { return }
  is_ready_to_bud = residents >= crowd and settled_for > seconds_between_buds
  if is_ready_to_bud and bud(edit habitat, id, residents * 2 / 5, habitat.sites[id].at, :close) {
    return
  }

  if has_grace(habitat.sites[id]) { return }
  if is_idle(habitat, id) {
    give_up(edit habitat, id)
  } else if is_lonely(habitat, id) {
    _ = take_refuge(edit habitat, id)
  }
}

// Of the mounds that can spare settlers, the one that's nearest to a temptation sends them.
fn give_in_to_temptation(edit habitat: Habitat, id: MoundId) -> Bool {
  for at in scouting.temptations(habitat) {
    if nearest_mound(habitat, at, other => can_spare_settlers(habitat, other)) != id { continue }
    if bud(edit habitat, id, habitat.colony.mounds[id].residents / 2, at, :tempted) { return true }
  }

  false
}

fn can_spare_settlers(habitat: Habitat, id: MoundId) -> Bool {
  place = habitat.sites[id]
  habitat.colony.mounds[id].residents >= crowd * 2 / 3
    and place.plan == :staying
    and place.settled_for > 10
}

// A mound isn't judged until it has been occupied for a while, nor soon after it has budded.
fn has_grace(place: Site) -> Bool {
  occupied_for = place.occupied_for else return true
  occupied_for <= seconds_of_grace or place.settled_for <= seconds_of_grace
}

fn is_idle(habitat: Habitat, id: MoundId) -> Bool {
  habitat.sites[id].recent_trade < F32(habitat.colony.mounds[id].residents) * least_trade
}

// Whether it's too small to keep going, or has been left behind with no neighbor in reach. An
// outpost in a clearing, or by an encouraged tree, is content to be alone.
fn is_lonely(habitat: Habitat, id: MoundId) -> Bool {
  residents = habitat.colony.mounds[id].residents
  has_ties = habitat.sites[id].nearby.any(errand => match errand {
    :neighbor(_) => true
    :tree(index) => habitat.forest.trees[index].bloom > 0
    :needles(_) => false
  })

  is_content = has_ties or habitat.forest.is_cleared(habitat.sites[id].at)
  residents < fewest_residents or (residents < crowd and not is_content)
}

// If there's no busy mound to join, most of an idle one's ants look for a better place of their
// own.
fn give_up(edit habitat: Habitat, id: MoundId) {
  if not take_refuge(edit habitat, id) {
    _ = bud(
      edit habitat,
      id,
      habitat.colony.mounds[id].residents * 3 / 4,
      habitat.sites[id].at,
      :far,
    )
  }
}

// Plans for everyone to join the nearest busy mound, and returns false if there's none.
fn take_refuge(edit habitat: Habitat, id: MoundId) -> Bool {
  refuge = nearest_mound(
    habitat,
    habitat.sites[id].at,
    other => other != id and is_busy(habitat, other),
  ) else return false
  habitat.sites[id].plan = :leaving(refuge)
  true
}

fn is_busy(habitat: Habitat, id: MoundId) -> Bool {
  habitat.sites[id].plan is not :leaving(_) and not is_idle(habitat, id)
}

fn nearest_mound(habitat: Habitat, at: Vec2, will_do: fn(MoundId) -> Bool) -> MoundId? {
  var nearest: MoundId? = none, shortest_walk = F32.infinity()
  for id, place in habitat.sites {
    walk = distance(place.at, at)
    if habitat.is_lived_in(id) and will_do(id) and walk < shortest_walk {
      (nearest, shortest_walk) = (id, walk)
    }
  }

  nearest
}

fn desert(edit habitat: Habitat, id: MoundId) {
  if habitat.sites[id].plan == :deserted { return }
  habitat.sites[id].plan = :deserted
  habitat.sites[id].settled_for = 0
  habitat.abandoned += 1
  habitat.record(:abandoned(habitat.sites[id].name))
}

// Plans to send out settlers, and returns false if there's nowhere for them to go.
fn bud(
  edit habitat: Habitat,
  id: MoundId,
  settlers: Size,
  center: Vec2,
  search: scouting.Search,
) -> Bool {
  at = scouting.find_site(edit habitat, center, search) else return false
  habitat.sites[id].plan = :budding(at, settlers)
  habitat.sites[id].settled_for = 0
  true
}

// An ant calls this on her way out of her mound. If it needs a settler, she moves house, and this
// returns true.
pub fn enlist(edit habitat: Habitat, ant: Size) -> Bool {
  require ant < habitat.colony.ants.size
  claim if result {
    deeds.is_move(old habitat.colony, habitat.colony, ant)
  } else {
    habitat.colony == old habitat.colony
  }

  claim identical(habitat.forest, old habitat.forest) and habitat.ledger == old habitat.ledger

  // A mound that she founds starts afresh, with the next serial. The rest stay who and where they
  // are.
  claim habitat.founded
    == old habitat.founded
      + (if (old habitat).is_there(habitat.colony.ants[ant].home) { 0 } else { 1 })
  claim every id, was in old habitat.sites {
    now = habitat.sites[id]
    if id == habitat.colony.ants[ant].home and not (old habitat).is_there(id) {
      Int(now.serial) == habitat.founded and now.occupied_for is none and now.food_run is none
    } else {
      identical(
        (now.at, now.serial, now.occupied_for, now.food_run),
        (was.at, was.serial, was.occupied_for, was.food_run),
      )
    }
  }

  home = habitat.colony.ants[ant].home
  (destination, settlers) = match habitat.sites[home].plan {
    :staying | :deserted => return false
    :leaving(to) => {
      if habitat.colony.move(ant, to) { return true }
      (none, 0)
    }
    :budding(at, settlers) => (found(edit habitat, ant, at), settlers)
    :sending(to, settlers) => (if habitat.colony.move(ant, to) { some(to) } else { none }, settlers)
  }

  habitat.sites[home].plan = if destination is some(to) and settlers > 1 {
    :sending(to, settlers - 1)
  } else {
    :staying
  }

  destination is not none
}

fn found(edit habitat: Habitat, ant: Size, at: Vec2) -> MoundId? {
  parent = habitat.colony.ants[ant].home
  id = try habitat.colony.found(ant)

  // The id's last mound may have been left bare so lately that nobody has noticed.
  desert(edit habitat, id)
  habitat.founded += 1
  serial = Serial(habitat.founded)
  habitat.sites[id] = Site { at, serial, name: site.name_for(serial) }
  habitat.survey(id)
  habitat.record(:founded(habitat.sites[id].name, habitat.sites[parent].name))
  id
}
