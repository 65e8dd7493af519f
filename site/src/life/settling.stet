// How the settlement moves. Each mound goes only by its own state and by what its scouts find.
import shading { Vec2 }
import ./colony { MoundId }
import ./habitat { Habitat }
import ./scouting
import ./site { Site }

pub const crowd = 190
const seconds_between_buds: F32 = 25

// A mound calls this once a second.
pub fn make_plans(edit habitat: Habitat, id: MoundId) {
  habitat.sites[id].settled_for += 1
  if habitat.sites[id].plan != :staying { return }

  residents = habitat.colony.mounds[id].residents
  if residents >= crowd and habitat.sites[id].settled_for > seconds_between_buds {
    bud(edit habitat, id, residents / 3)
  }
}

fn bud(edit habitat: Habitat, id: MoundId, settlers: Size) {
  at = scouting.find_site(edit habitat, id) else return
  habitat.sites[id].plan = :budding(at, settlers)
  habitat.sites[id].settled_for = 0
}

// An ant calls this on her way out of her mound. If it needs a settler, she moves house, and this
// returns true.
pub fn enlist(edit habitat: Habitat, ant: Size) -> Bool {
  home = habitat.colony.ants[ant].home
  (destination, settlers) = match habitat.sites[home].plan {
    :staying => return false
    :budding(at, settlers) => (found(edit habitat, ant, at), settlers)
    :sending(to, settlers) => (if habitat.colony.move(ant, to) { some(to) } else { none }, settlers)
  }

  habitat.sites[home].plan = if destination is some(to) and settlers > 1 {
    :sending(to, settlers - 1)
  } else {
    :staying
  }

  destination is not none
}

fn found(edit habitat: Habitat, ant: Size, at: Vec2) -> MoundId? {
  parent = habitat.colony.ants[ant].home
  id = try habitat.colony.found(ant)
  habitat.founded += 1
  habitat.sites[id] = Site { at, name: site.name_for(habitat.founded) }
  habitat.survey(id)
  habitat.record(:founded(habitat.sites[id].name, habitat.sites[parent].name))
  id
}
