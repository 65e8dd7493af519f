// The viewer can have a mound send its next few workers to one neighbor, for a drop each.
import shading { Vec2 }
import ./colony { MoundId }
import ./habitat { Habitat }
import ./ledger { Serial }

const party_size = 20

// The mound or ruin that they're sent to. A ruin may vanish while one of them is on her way, and
// its id go to a new mound.
pub data Larder { id: MoundId, serial: Serial, at: Vec2 }

// `to_go` is how many have yet to set out.
pub data FoodRun { larder: Larder, to_go: Int } where 1 <= to_go <= party_size

pub type Answer = started | no_food | already_fetching | abandoned

pub fn start(edit habitat: Habitat, mound: Serial) -> Answer {
  home = habitat.id_of(mound) else return :abandoned
  if not habitat.is_lived_in(home) { return :abandoned }
  if habitat.sites[home].food_run is not none { return :already_fetching }

  id = fullest_neighbor(habitat, home) else return :no_food
  larder = Larder { id, serial: habitat.sites[id].serial, at: habitat.sites[id].at }
  habitat.sites[home].food_run = FoodRun { larder, to_go: party_size }
  :started
}

// Ties go in alphabetical order. This is none if no neighbor has any food.
fn fullest_neighbor(habitat: Habitat, home: MoundId) -> MoundId? {
  var fullest: MoundId? = none
  for id, mound in habitat.colony.mounds {
    if id == home or mound.food == 0 or not habitat.is_in_reach(id, home) { continue }
    if fullest is some(best) and rank(habitat, best) <= rank(habitat, id) { continue }
    fullest = id
  }

  fullest
}

fn rank(habitat: Habitat, id: MoundId) -> (Int, Str) {
  (-habitat.colony.mounds[id].food, habitat.sites[id].name)
}

// A worker calls this on her way out, unless she's a settler. It returns where she's sent.
pub fn enlist(edit habitat: Habitat, home: MoundId) -> Larder? {
  FoodRun { larder, to_go } = try habitat.sites[home].food_run
  habitat.sites[home].food_run = if to_go > 1 { FoodRun { larder, to_go: to_go - 1 } } else { none }
  larder
}

// Ends each run whose larder is bare, or whose mound is abandoned. A larder may be restocked by the
// very next ant, so this is called as soon as one could have run out.
pub fn call_off_hopeless(edit habitat: Habitat) {
  for home in 0..colony.most_mounds {
    run = habitat.sites[home].food_run else continue
    if habitat.colony.mounds[run.larder.id].food == 0 or not habitat.is_lived_in(home) {
      habitat.sites[home].food_run = none
    }
  }
}
