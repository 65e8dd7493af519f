// The viewer can have a mound send its next few workers to one neighbor, for a drop each.
import shading { Vec2 }
import ./colony { Colony, MoundId }
import ./habitat { Habitat }
import ./land { distance }
import ./site { Site }
import ./ledger { Serial }

const party_size = 20

// The mound or ruin that they're sent to. A ruin may vanish while one of them is on her way, and
// its id go to a new mound.
pub data Larder { id: MoundId, serial: Serial, at: Vec2 }

// `to_go` is how many have yet to set out.
pub data FoodRun { larder: Larder, to_go: Int } where 1 <= to_go <= party_size

pub type Answer = started | no_food | already_fetching | abandoned

// Whether a larder is within reach of this home, and is where she thinks for as long as it's there.
pub spec fn Larder.can_be_found(self, habitat: Habitat, home: MoundId) -> Bool {
  Int(@serial) <= habitat.founded
    and distance(habitat.sites[home].at, @at) < site.neighbor_reach
    and (habitat.sites[@id].serial != @serial or identical(habitat.sites[@id].at, @at))
}

pub spec fn can_all_be_found(habitat: Habitat) -> Bool {
  every home, place in habitat.sites {
    if place.food_run is some(run) { run.larder.can_be_found(habitat, home) }
  }
}

pub spec fn left_to_go(habitat: Habitat, home: MoundId) -> Int {
  habitat.sites[home].food_run?.to_go else 0
}

// Whether each run that there is now was there before, to the same larder, with no fewer to go.
pub spec fn has_none_added(before: Habitat, now: Habitat) -> Bool {
  every home, place in now.sites {
    if place.food_run is some(left) {
      before.sites[home].food_run is some(run)
        and identical(left.larder, run.larder)
        and left.to_go <= run.to_go
    }
  }
}

// Whether nothing has changed but the runs.
spec fn is_same_but_for_runs(before: Habitat, now: Habitat) -> Bool {
  identical(now, Habitat { ..before, sites: now.sites }) and every id, was in before.sites {
    identical(now.sites[id], Site { ..was, food_run: now.sites[id].food_run })
  }
}

// Whether a press for this mound should start a run, at the site with this id.
spec fn is_ready(habitat: Habitat, id: MoundId, mound: Serial) -> Bool {
  habitat.sites[id].serial == mound
    and habitat.colony.mounds[id].residents > 0
    and habitat.sites[id].food_run is none
}

// Whether a press has given just that mound a run, if it had none and has a neighbor with food.
pub spec fn is_press(before: Habitat, now: Habitat, mound: Serial) -> Bool {
  is_same_but_for_runs(before, now) and every home, was in before.sites {
    has_choice = any id in 0..colony.most_mounds { is_stocked_neighbor(before, id, home) }
    if is_ready(before, home, mound) and has_choice {
      now.sites[home].food_run is some(run)
        and run.to_go == 20
        and is_fullest(before, run.larder.id, home)
        and run.larder.serial == before.sites[run.larder.id].serial
        and identical(run.larder.at, before.sites[run.larder.id].at)
    } else {
      identical(now.sites[home].food_run, was.food_run)
    }
  }
}

pub fn start(edit habitat: Habitat, mound: Serial) -> Answer {
  claim if (old habitat).has_own_serials() { is_press(old habitat, habitat, mound) }
  claim result == :started or identical(habitat, old habitat)

  home = habitat.id_of(mound) else return :abandoned
  if not habitat.is_lived_in(home) { return :abandoned }
  if habitat.sites[home].food_run is not none { return :already_fetching }

  id = fullest_neighbor(habitat, home) else return :no_food
  larder = Larder { id, serial: habitat.sites[id].serial, at: habitat.sites[id].at }
  habitat.sites[home].food_run = FoodRun { larder, to_go: party_size }
  :started
}

spec fn is_stocked_neighbor(habitat: Habitat, id: MoundId, home: MoundId) -> Bool {
  id != home
    and habitat.colony.mounds[id].food > 0
    and distance(habitat.sites[home].at, habitat.sites[id].at) < site.neighbor_reach
}

// It has more drops than the other, or as many and comes no later in the alphabet.
spec fn is_preferred(habitat: Habitat, id: MoundId, other: MoundId) -> Bool {
  (drops, other_drops) = (habitat.colony.mounds[id].food, habitat.colony.mounds[other].food)
  drops > other_drops
    or (drops == other_drops and habitat.sites[id].name <= habitat.sites[other].name)
}

spec fn is_fullest(habitat: Habitat, id: MoundId, home: MoundId) -> Bool {
  is_stocked_neighbor(habitat, id, home) and every other in 0..colony.most_mounds {
    not is_stocked_neighbor(habitat, other, home) or is_preferred(habitat, id, other)
  }
}

// Ties go in alphabetical order. This is none if no neighbor has any food.
fn fullest_neighbor(habitat: Habitat, home: MoundId) -> MoundId? {
  claim match result {
    some(id) => is_fullest(habitat, id, home)
    none => every id in 0..colony.most_mounds { not is_stocked_neighbor(habitat, id, home) }
  }

  var fullest: MoundId? = none
  for id, mound in habitat.colony.mounds {
    invariant if fullest is some(best) { is_stocked_neighbor(habitat, best, home) }
    invariant every other in 0..id {
      not is_stocked_neighbor(habitat, other, home)
        or (fullest is some(best) and is_preferred(habitat, best, other))
    }

    if id == home or mound.food == 0 or not habitat.is_in_reach(id, home) { continue }
    if fullest is some(best) and rank(habitat, best) <= rank(habitat, id) { continue }
    fullest = id
  }

  fullest
}

fn rank(habitat: Habitat, id: MoundId) -> (Int, Str) {
  (-habitat.colony.mounds[id].food, habitat.sites[id].name)
}

// A worker calls this on her way out, unless she's a settler. It returns where she's sent.
pub fn enlist(edit habitat: Habitat, home: MoundId) -> Larder? {
  claim identical(result, old habitat.sites[home].food_run?.larder)
  claim is_same_but_for_runs(old habitat, habitat) and is_a_turn_later(old habitat, habitat, home)

  FoodRun { larder, to_go } = try habitat.sites[home].food_run
  habitat.sites[home].food_run = if to_go > 1 { FoodRun { larder, to_go: to_go - 1 } } else { none }
  larder
}

// Whether a run's larder is bare, or its mound is abandoned.
spec fn is_hopeless(books: Colony, run: FoodRun, home: MoundId) -> Bool {
  books.mounds[run.larder.id].food == 0 or books.mounds[home].residents == 0
}

// Whether the runs that are hopeless by now have ended, and the rest are as they were.
pub spec fn has_ended_hopeless(before: Habitat, now: Habitat) -> Bool {
  every home, was in before.sites {
    if was.food_run is some(run) and is_hopeless(now.colony, run, home) {
      now.sites[home].food_run is none
    } else {
      identical(now.sites[home].food_run, was.food_run)
    }
  }
}

// Whether a worker's turn has taken one off the run of the mound that sent her, if any did, and has
// otherwise only ended hopeless runs. One whose larder she has emptied has to end.
pub spec fn is_a_turn_later(before: Habitat, now: Habitat, sender: MoundId?) -> Bool {
  every home, was in before.sites {
    match (was.food_run, now.sites[home].food_run) {
      (none, left) => left is none
      (some(run), some(left)) => {
        identical(left.larder, run.larder)
          and left.to_go == run.to_go - (if sender == home { 1 } else { 0 })
          and (now.colony.mounds[run.larder.id].food > 0
            or before.colony.mounds[run.larder.id].food == 0)
      }
      (some(run), none) => {
        (sender == home and run.to_go == 1)
          or now.colony.mounds[run.larder.id].food == 0
          or before.colony.mounds[home].residents == 0
      }
    }
  }
}

// Ends each run whose larder is bare, or whose mound is abandoned. A larder may be restocked by the
// very next ant, so this is called as soon as one could have run out.
pub fn call_off_hopeless(edit habitat: Habitat) {
  claim is_same_but_for_runs(old habitat, habitat) and has_ended_hopeless(old habitat, habitat)

  for home in 0..colony.most_mounds {
    run = habitat.sites[home].food_run else continue
    if habitat.colony.mounds[run.larder.id].food == 0 or not habitat.is_lived_in(home) {
      habitat.sites[home].food_run = none
    }
  }
}
