// What goes on inside a mound in one second: meals, wear and tear, and the raising of brood.
import random { Rng }
import shading { smoothstep }
import ./colony { Mound, MoundId, brood_cost, most_ants }
import ./habitat { Habitat }
import ./site

// These are all for one second, and for each ant, drop or needle.
const appetite: F32 = 0.009
const spoilage: F32 = 0.006
const thatch_wear: F32 = 0.003
const ruin_wear: F32 = 0.014
const fertility: F32 = 0.017

// Whether a mound has paid for the ants that it has hatched, lost little besides, and gained
// nothing else. A ruin hatches none.
pub spec fn is_a_second_later(was: Mound, now: Mound) -> Bool {
  hatched = now.residents - was.residents
  (hatched == 0 or (hatched > 0 and was.residents > 0))
    and 0 <= was.food - now.food - hatched * brood_cost <= most_food_lost(was)
    and 0 <= was.needles - now.needles <= most_needles_lost(was)
}

// The most food that a mound may lose in a second, apart from what its brood costs. That's a drop
// for every hundred residents, a fiftieth of its store, and two for rounding.
pub spec fn most_food_lost(mound: Mound) -> Int { (mound.residents + mound.food * 2) / 100 + 2 }

pub spec fn most_needles_lost(mound: Mound) -> Int { mound.needles / 50 + 2 }

pub fn use_stores(edit habitat: Habitat, id: MoundId) {
  spec before = old habitat.colony.mounds[id]
  claim is_a_second_later(before, habitat.colony.mounds[id])
  claim habitat.colony.ants == old habitat.colony.ants
  claim every other, mound in old habitat.colony.mounds {
    other == id or habitat.colony.mounds[other] == mound
  }

  mound = habitat.colony.mounds[id]
  habitat.colony.use_up(
    id,
    food_lost(edit habitat.rng, mound),
    needles_lost(edit habitat.rng, mound),
  )
}

fn food_lost(edit rng: Rng, mound: Mound) -> Size {
  claim result <= most_food_lost(mound)

  if mound.residents == 0 { return rounded(edit rng, F32(mound.food) * ruin_wear + 0.2) }
  rounded(edit rng, F32(mound.residents) * appetite + F32(mound.food) * spoilage)
}

fn needles_lost(edit rng: Rng, mound: Mound) -> Size {
  claim result <= most_needles_lost(mound)

  if mound.residents == 0 {
    return rounded(edit rng, F32(mound.needles) * ruin_wear + 0.5)
  }

  rounded(edit rng, F32(mound.needles) * thatch_wear)
}

// How many ants are ready to hatch. Brood does best in a sunny mound with full stores, and the
// queens lay less as the whole colony grows.
pub fn brood_due(edit habitat: Habitat, id: MoundId) -> Size {
  mound = habitat.colony.mounds[id]
  warmth = 0.6 + habitat.sites[id].sunlight * 1.2
  plenty = smoothstep(0.05, 0.7, site.stock_of(mound))
  room = 1 - F32(habitat.colony.ants.size) / F32(most_ants)
  rounded(edit habitat.rng, F32(mound.residents) * fertility * warmth * plenty * room)
}

// Rounds up or down at random, so that small amounts come out right on average.
fn rounded(edit rng: Rng, amount: F32) -> Size {
  claim if 0 <= amount <= 1e18 { F64(result) <= F64(amount) * 1.001 + 1.001 }

  (amount + F32(rng.float())).floor().to_int_clamped(0, 1_000_000)
}
