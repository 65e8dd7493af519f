// What goes on inside a mound in one second: meals, wear and tear, and the raising of brood.
import random { Rng }
import shading { smoothstep }
import ./colony { MoundId, most_ants }
import ./habitat { Habitat }
import ./site

// These are all for one second, and for each ant, drop or needle.
const appetite: F32 = 0.009
const spoilage: F32 = 0.006
const thatch_wear: F32 = 0.003
const ruin_wear: F32 = 0.014
const fertility: F32 = 0.017

pub fn use_stores(edit habitat: Habitat, id: MoundId) {
  mound = habitat.colony.mounds[id]
  (food, needles) = if mound.residents > 0 {
    (F32(mound.residents) * appetite + F32(mound.food) * spoilage, F32(mound.needles) * thatch_wear)
  } else {
    (F32(mound.food) * ruin_wear + 0.2, F32(mound.needles) * ruin_wear + 0.5)
  }

  habitat.colony.use_up(id, rounded(edit habitat.rng, food), rounded(edit habitat.rng, needles))
}

// How many ants are ready to hatch. Brood does best in a sunny mound with full stores, and the
// queens lay less as the whole colony grows.
pub fn brood_due(edit habitat: Habitat, id: MoundId) -> Size {
  mound = habitat.colony.mounds[id]
  warmth = 0.6 + habitat.sites[id].sunlight * 1.2
  plenty = smoothstep(0.05, 0.7, site.stock_of(mound))
  room = 1 - F32(habitat.colony.ants.size) / F32(most_ants)
  rounded(edit habitat.rng, F32(mound.residents) * fertility * warmth * plenty * room)
}

// Rounds up or down at random, so that small amounts come out right on average.
fn rounded(edit rng: Rng, amount: F32) -> Size {
  (amount + F32(rng.float())).floor().to_int_clamped(0, 1_000_000)
}
