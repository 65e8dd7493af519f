// What there is to a mound besides its books: where it stands, and what its ants have been doing.
import shading { Vec2, sqrt }
import ./colony { Mound, MoundId }
import ./food_runs { FoodRun }
import ./ledger { Serial }

// Workers go no farther from home than this for a tree, or for a neighboring mound.
pub const tree_reach: F32 = 220
pub const neighbor_reach: F32 = 380

// A worker treats a neighboring mound just as she does a tree.
pub type Errand = tree(Size) | neighbor(MoundId) | needles(Vec2)

// What a mound's ants do as they come through it. While it's budding, the next one out founds a new
// mound, and then it's sending the rest of the settlers after her.
pub type Plan =
  | staying
  | budding(at: Vec2, settlers: Size)
  | sending(to: MoundId, settlers: Size)
  | leaving(to: MoundId)
  | deserted

pub data Site {
  at: Vec2,
  serial: Serial,
  name: Text,
  plan: Plan = :staying,
  settled_for: F32 = 0,        // The seconds since it was founded, budded or deserted.
  occupied_for: Size? = none,  // The seconds since its first settler got there, if one has.
  sunlight: F32 = 0,
  recent_trade: F32 = 0,  // The drops that it has lately fetched from trees or passed to neighbors.
  nearby: List<Errand> = [],  // The trees and mounds that are within reach.
  last_find: Errand? = none,  // Where the last forager who brought food home had found it.
  food_run: FoodRun? = none,  // Where the viewer is sending its next workers.
}

// One of its own ants has come in. The first to do so starts its time of grace.
pub fn Site.welcome(edit self) {
  if @occupied_for is none { @occupied_for = 0 }
}

// The size of a heap of needles on the ground.
pub fn radius_of(mound: Mound) -> F32 { 7 + sqrt(F32(mound.needles)) * 1.6 }

// The drops of food for each resident.
pub fn stock_of(mound: Mound) -> F32 { F32(mound.food) / F32(max(mound.residents, 1)) }

pub fn wants_needles(mound: Mound) -> Bool { mound.needles < mound.residents * 4 }

const first_words: [Str; _] = [
  "Needle", "Bilberry", "Resin", "Fern", "Cone", "Moss", "Lichen", "Amber", "Cowberry", "Sorrel",
  "Heather", "Bracken", "Juniper", "Toadstool", "Thatch", "Twinflower", "Larch",
]

const last_words: [Str; _] = [
  "Hill", "End", "Green", "Rise", "Cross", "Heights", "Park", "Row", "Close", "Gardens", "Vale",
]

// The two lists' sizes have no common factor, so every pair is used before any comes round again.
pub fn name_for(serial: Serial) -> Text {
  number = Int(serial)
  "{first_words[number % first_words.size]} {last_words[number % last_words.size]}"
}
