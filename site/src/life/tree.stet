// A tree and its herd of aphids. A herd that ants tend grows until it has drained the tree, which
// then has to rest. That's what keeps the colony on the move.
import shading { Vec2, saturate }

// `richness` is the drops of honeydew that a full herd gives each second.
pub table Species | label: Str | full_height: F32 | richness: F32 {
  spruce          | "Spruce"   | 190.0            | 5.0
  pine            | "Pine"     | 200.0            | 3.0
  birch           | "Birch"    | 165.0            | 7.0
}

const seedling_growth: F32 = 0.12
const seconds_to_grow: F32 = 150
const seconds_to_drain: F32 = 150
const seconds_to_recover: F32 = 480
pub const seconds_to_rot: F32 = 140
const wild_herd: F32 = 0.2
const most_honeydew: F32 = 12

// `growth`, `aphids`, `sap`, `care`, `bloom` and `shade` all run from 0.0 to 1.0.
pub data Tree {
  at: Vec2,
  species: Species,
  growth: F32 = seedling_growth,
  aphids: F32 = 0,
  sap: F32 = 1,
  is_resting: Bool = false,
  honeydew: F32 = 0,
  care: F32 = 0,   // How well ants have tended the herd lately.
  bloom: F32 = 0,  // What's left of the viewer's encouragement.
  shade: F32 = 0,  // This lags behind the tree, as the plants under it take time to change.
  felled_for: F32? = none,
}

pub fn Tree.is_standing(self) -> Bool { @felled_for is none }

pub fn Tree.height(self) -> F32 { @species.full_height * (0.1 + @growth * 0.9) }

// The drops of honeydew that its herd gives each second.
pub fn Tree.output(self) -> F32 { @aphids * @species.richness * (1 + @bloom) }

// The drops that it could give each second if ants tended it, and for how long, as one score.
pub fn Tree.promise(self) -> F32 {
  if not @is_standing() or @is_resting { return 0 }
  @growth * @sap * @species.richness * (1 + @bloom * 5)
}

pub fn Tree.step(edit self, seconds: F32) {
  @shade += ((if @is_standing() { @growth } else { 0 }) - @shade) * seconds * 0.15
  if @felled_for is some(time) {
    @felled_for = time + seconds
    return
  }

  @growth = saturate(@growth + seconds / seconds_to_grow)
  @care *= 1 - seconds * 0.08
  @bloom = saturate(@bloom - seconds / seconds_to_drain)
  @aphids += (@herd_limit() - @aphids) * seconds * 0.08
  @honeydew = min(@honeydew + @output() * seconds, most_honeydew)
  @spend_sap(seconds)
}

fn Tree.herd_limit(self) -> F32 {
  if @is_resting { 0 } else { @growth * max(wild_herd, saturate(@care + @bloom * 2)) }
}

// A tree can feed a wild herd for ever.
fn Tree.spend_sap(edit self, seconds: F32) {
  change = if @is_resting {
    1 / seconds_to_recover
  } else {
    (wild_herd - @aphids) / seconds_to_drain
  }

  @sap = saturate(@sap + change * seconds)
  if @sap == 0 { @is_resting = true }
  if @sap == 1 { @is_resting = false }
}

// An ant strokes the aphids, and this returns whether they had a drop for her.
pub fn Tree.milk(edit self) -> Bool {
  @care = saturate(@care + 0.06)
  has_drop = @honeydew >= 1
  if has_drop { @honeydew -= 1 }
  has_drop
}

pub fn Tree.encourage(edit self) {
  if not @is_standing() { return }
  (@sap, @is_resting, @bloom) = (1, false, 1)
  @aphids = max(@aphids, @growth * 0.8)
}

pub fn Tree.fell(edit self) {
  if not @is_standing() { return }
  (@felled_for, @aphids, @honeydew, @bloom) = (0, 0, 0, 0)
}
