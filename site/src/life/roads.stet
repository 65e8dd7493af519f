// Roads, which nobody plans. Every footstep marks the ground, and ants veer toward marked ground,
// so their paths draw together.
import shading { Vec2, clamp, noise, saturate, vec2 }
import ./land

pub const columns = 400
pub const rows = 250
const cell_size: F32 = land.extent.x / F32(columns)

const traffic_seconds: F32 = 12
const wear_seconds: F32 = 500

// `traffic` is the scent of recent footsteps. `wear` is bare earth, which takes many minutes to
// grow over, and runs from 0.0 to 1.0. `ease` is the lie of the land, and never changes.
pub data Patch { traffic: F32 = 0, wear: F32 = 0, ease: F32 }

// The patches come in rows from the top.
pub type Roads { pub readonly patches: List<Patch> } where patches.size == columns * rows

pub fn Roads.new() -> Roads {
  Roads {
    patches: List.filled_by(columns * rows, k => Patch {
      ease: noise(vec2(F32(k % columns), F32(k / columns)) / 11),
    }),
  }
}

// Past the edge of the land, this gives the nearest patch inside it.
fn index_of(at: Vec2) -> Size {
  (at.y / cell_size).to_int_clamped(0, rows - 1) * columns
    + (at.x / cell_size).to_int_clamped(0, columns - 1)
}

pub fn Roads.patch_at(self, at: Vec2) -> Patch { @patches[index_of(at)] }

pub fn Roads.tread(edit self, at: Vec2, seconds: F32) { @patches[index_of(at)].traffic += seconds }

// Scent fades, busy ground wears down, and quiet ground grows over.
pub fn Roads.weather(edit self, seconds: F32) {
  for edit patch in @patches {
    trampling = max(patch.traffic - 0.25, 0) * 0.03
    patch.wear =
      saturate(patch.wear + (trampling * (1 - patch.wear) - patch.wear / wear_seconds) * seconds)
    patch.traffic *= 1 - seconds / traffic_seconds
  }
}

// The scent's pull levels off, so that a busy road widens and doesn't trap everyone who crosses it.
fn Roads.comfort(self, at: Vec2) -> F32 {
  patch = @patch_at(at)
  patch.traffic / (patch.traffic + 0.7) * 0.9 + patch.wear * 0.25 + patch.ease * 2.6
}

// The way that an ant would like to go. The pull to one side is always weaker than the pull toward
// her goal, so she gets there in the end.
pub fn Roads.steer(self, at: Vec2, heading: Vec2, goal: Vec2) -> Vec2 {
  (ahead, side) = (at + heading * 9, heading.perpendicular())
  pull = clamp(@comfort(ahead + side * 8) - @comfort(ahead - side * 8), -0.75, 0.75)
  (goal - at).normalize_or_zero() + side * (pull * saturate(land.distance(at, goal) / 50))
}
