// The piece of forest that the world covers. Places are measured from its top left corner, in units
// of which an ant is about nine long.
import math { tau }
import random { Rng }
import shading { Vec2, direction, mix, vec2 }

pub const extent: Vec2 = vec2(2400, 1500)

// Trees are drawn upright, so the top edge needs more room than the others.
const top_left: Vec2 = vec2(70, 170)
const bottom_right: Vec2 = vec2(2330, 1400)

// Whether a tree or a mound may stand here.
pub fn is_inland(at: Vec2) -> Bool {
  top_left.x <= at.x <= bottom_right.x and top_left.y <= at.y <= bottom_right.y
}

pub fn distance(from: Vec2, to: Vec2) -> F32 { (to - from).length() }

pub fn random_between(edit rng: Rng, low: F32, high: F32) -> F32 {
  mix(low, high, F32(rng.float()))
}

// A random place whose distance from `center` is between `near` and `far`.
pub fn random_around(edit rng: Rng, center: Vec2, near: F32, far: F32) -> Vec2 {
  center + direction(random_between(edit rng, 0, tau)) * random_between(edit rng, near, far)
}
