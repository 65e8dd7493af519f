// Small formulas that the shaders share. Distances to a shape are negative inside it.
import shading { Rgb, Rgba, Vec2, Vec3, noise, random, saturate, vec2, vec3 }

pub fn to_segment(at: Vec2, from: Vec2, to: Vec2) -> F32 {
  along = saturate((at - from).dot(to - from) / max((to - from).length_squared(), 0.0001))
  (at - from.mix(to, along)).length()
}

// This is only exact for a circle, but it's close enough near the edge.
pub fn to_oval(at: Vec2, radii: Vec2) -> F32 { ((at / radii).length() - 1) * min(radii.x, radii.y) }

// Paints on a premultiplied color.
pub fn over(under: Rgba, paint: Rgb, coverage: F32) -> Rgba { under.mix(paint.opaque(), coverage) }

// Noise at two scales. The finer one is turned, which hides the grid that both are made on.
pub fn mottle(at: Vec2) -> F32 { noise(at) * 0.65 + noise(at.rotate(vec2(2.1, 1.6))) * 0.35 }

// Three random numbers from 0.0 to 1.0, which are always the same for the same seed.
pub fn dice(seed: Int) -> Vec3 {
  vec3(random(seed *% 3), random(seed *% 3 +% 1), random(seed *% 3 +% 2))
}

// The same for the square of a unit grid that a point is in, worked out in floats, which are much
// quicker than Ints on a GPU.
pub fn dice_at(at: Vec2) -> Vec3 {
  cell = at.map(shading.floor)
  first = (vec3(cell.x, cell.y, cell.x) * vec3(0.1031, 0.103, 0.0973)).map(shading.fract)
  mixed =
    first + vec3(1, 1, 1) * first.dot(vec3(first.y, first.x, first.z) + vec3(33.33, 33.33, 33.33))
  (
    vec3(mixed.x + mixed.y, mixed.x + mixed.z, mixed.y + mixed.z) * vec3(mixed.z, mixed.y, mixed.x)
  ).map(shading.fract)
}

// A point's offset from the center of its square of a unit grid.
pub fn within_cell(at: Vec2) -> Vec2 { at.map(shading.fract) - vec2(0.5, 0.5) }

// Fallen needles, one to each square of a unit grid. This gives how much of a pixel the needle
// covers, and a random number for its color. `blur` is the pixel's width.
pub fn needle_at(at: Vec2, blur: F32) -> (F32, F32) {
  roll = dice_at(at)
  half = shading.direction(roll.x * 6.28) * 0.4
  offset = within_cell(at) + vec2(roll.y - 0.5, roll.z - 0.5) * 0.14
  (shading.smoothstep(0.04 + blur, 0.04 - blur, to_segment(offset, half * -1, half)), roll.y)
}
