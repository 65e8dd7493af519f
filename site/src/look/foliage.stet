// The shaders for the pieces of a tree. In each, `at` runs from (-1, -1) to (1, 1) across the
// piece.
import shading { Rgb, Rgba, Vec2, fract, noise, saturate, sin, smoothstep, srgb, vec2 }
import ./shapes { dice_at, mottle, to_oval, within_cell }
import ./sky { Sky }
import ./tree_shapes { Piece }

// What a piece looks like at one point, before it's lit. `outside` is the distance to its edge, and
// `exposure` is how much of the sun reaches it.
data Surface { outside: F32, color: Rgb, exposure: F32 }

pub fn color_at(piece: Piece, uv: Vec2, sky: Sky) -> Rgba? {
  at = uv * 2 - vec2(1, 1)
  surface = surface_of(piece, at, sky)
  covered = sky.coverage(surface.outside) * piece.opacity
  if covered == 0 { return none }
  (surface.color * sky.light(surface.exposure) + honeydew(piece, at, sky)).with_alpha(covered)
}

// How much sun a piece blocks. Shadows are soft, so a rough outline will do.
pub fn shadow_at(piece: Piece, uv: Vec2) -> F32 {
  at = uv * 2 - vec2(1, 1)
  outline = match piece.kind {
    :bark | :birch_bark => at.x.abs() * 1.1
    :bough => max(at.x.abs() * 1.6 - at.y * 0.7, at.y)
    :tuft | :leaves => at.length() + noise(at * 3 + vec2(piece.seed * 40, 0)) * 0.5 - 0.15
  }

  smoothstep(1, 0.6, outline) * piece.opacity
}

// Whether a point is within a piece's outline, for aiming a tool. It goes through the middle of a
// ragged edge, and has no gaps between leaves.
pub fn is_within(piece: Piece, at: Vec2) -> Bool {
  drop = (at.y + 1) / 2
  at.x.abs() <= 1 and at.y.abs() <= 1 and match piece.kind {
    :bark | :birch_bark => at.x.abs() < trunk_width(at.y)
    :bough => at.x.abs() < drop.pow(1.25) * 1.3 and drop < 0.84 - at.x * at.x * 0.2
    :tuft => domed(at).length() < 0.8
    :leaves => at.length() < 0.85
  }
}

fn surface_of(piece: Piece, at: Vec2, sky: Sky) -> Surface {
  match piece.kind {
    :bark | :birch_bark => wood(piece, at, sky)
    :bough => bough(piece, at, sky)
    :tuft => tuft(piece, at, sky)
    :leaves => leaves(piece, at, sky)
  }
}

fn size_of(piece: Piece) -> Vec2 { vec2(piece.quad.across.length(), piece.quad.down.length()) }

// How far a point is toward the sun's side of a round thing.
fn sunward(at: Vec2, sky: Sky) -> F32 { at.dot(vec2(-sky.shadow.x, -0.8).normalize_or_zero()) }

// A trunk tapers toward its top, and flares into roots at its foot.
fn trunk_width(down: F32) -> F32 { 0.42 + down * 0.16 + smoothstep(0.8, 1, down).powi(2) * 0.4 }

fn wood(piece: Piece, at: Vec2, sky: Sky) -> Surface {
  size = size_of(piece)
  half_width = trunk_width(at.y)
  across = at.x / half_width
  foot = (at.y - 1) * size.y + across * across * size.x * 0.35
  on_bark = at * size + vec2(piece.seed * 40, 0)
  marks = if piece.kind == :birch_bark {
    1
      - smoothstep(0.62, 0.72, noise(on_bark * vec2(0.2, 0.5)) + smoothstep(0.6, 1, at.y) * 0.25)
        * 0.9
  } else {
    (0.55 + mottle(on_bark * vec2(0.7, 0.16)) * 0.8) * (1 - smoothstep(0, 1, at.y) * 0.35)
  }

  Surface {
    outside: max((at.x.abs() - half_width) * size.x, foot),
    color: piece.color * (marks * (1 - across * across * 0.3)),
    exposure: saturate(0.4 - across * sky.shadow.x * 0.8),
  }
}

// A tier of spruce is a skirt of sprays that fan out from its top.
fn bough(piece: Piece, at: Vec2, sky: Sky) -> Surface {
  size = size_of(piece)
  drop = (at.y + 1) / 2
  fan = at.x / (drop + 0.25)
  spray = (fract(fan * (1.5 + size.x * 0.05) + piece.seed) - 0.5).abs() * 2
  needles = noise(vec2(fan * size.x * 0.5 + piece.seed * 50, drop * 7))
  hem = 0.98 - spray * 0.22 - needles * 0.12 - at.x * at.x * 0.2
  flank = at.x.abs() - drop.pow(1.25) * 1.3 + needles * 0.1 - 0.04
  Surface {
    outside: max(flank * size.x * 0.6, (drop - hem) * size.y * 2),
    color: piece.color * (0.35 + drop * drop * 1.2 + needles * 0.35 - spray * 0.2),
    exposure: saturate(0.25 + drop * 0.3 - fan * sky.shadow.x * 0.9),
  }
}

fn domed(at: Vec2) -> Vec2 { vec2(at.x, max(0.25 - at.y, (at.y - 0.25) * 2) * 0.8) }

// A pine's tuft is domed on top, flat underneath and bristly all round.
fn tuft(piece: Piece, at: Vec2, sky: Sky) -> Surface {
  size = size_of(piece)
  on_tuft = at * size + vec2(piece.seed * 90, 0)
  (lumps, bristles) = (noise(on_tuft / 7), noise(on_tuft * vec2(0.75, 0.45)))
  Surface {
    outside: (domed(at).length() - 1 + lumps * 0.25 + bristles * 0.22) * size.y * 0.5,
    color: piece.color * (0.65 + bristles * 0.5 - at.y * 0.35),
    exposure: saturate(0.3 + sunward(at, sky) * 0.6 + (lumps - 0.5) * 0.7),
  }
}

// A birch's crown is made of separate leaves, in three layers, which thin out toward its edge.
fn leaves(piece: Piece, at: Vec2, sky: Sky) -> Surface {
  on_crown = at * size_of(piece) + vec2(piece.seed * 90, 0)
  var surface = Surface { outside: 9, color: piece.color * 0.5, exposure: 0.2 }
  for turn in [vec2(0.13, 0.07), vec2(-0.05, 0.15), vec2(0.12, -0.11)] {
    (cell, roll) = (within_cell(on_crown.rotate(turn)), dice_at(on_crown.rotate(turn)))
    leaf_center = at - cell.rotate(vec2(turn.x, -turn.y)) / turn.length_squared() / size_of(piece)
    if leaf_center.length() > 0.9 - roll.z * 0.4 { continue }
    flutter = sin(sky.time * 3 + roll.y * 40) * 0.12
    outside = to_oval(cell.rotate(shading.direction(roll.x * 3 + flutter)), vec2(0.5, 0.34)) * 6.5
    surface.outside = min(surface.outside, outside)
    surface.color = surface.color.mix(piece.color * (0.65 + roll.y * 0.6), sky.coverage(outside))
    surface.exposure = shading.mix(
      surface.exposure,
      saturate(0.45 + sunward(leaf_center, sky) * 0.7 + flutter),
      sky.coverage(outside),
    )
  }

  surface
}

// Beads of honeydew, which catch the light one after another.
fn honeydew(piece: Piece, at: Vec2, sky: Sky) -> Rgb {
  cell = at * size_of(piece) / 9 + vec2(piece.seed * 50, 20)
  roll = dice_at(cell)
  bead = (within_cell(cell) + vec2(roll.x - 0.5, roll.y - 0.5) * 0.5).length() * 9
  glint = 0.5 + sin(sky.time * 2.2 + roll.x * 60).powi(8) * 2.5
  srgb(0xffb030)
    * (sky.coverage(bead - 1.2) * glint * saturate((piece.sparkle * 0.7 - roll.z) * 12))
}
