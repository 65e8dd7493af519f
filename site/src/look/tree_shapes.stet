// Builds each tree out of a few flat pieces, which foliage.stet then colors in.
import shading { Quad, Rgb, Vec2, direction, mix, saturate, sin, smoothstep, srgb, vec2 }
import ../life/tree { Tree, seconds_to_rot }
import ./shapes { dice }

pub type Kind = bark | birch_bark | bough | tuft | leaves

// `quad` is measured from the tree's foot, with y running down. `sparkle` is how much honeydew
// there is on it.
pub data Piece { kind: Kind, quad: Quad, color: Rgb, seed: F32, opacity: F32 = 1, sparkle: F32 = 0 }

const drained = srgb(0xb08a3a)
const seconds_to_fall: F32 = 2.2

// The pieces of a tree, from back to front, beginning with its trunk. `age` is how much later it is
// than the tree's last step.
pub fn pieces_of(tree: Tree, time: F32, age: F32) -> List<Piece> {
  seed = (tree.at.x * 7 + tree.at.y * 131).to_int_clamped()
  var pieces = match tree.species {
    :spruce => spruce(tree.height(), seed)
    :pine => pine(tree.height(), seed)
    :birch => birch(tree.height(), seed)
  }

  for edit piece in pieces {
    if not piece.is_wood() { piece.show_health(tree, time) }
  }

  if tree.felled_for is some(since) { topple(edit pieces, since + age, dice(seed).x) }
  pieces
}

pub fn Piece.is_wood(self) -> Bool { @kind is :bark | :birch_bark }

// Foliage yellows as its tree is drained, glitters with honeydew, and sways in the wind.
fn Piece.show_health(edit self, tree: Tree, time: F32) {
  tiredness = if tree.is_resting {
    smoothstep(1, 0.3, tree.sap)
  } else {
    smoothstep(0.35, 0, tree.sap)
  }

  @color = @color.mix(drained * (0.5 + @color.g * 1.5), tiredness * (0.35 + @seed * 0.5))
  @sparkle = saturate(smoothstep(0.25, 1, tree.aphids) * 0.6 + tree.bloom)
  gust = sin(time * 0.8 - tree.at.x * 0.006) + sin(time * 1.9 + @seed * 20) * 0.35
  @quad.center.x -= @quad.center.y * gust * 0.012
}

// The tree tips over, faster and faster. Its foliage withers first, and then the log rots away.
fn topple(edit pieces: List<Piece>, seconds: F32, roll: F32) {
  fallen = saturate(seconds / seconds_to_fall).powi(3)
  turn = direction(fallen * (if roll < 0.5 { -1.5 - roll * 0.8 } else { 1.1 + roll * 0.8 }))
  for edit piece in pieces {
    Quad { center, across, down } = piece.quad
    piece.quad = Quad {
      center: center.rotate(turn) + vec2(turn.y * 9, -3 * fallen),
      across: across.rotate(turn),
      down: down.rotate(turn),
    }

    if piece.is_wood() {
      piece.color = piece.color.mix(srgb(0x5d6a38), smoothstep(20, seconds_to_rot, seconds))
      piece.opacity = smoothstep(seconds_to_rot, seconds_to_rot - 50, seconds)
    } else {
      piece.color = piece.color.mix(srgb(0x9a5a28), smoothstep(2, 7, seconds))
      piece.opacity = smoothstep(10, 4, seconds + piece.seed * 3)
    }
  }

  pieces.retain(piece => piece.opacity > 0)
}

fn spruce(height: F32, seed: Int) -> List<Piece> {
  var pieces: List<Piece> = [
    limb(:bark, srgb(0x6b5240), Vec2.zero(), vec2(0, -0.8 * height), 0.034 * height),
  ]
  for tier in 0..8 {
    (roll, up) = (dice(seed + tier), F32(tier) / 7)
    center = vec2((roll.x - 0.5) * 0.02, -mix(0.42, 0.93, up.pow(0.9))) * height
    size = vec2(mix(0.27, 0.07, up) * (0.92 + roll.y * 0.16), mix(0.12, 0.085, up)) * height
    color = srgb(0x23503c).mix(srgb(0x44784a), up * 0.7 + dice(seed).z * 0.3)
    pieces.push(clump(:bough, color, center, size, roll.z))
  }

  pieces
}

fn pine(height: F32, seed: Int) -> List<Piece> {
  top = vec2((dice(seed).y - 0.5) * 0.14, -0.88) * height
  bark = srgb(0xb0683a)
  var pieces: List<Piece> = [limb(:bark, bark, Vec2.zero(), top, 0.032 * height)]
  for k in 0..9 {
    (roll, up) = (dice(seed + k), F32(k) / 8)
    spread = (F32(k % 2) * 2 - 1) * (1 - up * up) * (0.09 + roll.x * 0.11)
    center = top * mix(0.7, 1.04, up) + vec2(spread * height, 0)
    color = srgb(0x2f5f48).mix(srgb(0x5f8f52), up * 0.7 + roll.y * 0.3)
    pieces.insert(1, limb(:bark, bark, top * mix(0.58, 0.95, up), center, 0.01 * height))
    pieces.push(clump(:tuft, color, center, vec2(0.13 + roll.y * 0.04, 0.075) * height, roll.z))
  }

  pieces
}

fn birch(height: F32, seed: Int) -> List<Piece> {
  top = vec2((dice(seed).y - 0.5) * 0.2, -0.85) * height
  bark = srgb(0xe8e4d6)
  var pieces: List<Piece> = [limb(:birch_bark, bark, Vec2.zero(), top, 0.032 * height)]
  for k in 0..12 {
    (roll, up) = (dice(seed + k), F32(k) / 11)
    spread = sin(F32(k) * 2.4) * (0.21 - up * up * 0.16)
    center = top * mix(0.6, 1.08, up) + vec2(spread * height, 0)
    color = srgb(0x5c9238).mix(srgb(0xb2cf58), up * 0.6 + roll.y * 0.4)
    if k < 5 {
      pieces.insert(1, limb(:birch_bark, bark, top * mix(0.4, 0.9, up), center, 0.009 * height))
    }

    pieces.push(
      clump(:leaves, color, center, vec2(0.13, 0.135) * (height * (0.85 + roll.x * 0.3)), roll.z)
    )
  }

  pieces
}

fn limb(kind: Kind, color: Rgb, from: Vec2, to: Vec2, radius: F32) -> Piece {
  down = (from - to) / 2
  across = down.perpendicular().normalize_or_zero() * (radius * -1.8)
  Piece { kind, quad: Quad { center: from.mix(to, 0.48), across, down }, color, seed: radius }
}

fn clump(kind: Kind, color: Rgb, center: Vec2, radii: Vec2, seed: F32) -> Piece {
  Piece {
    kind,
    quad: Quad { center, across: vec2(radii.x, 0), down: vec2(0, radii.y) },
    color,
    seed,
  }
}
