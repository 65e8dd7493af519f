// Stands the trees on the land, and lays their shadows across it.
import gpu
import graphics { RenderPass }
import shading { Quad, Vec2, rgba, smoothstep, vec2 }
import ../life/forest { Forest }
import ../life/tree { Tree }
import ./foliage
import ./sky { Sky }
import ./tree_shapes { Piece }

// Ants climb in front of the trunks and behind the crowns, so those are drawn separately.
pub data Woods { trunks: List<Piece> = [], crowns: List<Piece> = [], shadows: List<Piece> = [] }

// `age` is how much later it is than the forest's last step.
pub fn woods_of(forest: Forest, sky: Sky, age: F32) -> Woods {
  var woods = Woods {}
  for tree in forest.trees.sorted_by(tree => tree.at.y) {
    for k, piece in tree_shapes.pieces_of(tree, sky.time, age) {
      woods.shadows.push(Piece { ..piece, quad: shadow_of(piece.quad, tree, sky, age) })
      edit layer = if k == 0 { woods.trunks } else { woods.crowns }
      layer.push(Piece {
        ..piece,
        quad: Quad { ..piece.quad, center: tree.at + piece.quad.center },
      })
    }
  }

  woods
}

// The standing tree that's drawn in front at a place. As above, every crown is in front of every
// trunk, and otherwise it's the tree whose foot is lowest.
pub fn tree_at(forest: Forest, time: F32, at: Vec2) -> Size? {
  var found: Size? = none, front = (false, F32(0))
  for index, tree in forest.trees {
    offset = at - tree.at
    is_in_reach = offset.length() < tree.height() * 1.2
    if not tree.is_standing() or not is_in_reach { continue }
    pieces = tree_shapes.pieces_of(tree, time, 0)
    k = pieces.find_last_where(piece => foliage.is_within(piece, on_quad(piece.quad, offset)))
      else continue
    is_crown = k > 0
    if (is_crown, tree.at.y) >= front { (found, front) = (index, (is_crown, tree.at.y)) }
  }

  found
}

// Where a place is on a rectangle, which runs from (-1, -1) to (1, 1).
fn on_quad(quad: Quad, at: Vec2) -> Vec2 {
  Quad { center, across, down } = quad
  offset = at - center
  vec2(offset.dot(across) / across.length_squared(), offset.dot(down) / down.length_squared())
}

// A shadow is the tree turned to point away from the sun. As the tree falls, the two come together.
fn shadow_of(quad: Quad, tree: Tree, sky: Sky, age: F32) -> Quad {
  fallen = if tree.felled_for is some(since) { smoothstep(0.5, 2.2, since + age) } else { 0 }
  (right, down) = (
    sky.shadow.perpendicular().normalize_or_zero().mix(vec2(1, 0), fallen),
    (sky.shadow * -1).mix(vec2(0, 1), fallen),
  )
  Quad {
    center: tree.at + right * quad.center.x + down * quad.center.y + vec2(0, 4 * fallen),
    across: right * quad.across.x + down * quad.across.y,
    down: right * quad.down.x + down * quad.down.y,
  }
}

pub fn draw(edit pass: RenderPass, pieces: [Piece], sky: Sky) {
  pass.draw_quads(
    gpu.Buffer.of(pieces),
    :alpha,
    piece => piece.quad,
    (pixel, piece) => foliage.color_at(piece, pixel.uv, sky),
  )
}

// Draws on the red channel of the map of cover.
pub fn draw_shadows(edit pass: RenderPass, pieces: [Piece]) {
  pass.draw_quads(
    gpu.Buffer.of(pieces),
    :max,
    piece => piece.quad,
    (pixel, piece) => rgba(foliage.shadow_at(piece, pixel.uv), 0, 0, 0),
  )
}
