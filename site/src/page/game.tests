import shading { vec2 }
import ../life/forest { Forest }
import ../life/land
import ../look/foliage
import ../look/trees

test "the world keeps to the chosen pace whatever the frame rate, and stands still while paused" {
  speed = each(0, 1, 4, 12)
  frames_a_second = each(4, 64)
  var game = Game { world: World.new(1) }
  for _ in 0..frames_a_second * 5 { game.advance(1 / F32(frames_a_second), speed) }

  // A little more, so that rounding can't leave the last step undone.
  game.advance(0.001, speed)
  expect game.world.steps == speed * 50
}

const columns = 1200
const rows = 750
const cell_size: F32 = 2

fn place_of(column: Int, row: Int) -> Vec2 { vec2(F32(column), F32(row)) * cell_size }

// Paints the standing trees with the scene's own pieces and shaders, in the scene's order, and
// gives the tree that shows in each cell.
fn paint(game: Game) -> List<Size?> {
  (light, all) = (sky.Sky.new(game.time, 0.5), game.world.habitat.forest.trees)
  var owners = List<(Vec2, Size)>(), picture = List<Size?>.filled(columns * rows, none)
  for index, tree in all {
    alone = trees.woods_of(Forest { trees: [tree] }, light, 0)
    for piece in alone.trunks + alone.crowns { owners.push((piece.quad.center, index)) }
  }

  woods = trees.woods_of(Forest { trees: all.filter(tree => tree.is_standing()) }, light, 0)
  for piece in woods.trunks + woods.crowns {
    (center, across, down) = (piece.quad.center, piece.quad.across, piece.quad.down)
    owner = owners.first_where(((at, _)) => at == center)?.1
    reach = across.map(shading.abs) + down.map(shading.abs)
    (from, to) = ((center - reach) / cell_size, (center + reach) / cell_size)
    for row in from.y.to_int_clamped(0, rows)..(to.y + 1).to_int_clamped(0, rows) {
      for column in from.x.to_int_clamped(0, columns)..(to.x + 1).to_int_clamped(0, columns) {
        offset = place_of(column, row) - center
        at = vec2(offset.dot(across) / across.dot(across), offset.dot(down) / down.dot(down))
        if max(at.x.abs(), at.y.abs()) > 1 { continue }
        opacity = foliage.color_at(piece, (at + vec2(1, 1)) / 2, light)?.a else 0
        if opacity > 0.5 { picture[row * columns + column] = owner }
      }
    }
  }

  picture
}

// Where no tree is drawn, a mound takes the tap, and otherwise a tree that's close enough does.
fn tree_for_bare_place(game: Game, at: Vec2) -> Size? {
  if game.world.habitat.mound_under(at) is not none { return none }
  tapping.tree_just_missed(game.world.habitat.forest, at)
}

// How far a tree's outline may be from what's drawn. README.md gives this.
const outline_limit: F32 = 8

fn is_drawn_near(picture: [Size?], column: Int, row: Int, tree: Size?) -> Bool {
  for y in max(row - 6, 0)..min(row + 7, rows) {
    for x in max(column - 6, 0)..min(column + 7, columns) {
      is_near = land.distance(place_of(x, y), place_of(column, row)) <= outline_limit
      if is_near and picture[y * columns + x] == tree { return true }
    }
  }

  false
}

test "all over a forest, Fell and Aphids are aimed at the standing tree that's drawn in front" {
  set_time_limit(10m)
  (seed, tool) = each((1, Tool.axe), (2, Tool.aphids), (3, Tool.axe))
  var game = Game.new(seed)

  // This leaves logs and seedlings among the grown trees, and moves the wind on.
  for k in 0..40 {
    at = vec2(F32(k * 53 + 150), F32(k * 370 % 1200 + 180))
    outcome = game.aim(if k % 4 == 0 { :axe } else { :seedling }, at)
    if outcome is :use_tool(job) { game.use_tool(job) }
  }

  game.advance(F32(seed) * 3, 1)
  picture = paint(game)
  var drawn = 0, exact = 0
  for row in 0..rows {
    for column in row % 3..columns by 3 {
      (at, shown) = (place_of(column, row), picture[row * columns + column])
      aimed = game.aim(tool, at).tree()
      if shown is not none { drawn += 1 }
      if shown is not none and aimed == shown { exact += 1 }

      is_as_bare =
        aimed == tree_for_bare_place(game, at) and is_drawn_near(picture, column, row, none)
      expect is_as_bare or (aimed is not none and is_drawn_near(picture, column, row, aimed))
    }
  }

  expect drawn > 20_000 and F64(exact) / F64(drawn) > 0.995
}
