// How to recognize each kind of thing in the picture.
import shading { Vec2, vec2 }
import test_tabs { TestColor }
import ./life/colony
import ./life/forest
import ./life/land { distance }
import ./life/tree { Species, Tree }
import ./look/ants { Figure }
import ./look/mounds
import ./look/plants { Plant }
import ./look/sky { Sky }
import ./look/tree_shapes
import ./viewing { Viewing, brightness }

pub fn expect_pale_roads(page: Viewing) {
  roads = page.world.habitat.roads
  busy = page.open_ground().filter(at => roads.patch_at(at).traffic > 1.5)
  untrodden = page.open_ground().filter(at => roads.patch_at(at).wear == 0)
  expect page.average_brightness(busy) > page.average_brightness(untrodden) + 30
}

pub fn expect_brown_mounds(page: Viewing) {
  domes = mounds.domes_of(page.world.habitat)
    .filter(dome => dome.radius > 25 and page.is_in_plain_view(dome.at))
  expect domes.size >= 2
  for dome in domes {
    colors = page.colors_around(dome.at, dome.radius * 0.5, steps: 8)
    expect colors.count(color => color.r > color.g * 5 / 4 and color.r > color.b * 7 / 4) >= 6
  }
}

// The ants in plain view who have no other drawn on top of them, and aren't on a mound.
pub fn uncovered_ants(page: Viewing, chosen: colony.MoundId? = none) -> List<Figure> {
  figures = ants.figures_of(page.world, 0, chosen).walking
  var found = List<Figure>()
  for k, ant in figures {
    is_covered = figures[k + 1..].any(other => distance(other.at, ant.at) < 11)
    is_on_mound = page.world.habitat.mounds_near(ant.at, 55) > 0
    if page.is_in_plain_view(ant.at) and not is_covered and not is_on_mound { found.push(ant) }
  }

  found
}

// The color at a point of an ant's body, where x is forward from her waist.
fn color_on(page: Viewing, ant: Figure, x: F32) -> TestColor {
  page.color_at(ant.at + ant.heading * (x * ant.size))
}

pub fn expect_dark_and_amber_gasters(page: Viewing) {
  empty = uncovered_ants(page).filter(ant => ant.load == :nothing)
  full = uncovered_ants(page).filter(ant => ant.load == :food)
  expect empty.size >= 5 and full.size >= 3
  for ant in empty[..5] { expect brightness(color_on(page, ant, -3)) < 80 }
  for ant in full[..3] { expect is_amber(color_on(page, ant, -3.7)) }
}

fn is_amber(color: TestColor) -> Bool { color.r > 200 and color.r > color.b + 120 }

pub fn expect_settlers_with_needles(page: Viewing) {
  settlers = uncovered_ants(page).filter(ant => ant.is_settler)
  expect settlers.size >= 3

  // A needle is thinner than a pixel, so this looks across it.
  across: [F32; 3] = [3.6, 4.4, 5.2]
  expect settlers.all(ant => across.any(x => is_mint(color_on(page, ant, x))))
}

fn is_mint(color: TestColor) -> Bool { color.b > 120 and color.g > color.r }

// Of the grown trees that no other stands in front of, the one with the fewest ants on it.
pub fn tree_in_view(page: Viewing, species: Species) -> Tree {
  trees = page.world.habitat.forest.trees
  candidates = trees.filter(tree => {
    tree.species == species
      and tree.growth == 1
      and page.is_in_window(tree.at - vec2(50, 0))
      and page.is_in_window(tree.at + vec2(50, -200))
      and not trees.any(
        other => (other.at.x - tree.at.x).abs() < 60 and 0 < other.at.y - tree.at.y < 200
      )
  })

  candidates.min_by(tree => tree.care) else panic("no such tree is in view")
}

pub fn crown_colors(page: Viewing, tree: Tree) -> List<TestColor> {
  List.filled_by(6, k => page.color_at(tree.at + vec2(F32(k) * 0.03 - 0.08, -0.72) * tree.height()))
}

fn trunk_colors(page: Viewing, tree: Tree) -> List<TestColor> {
  List.filled_by(8, k => page.color_at(tree.at - vec2(0, F32(14 + k * 4))))
}

pub fn is_spruce_green(color: TestColor) -> Bool { color.r < color.b < color.g }

pub fn expect_three_kinds_of_tree(page: Viewing) {
  expect crown_colors(page, tree_in_view(page, :spruce)).count(is_spruce_green) >= 5
  expect trunk_colors(page, tree_in_view(page, :pine)).count(color => color.r > color.g * 3 / 2)
    >= 4
  expect trunk_colors(page, tree_in_view(page, :birch)).count(color => color.b > 150) >= 3
}

pub fn expect_red_toadstools(page: Viewing) {
  toadstools = plants.sow().filter(plant => {
    plant.kind == :toadstool
      and plant.seed < 0.55
      and page.is_in_window(plant.at)
      and page.world.habitat.forest.sunlight(plant.at) < 0.22
  })

  caps = toadstools.map(plant => page.color_at(plant.at - vec2(0, plant.radius * 0.25)))

  // Most of them are behind the trees that shade them.
  expect caps.count(color => color.r > color.g * 3 / 2 + 20) >= 2
}

pub fn expect_ants_up_the_trunks(page: Viewing) {
  climbers = ants.figures_of(page.world, 0).climbing
    .filter(ant => ant.load == :food and page.is_in_window(ant.at))

  // Some are behind boughs, or behind each other.
  expect climbers.size >= 20
  expect climbers[..20].count(ant => is_amber(color_on(page, ant, -3.7))) >= 6
}

// Compares the ground where each crown's shadow should fall with the ground on the sun's side.
pub fn expect_shadows(page: Viewing) {
  shadow = Sky.new(0, 1).shadow
  expect brightness_by_trees(page, shadow)
    < brightness_by_trees(page, shadow * vec2(-1, 1)) * 9 / 10
}

// Roads are left out, since they're pale even in shadow.
fn brightness_by_trees(page: Viewing, shadow: Vec2) -> Int {
  habitat = page.world.habitat
  places = habitat.forest.trees
    .flat_map(
      tree => List.filled_by(12, k => tree.at + shadow * (tree.height() * (0.62 + F32(k) * 0.025)))
    )
    .filter(
      at => page.is_in_plain_view(at)
        and habitat.roads.patch_at(at).wear == 0
        and habitat.mounds_near(at, 65) == 0
    )
  page.average_brightness(places)
}

// The full-grown plants of a kind that are in plain view, and clear of the roads and the mounds.
fn plants_in_view(page: Viewing, kind: plants.Kind) -> List<Plant> {
  habitat = page.world.habitat
  plants.sow().filter(plant => {
    plant.kind == kind
      and page.is_in_plain_view(plant.at)
      and kind.least_sun <= habitat.forest.sunlight(plant.at) <= kind.most_sun
      and habitat.roads.patch_at(plant.at).wear < 0.1
      and habitat.mounds_near(plant.at, 65) == 0
  })
}

// Whether most of the plants of a kind have this color at `least` of 49 points over their middles.
fn are_colored(
  page: Viewing,
  kind: plants.Kind,
  least: Int,
  is_right: fn(TestColor) -> Bool,
) -> Bool {
  found = plants_in_view(page, kind)
  expect found.size >= 3
  colored = found.count(plant => {
    colors = List.filled_by(49, k => {
      page.color_at(plant.at + vec2(F32(k % 7) - 3, F32(k / 7) - 3) * (plant.radius * 0.15))
    })

    colors.count(is_right) >= least
  })

  colored * 2 > found.size
}

pub fn expect_ferns_bilberries_and_stones(page: Viewing) {
  expect are_colored(page, :fern, 3, color => color.g > 130 and color.g > color.r * 5 / 4)
  expect are_colored(page, :bilberry, 1, color => color.b > color.r + 20)
  expect are_colored(page, :stone, 10, color => color.b > color.g * 3 / 4)
}

// Grass is as green as the meadow, but its blades make stripes.
pub fn expect_grass(page: Viewing, clearing: Vec2) {
  tufts = plants.sow().filter(plant => plant.kind == :grass and distance(plant.at, clearing) < 100)
  striped = tufts.count(tuft => {
    row = List.filled_by(13, k => page.color_at(tuft.at + vec2(F32(k) - 6, 0) * 1.25).g)
    List.filled_by(12, k => (row[k + 1] - row[k]).abs()).sum() > 12 * 7
  })

  expect striped * 2 > tufts.size
}

// Each tree that stood in a clearing now lies across it, brown or white on the green.
pub fn expect_logs(page: Viewing, clearing: Vec2, seconds: F32) {
  places = page.world.habitat.forest.trees
    .filter(tree => distance(tree.at, clearing) < forest.clearing_radius)
    .flat_map(tree => {
      log = tree_shapes.pieces_of(Tree { ..tree, felled_for: seconds }, 0, 0)[0].quad
      List.filled_by(8, k => tree.at + log.center + log.down * (F32(k) * 0.1))
    })
    .filter(at => page.is_in_window(at))
  colors = places.map(at => page.color_at(at))
  expect colors.size >= 16
  expect colors.count(color => color.r >= color.g or color.b > 150) * 3 > colors.size * 2
}

// How hazy it is where a clearing's sunbeams pass over the trees beyond its rim. This goes by blue,
// of which the forest has little.
pub fn haze_beyond(page: Viewing, clearing: Vec2, time: F32) -> Int {
  middle = clearing - vec2(Sky.new(time, 1).shadow.x * 170, 250) * 0.9
  List.filled_by(21, k => page.color_at(middle + vec2(F32(k - 10) * 10, 0)).b).sum() / 21
}
