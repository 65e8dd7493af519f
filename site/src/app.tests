import shading { Vec2, direction, vec2 }
import test_tabs { BrowserTab, TestColor, css, open_blank_tab, open_tab, wait }
import ./life/land { distance }
import ./life/tree { Species, Tree }
import ./life/world { World }
import ./look/ants { Figure }
import ./look/mounds
import ./page/camera { Camera }

with test_tabs

const width = 960
const height = 600

// With reduced motion the page opens paused, so it shows just what `World.established(1)` holds.
fn open_still() -> BrowserTab {
  tab = open_blank_tab()
  tab.add_gpu()
  tab.set_reduced_motion(true)
  tab.resize(width, height)
  tab.set_gpu_drawing(false)
  tab.visit("/")
  redraw(tab)
  tab
}

// A test's GPU is slow, so it only draws when there's something to look at.
fn redraw(tab: BrowserTab) {
  wait(50ms)
  tab.set_gpu_drawing(true)
  wait(35ms)
  tab.set_gpu_drawing(false)
}

fn opening_camera(world: World) -> Camera { Camera.new(world.center(), width, height) }

fn color_of(tab: BrowserTab, camera: Camera, at: Vec2) -> TestColor {
  (x, y) = camera.to_window(at)
  tab.color_at(css("canvas"), x, y)
}

fn brightness(color: TestColor) -> Int { (color.r + color.g + color.b) / 3 }

// Places on a grid over the middle of the window.
fn places_in_view(camera: Camera) -> List<Vec2> {
  List.filled_by(120 * 70, k => camera.to_land(F64(120 + k % 120 * 6), F64(90 + k / 120 * 6)))
}

// The average brightness of ten of these places, spread through the list.
fn average_brightness(tab: BrowserTab, camera: Camera, places: [Vec2]) -> Int {
  expect places.size >= 10
  var sum = 0
  for k in 0..10 {
    sum += brightness(color_of(tab, camera, places[k * places.size / 10]))
  }

  sum / 10
}

test "busy roads are paler than the forest floor" {
  set_time_limit(2m)
  (tab, world) = (open_still(), World.established(1))
  camera = opening_camera(world)
  roads = world.habitat.roads
  busy = places_in_view(camera).filter(at => roads.patch_at(at).traffic > 2)
  untrodden = places_in_view(camera).filter(at => roads.patch_at(at).wear == 0)
  expect average_brightness(tab, camera, busy) > average_brightness(tab, camera, untrodden) + 30
}

// Whether a place is well inside the window, and isn't behind a tree.
fn is_in_plain_view(world: World, at: Vec2) -> Bool {
  (x, y) = opening_camera(world).to_window(at)
  is_hidden = world.habitat.forest.trees.any(
    tree => (at.x - tree.at.x).abs() < 65 and -10 < tree.at.y - at.y < tree.height() + 25
  )
  20 < x < F64(width - 20) and 20 < y < F64(height - 20) and not is_hidden
}

// The ants in plain view who have no other drawn on top of them, and aren't on a mound.
fn uncovered_ants(world: World) -> List<Figure> {
  figures = ants.figures_of(world, 0).walking
  var found = List<Figure>()
  for k, ant in figures {
    is_covered = figures[k + 1..].any(other => distance(other.at, ant.at) < 11)
    is_on_mound = world.habitat.mounds_near(ant.at, 55) > 0
    if is_in_plain_view(world, ant.at) and not is_covered and not is_on_mound { found.push(ant) }
  }

  found
}

// The color at a point of an ant's body, where x is forward from her waist.
fn color_on(tab: BrowserTab, camera: Camera, ant: Figure, x: F32) -> TestColor {
  color_of(tab, camera, ant.at + ant.heading * (x * ant.size))
}

test "an ant's gaster is dark when it's empty, and amber when it's full" {
  set_time_limit(2m)
  (tab, world) = (open_still(), World.established(1))
  camera = opening_camera(world)
  empty = uncovered_ants(world).filter(ant => ant.load == :nothing)
  full = uncovered_ants(world).filter(ant => ant.load == :food)
  expect empty.size >= 5 and full.size >= 3
  for ant in empty[..5] { expect brightness(color_on(tab, camera, ant, -3)) < 80 }
  for ant in full[..3] {
    color = color_on(tab, camera, ant, -3.7)
    expect color.r > 200 and color.r > color.b + 120
  }
}

fn is_mint(color: TestColor) -> Bool { color.b > 120 and color.g > color.r }

test "settlers are drawn with bright needles in their jaws" {
  set_time_limit(2m)
  (tab, world) = (open_still(), World.established(1))
  camera = opening_camera(world)
  settlers = uncovered_ants(world).filter(ant => ant.is_settler)
  expect settlers.size >= 3

  // A needle is thinner than a pixel, so this looks across it.
  across: [F32; 3] = [3.6, 4.4, 5.2]
  expect settlers.all(ant => across.any(x => is_mint(color_on(tab, camera, ant, x))))
}

test "each mound is a heap of brown thatch" {
  set_time_limit(2m)
  (tab, world) = (open_still(), World.established(1))
  camera = opening_camera(world)
  domes = mounds.domes_of(world.habitat)
    .filter(dome => dome.radius > 25 and is_in_plain_view(world, dome.at))
  expect domes.size >= 2
  for dome in domes {
    colors = List.filled_by(
      8,
      k => color_of(tab, camera, dome.at + direction(F32(k) * 0.8) * (dome.radius * 0.5)),
    )
    expect colors.count(color => color.r > color.g * 5 / 4 and color.r > color.b * 7 / 4) >= 6
  }
}

// A few colors from the middle of a tree's crown.
fn crown_colors(tab: BrowserTab, camera: Camera, tree: Tree) -> List<TestColor> {
  List.filled_by(
    6,
    k => color_of(tab, camera, tree.at + vec2(F32(k) * 0.03 - 0.08, -0.72) * tree.height()),
  )
}

fn trunk_colors(tab: BrowserTab, camera: Camera, tree: Tree) -> List<TestColor> {
  List.filled_by(8, k => color_of(tab, camera, tree.at - vec2(0, F32(14 + k * 4))))
}

// Of the grown trees that no other stands in front of, the one with the fewest ants on it.
fn tree_in_view(world: World, species: Species) -> Tree {
  trees = world.habitat.forest.trees
  camera = opening_camera(world)
  candidates = trees.filter(tree => {
    (x, y) = camera.to_window(tree.at)
    tree.species == species
      and tree.growth == 1
      and 60 < x < F64(width - 60)
      and 180 < y < F64(height - 10)
      and not trees.any(
        other => (other.at.x - tree.at.x).abs() < 60 and 0 < other.at.y - tree.at.y < 200
      )
  })

  candidates.min_by(tree => tree.care) else panic("no {species.name} is in view")
}

test "a spruce has a blue-green crown, a pine a red trunk and a birch a white one" {
  set_time_limit(2m)
  (tab, world) = (open_still(), World.established(1))
  camera = opening_camera(world)
  expect crown_colors(tab, camera, tree_in_view(world, :spruce))
      .count(color => color.b > color.r and color.g > color.b)
    >= 5

  pine = trunk_colors(tab, camera, tree_in_view(world, :pine))
  expect pine.count(color => color.r > color.g * 3 / 2) >= 4
  birch = trunk_colors(tab, camera, tree_in_view(world, :birch))
  expect birch.count(color => color.b > 150) >= 3
}

test "dragging moves the picture, and stops the camera from following the colony" {
  set_time_limit(2m)
  tab = open_still()
  before = List.filled_by(5, k => tab.color_at(css("canvas"), 400 + F64(k) * 40, 300))
  expect tab.attribute("Follow the colony", "aria-pressed") == "true"

  tab.point_at(css("canvas"), 500, 320)
  tab.pointer_down()
  tab.point_at(css("canvas"), 460, 320)
  tab.pointer_up()
  redraw(tab)
  expect tab.attribute("Follow the colony", "aria-pressed") == "false"

  // The vignette doesn't move, so the colors change a little.
  for k, color in before {
    expect (
      brightness(tab.color_at(css("canvas"), 360 + F64(k) * 40, 300)) - brightness(color)
    ).abs() <= 3
  }
}

test "a browser with no GPU is told so" {
  tab = open_tab("/")
  expect tab.is_visible("This page needs WebGPU.")
}
