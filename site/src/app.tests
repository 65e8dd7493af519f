import shading { Vec2, direction, vec2 }
import test_tabs { TestColor, css, open_tab, wait }
import ./life/land { distance }
import ./life/tree { Species, Tree }
import ./look/air
import ./look/ants { Figure }
import ./look/mounds
import ./look/plants
import ./look/sky { Sky }
import ./viewing { Viewing, brightness }
import ./life/forest
import ./life/colony
import ./life/site
import ./life/tools

with test_tabs

// Compiling the shaders is what takes the time, so one picture serves for all of these.
test "the opening picture shows each kind of thing where it is" {
  set_time_limit(16m)
  page = viewing.open()
  page.redraw()
  expect_pale_roads(page)
  expect_brown_mounds(page)
  expect_dark_and_amber_gasters(page)
  expect_settlers_with_needles(page)
  expect_three_kinds_of_tree(page)
  expect_red_toadstools(page)
  expect_ants_up_the_trunks(page)
  expect_shadows(page)
}

fn expect_pale_roads(page: Viewing) {
  roads = page.world.habitat.roads
  busy = page.open_ground().filter(at => roads.patch_at(at).traffic > 1.5)
  untrodden = page.open_ground().filter(at => roads.patch_at(at).wear == 0)
  expect page.average_brightness(busy) > page.average_brightness(untrodden) + 30
}

fn ring_of_colors(page: Viewing, center: Vec2, radius: F32) -> List<TestColor> {
  List.filled_by(8, k => page.color_at(center + direction(F32(k) * 0.8) * radius))
}

fn expect_brown_mounds(page: Viewing) {
  domes = mounds.domes_of(page.world.habitat)
    .filter(dome => dome.radius > 25 and page.is_in_plain_view(dome.at))
  expect domes.size >= 2
  for dome in domes {
    colors = ring_of_colors(page, dome.at, dome.radius * 0.5)
    expect colors.count(color => color.r > color.g * 5 / 4 and color.r > color.b * 7 / 4) >= 6
  }
}

// The ants in plain view who have no other drawn on top of them, and aren't on a mound.
fn uncovered_ants(page: Viewing, chosen: colony.MoundId? = none) -> List<Figure> {
  figures = ants.figures_of(page.world, 0, chosen).walking
  var found = List<Figure>()
  for k, ant in figures {
    is_covered = figures[k + 1..].any(other => distance(other.at, ant.at) < 11)
    is_on_mound = page.world.habitat.mounds_near(ant.at, 55) > 0
    if page.is_in_plain_view(ant.at) and not is_covered and not is_on_mound { found.push(ant) }
  }

  found
}

// The color at a point of an ant's body, where x is forward from her waist.
fn color_on(page: Viewing, ant: Figure, x: F32) -> TestColor {
  page.color_at(ant.at + ant.heading * (x * ant.size))
}

fn expect_dark_and_amber_gasters(page: Viewing) {
  empty = uncovered_ants(page).filter(ant => ant.load == :nothing)
  full = uncovered_ants(page).filter(ant => ant.load == :food)
  expect empty.size >= 5 and full.size >= 3
  for ant in empty[..5] { expect brightness(color_on(page, ant, -3)) < 80 }
  for ant in full[..3] { expect is_amber(color_on(page, ant, -3.7)) }
}

fn is_amber(color: TestColor) -> Bool { color.r > 200 and color.r > color.b + 120 }

fn expect_settlers_with_needles(page: Viewing) {
  settlers = uncovered_ants(page).filter(ant => ant.is_settler)
  expect settlers.size >= 3

  // A needle is thinner than a pixel, so this looks across it.
  across: [F32; 3] = [3.6, 4.4, 5.2]
  expect settlers.all(ant => across.any(x => is_mint(color_on(page, ant, x))))
}

fn is_mint(color: TestColor) -> Bool { color.b > 120 and color.g > color.r }

// Of the grown trees that no other stands in front of, the one with the fewest ants on it.
fn tree_in_view(page: Viewing, species: Species) -> Tree {
  trees = page.world.habitat.forest.trees
  candidates = trees.filter(tree => {
    tree.species == species
      and tree.growth == 1
      and page.is_in_window(tree.at - vec2(50, 0))
      and page.is_in_window(tree.at + vec2(50, -200))
      and not trees.any(
        other => (other.at.x - tree.at.x).abs() < 60 and 0 < other.at.y - tree.at.y < 200
      )
  })

  candidates.min_by(tree => tree.care) else panic("no such tree is in view")
}

fn crown_colors(page: Viewing, tree: Tree) -> List<TestColor> {
  List.filled_by(6, k => page.color_at(tree.at + vec2(F32(k) * 0.03 - 0.08, -0.72) * tree.height()))
}

fn trunk_colors(page: Viewing, tree: Tree) -> List<TestColor> {
  List.filled_by(8, k => page.color_at(tree.at - vec2(0, F32(14 + k * 4))))
}

fn is_spruce_green(color: TestColor) -> Bool { color.r < color.b < color.g }

fn expect_three_kinds_of_tree(page: Viewing) {
  expect crown_colors(page, tree_in_view(page, :spruce)).count(is_spruce_green) >= 5
  expect trunk_colors(page, tree_in_view(page, :pine)).count(color => color.r > color.g * 3 / 2)
    >= 4
  expect trunk_colors(page, tree_in_view(page, :birch)).count(color => color.b > 150) >= 3
}

fn expect_red_toadstools(page: Viewing) {
  toadstools = plants.sow().filter(plant => {
    plant.kind == :toadstool
      and plant.seed < 0.55
      and page.is_in_window(plant.at)
      and page.world.habitat.forest.sunlight(plant.at) < 0.22
  })

  caps = toadstools.map(plant => page.color_at(plant.at - vec2(0, plant.radius * 0.25)))

  // Most of them are behind the trees that shade them.
  expect caps.count(color => color.r > color.g * 3 / 2 + 20) >= 2
}

fn expect_ants_up_the_trunks(page: Viewing) {
  climbers = ants.figures_of(page.world, 0).climbing
    .filter(ant => ant.load == :food and page.is_in_window(ant.at))

  // Some are behind boughs, or behind each other.
  expect climbers.size >= 20
  expect climbers[..20].count(ant => is_amber(color_on(page, ant, -3.7))) >= 6
}

// Compares the ground where each crown's shadow should fall with the ground on the sun's side.
fn expect_shadows(page: Viewing) {
  shadow = Sky.new(0, 1).shadow
  expect brightness_by_trees(page, shadow)
    < brightness_by_trees(page, shadow * vec2(-1, 1)) * 9 / 10
}

// Roads are left out, since they're pale even in shadow.
fn brightness_by_trees(page: Viewing, shadow: Vec2) -> Int {
  habitat = page.world.habitat
  places = habitat.forest.trees
    .flat_map(
      tree => List.filled_by(12, k => tree.at + shadow * (tree.height() * (0.62 + F32(k) * 0.025)))
    )
    .filter(
      at => page.is_in_plain_view(at)
        and habitat.roads.patch_at(at).wear == 0
        and habitat.mounds_near(at, 65) == 0
    )
  page.average_brightness(places)
}

test "a few minutes on, the first mound is a mossy ruin among faint old roads" {
  set_time_limit(16m)
  var page = viewing.open()
  page.hold_still()
  page.watch_for(10s, speed: "Fastest")
  page.world.run_for(120)
  page.redraw()
  expect not page.tab.texts(css(".sign")).has("Needle Hill")
  expect page.tab.texts(css(".tally dd"))[3] != "0"

  // The ruin is greener than thatch, and its shadow darkens the bare earth around it.
  ruin = page.world.habitat.sites[0].at
  radius = site.radius_of(page.world.habitat.colony.mounds[0])
  expect ring_of_colors(page, ruin, radius * 0.4).count(color => color.g > color.r) >= 4
  expect brightness(page.color_at(ruin + vec2(0, radius * 0.72)))
    < brightness(page.color_at(ruin + vec2(0, radius * 1.5))) - 10

  roads = page.world.habitat.roads
  ground = page.open_ground()
  busy = page.average_brightness(ground.filter(at => roads.patch_at(at).traffic > 1.5))
  faint = page.average_brightness(
    ground.filter(at => roads.patch_at(at).traffic < 0.02 and roads.patch_at(at).wear > 0.6)
  )
  untrodden = page.average_brightness(ground.filter(at => roads.patch_at(at).wear == 0))
  expect untrodden + 10 < faint < busy - 10
}

test "a seedling appears where it's planted" {
  set_time_limit(16m)
  page = viewing.open()
  at = page.open_ground().last_where(
    at => tools.target_of(page.world.habitat, :seedling, at) is not none
      and page.is_in_window(at + vec2(0, 150))
      and page.is_in_plain_view(at - vec2(0, 45))
  ) else panic("there's no room")
  page.redraw()
  before = ring_of_colors(page, at - vec2(0, 45), 4)
  page.use_tool("Plant", at)
  page.redraw()
  after = ring_of_colors(page, at - vec2(0, 45), 4)
  expect List
      .filled_by(8, k => (after[k].r - before[k].r).abs() + (after[k].g - before[k].g).abs())
      .count(change => change > 10)
    >= 6
}

test "a felled tree's crown is gone, and an encouraged one glitters" {
  set_time_limit(16m)
  page = viewing.open()
  page.hold_still()
  spruce = tree_in_view(page, :spruce)
  crown = spruce.at - vec2(0, spruce.height() * 0.6)
  page.redraw()
  expect beads_on(page, crown) == 0

  page.use_tool("Aphids", crown)
  page.redraw()
  expect beads_on(page, crown) > 0

  page.use_tool("Fell", crown)
  page.watch_for(1250ms, speed: "Fastest")
  page.redraw()
  expect crown_colors(page, spruce).count(is_spruce_green) <= 1

  page.use_tool("Fell", spruce.at)
  expect page.tab.is_visible("There's no tree there to fell.")
}

fn beads_on(page: Viewing, crown: Vec2) -> Int {
  List
    .filled_by(100, k => page.color_at(crown + vec2(F32(k % 10) - 5, F32(k / 10) - 5) * 2))
    .count(color => color.r > 160)
}

test "a clearing is outlined under the pointer, and then lights up the ground" {
  set_time_limit(16m)
  page = viewing.open()
  page.hold_still()
  center = page.camera.to_land(830, 420)
  inside = page.open_ground().filter(at => distance(at, center) < 110)
  rim = List
    .filled_by(24, k => center + direction(F32(k) * 0.26) * forest.clearing_radius)
    .filter(at => page.is_in_plain_view(at))
  page.tab.click("Clearing")
  page.point_at(center)
  page.redraw()
  shaded = page.average_brightness(inside)
  expect rim.size >= 4 and rim.all(at => brightness(page.color_at(at)) > 150)

  page.use_tool("Clearing", center)
  page.watch_for(12s)
  page.redraw()
  expect page.average_brightness(inside) > shaded + 30

  flowers = plants.sow().filter(plant => plant.kind == :flower and distance(plant.at, center) < 100)
  expect flowers.count(plant => page.color_at(plant.at + vec2(0.2, -0.4) * plant.radius).b > 170)
    >= 8

  butterflies =
    air.fliers().filter(flier => flier.seed < 0.5 and distance(flier.haunt, center) < 120)
  expect butterflies.any(flier => is_orange_near(page, flier.place(12)))
}

fn is_orange_near(page: Viewing, at: Vec2) -> Bool {
  List
    .filled_by(25, k => page.color_at(at + vec2(F32(k % 5) - 2, F32(k / 5) - 2) * 2.5))
    .any(color => color.r > color.g + 30)
}

test "night falls, and fireflies come out" {
  set_time_limit(16m)
  page = viewing.open()
  page.hold_still()
  page.redraw()
  by_day = page.average_brightness(page.open_ground())
  page.watch_for(170s)
  page.redraw()
  expect page.average_brightness(page.open_ground()) < by_day * 2 / 3

  // They blink, so only some are lit.
  places = air.fliers().map(flier => flier.place(85)).filter(at => page.is_in_window(at))
  expect places.count(at => page.color_at(at).g > 150) >= 5
}

test "the page counts the colony, and puts a sign under each mound" {
  set_time_limit(16m)
  page = viewing.open()
  habitat = page.world.habitat
  mound_count = habitat.colony.mounds.count(mound => mound.residents > 0)
  expect page.tab.texts(css(".tally dd")) == [
    habitat.colony.ants.size.with_commas(),
    "{mound_count}",
    "{habitat.founded}",
    "{habitat.abandoned}",
  ]
  expect habitat.latest_events.last() is some(:founded(name, parent))
    and page.tab.texts(css(".news li"))[0] == "{parent} has founded {name}."

  expect page.tab.count(css(".sign")) == mound_count
  sign = page.tab.bounding_box("Needle Hill")
  (x, y) = page.camera.to_window(habitat.sites[0].at)
  expect (sign.x + sign.width / 2).is_near(x, 1) and y + 10 < sign.y < y + 50
}

test "tapping a mound shows its figures, and marks just its own ants" {
  set_time_limit(16m)
  page = viewing.open()
  mound = page.world.habitat.colony.mounds[1]
  page.use_tool("Fell", page.world.habitat.sites[1].at)
  expect page.tab.texts(css(".mound-card h2")) == ["Bilberry End"]
  figures = page.tab.texts(css(".mound-card dd"))
  expect figures[0] == "{mound.residents}" and figures[5] == mound.needles.with_commas()
  expect figures[4] == (F64(mound.food) / F64(mound.residents)).to_fixed(2)

  page.redraw()
  ants_in_view = uncovered_ants(page, chosen: 1).filter(ant => not ant.is_settler)
  own = ants_in_view.filter(ant => ant.is_marked)
  others = ants_in_view.filter(ant => own.all(marked => distance(marked.at, ant.at) > 20))
  expect own.size >= 3 and own[..3].all(ant => has_blue_halo(page, ant))
  expect not others[..8].any(ant => has_blue_halo(page, ant))

  page.tab.click("Close")
  expect page.tab.count(css(".mound-card")) == 0
}

fn has_blue_halo(page: Viewing, ant: Figure) -> Bool {
  color = page.color_at(ant.at + ant.heading.perpendicular() * (2.4 * ant.size))
  color.b > color.r + 20
}

test "dragging moves the picture, and stops the camera from following the colony" {
  set_time_limit(16m)
  page = viewing.open()
  tab = page.tab
  page.redraw()
  before = List.filled_by(5, k => tab.color_at(css("canvas"), 400 + F64(k) * 40, 300))
  expect tab.attribute("Follow the colony", "aria-pressed") == "true"

  tab.point_at(css("canvas"), 500, 320)
  tab.pointer_down()
  tab.point_at(css("canvas"), 460, 320)
  tab.pointer_up()
  page.redraw()
  expect tab.attribute("Follow the colony", "aria-pressed") == "false"

  // The vignette doesn't move, so the colors change a little.
  for k, color in before {
    moved = tab.color_at(css("canvas"), 360 + F64(k) * 40, 300)
    expect (brightness(moved) - brightness(color)).abs() <= 3
  }
}

test "the keys pick up tools, set the pace and move the camera" {
  set_time_limit(16m)
  tab = viewing.open().tab
  tab.press("f")
  expect tab.attribute("Fell", "aria-pressed") == "true"
    and tab.has_text(css(".hint"), "to fell it")
  tab.press("2")
  expect tab.attribute("Fast", "aria-pressed") == "true"
  tab.press("p")
  expect tab.is_visible("Play")

  before = tab.bounding_box("Needle Hill").x
  tab.press("right")
  expect tab.bounding_box("Needle Hill").x.is_near(before - 96, 1)
}

test "the field guide can start a new forest" {
  set_time_limit(16m)
  tab = viewing.open().tab
  before = tab.texts(css(".tally dd"))
  tab.click("Field guide")
  expect tab.has_text(css("dialog"), "Amber ants")
  tab.click("Start a new forest")
  wait(50ms)
  expect tab.count(css("dialog")) == 0 and tab.texts(css(".tally dd")) != before
}

test "the controls fit on a phone, without overlapping" {
  set_time_limit(16m)
  tab = viewing.open().tab
  tab.resize(360, 740)
  boxes = tab.bounding_boxes(css(".glass"))
  expect boxes.size == 5
  for k, box in boxes {
    expect box.x >= 0 and box.x + box.width <= 360
    expect not boxes[..k].any(other => other.overlaps(box))
  }
}

test "the same world is drawn again after the GPU has been lost" {
  set_time_limit(16m)
  page = viewing.open()
  page.tab.lose_gpu(missing_for: 3s)
  page.tab.set_frame_rate(4)
  wait(10s)
  page.tab.set_frame_rate(60)
  wait(300ms)
  page.redraw()
  expect_pale_roads(page)
  expect_dark_and_amber_gasters(page)
}

test "a browser with no GPU is told so" {
  tab = open_tab("/")
  expect tab.is_visible("This page needs WebGPU.")
}
