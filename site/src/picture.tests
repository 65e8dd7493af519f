// What's drawn, read back from the canvas. spotting.tests says how each thing is recognized.
import shading { Vec2, direction, vec2 }
import test_tabs { css }
import ./life/forest
import ./life/land { distance }
import ./life/site
import ./look/air
import ./look/plants
import ./spotting
import ./viewing { Viewing, brightness }

// viewing.tests says why these tests set a time limit.
with test_tabs

// Compiling the shaders is what takes the time, so one picture serves for all of these.
test "the opening picture shows each kind of thing where it is" {
  set_time_limit(16m)
  page = viewing.open()
  page.redraw()
  spotting.expect_pale_roads(page)
  spotting.expect_brown_mounds(page)
  spotting.expect_dark_and_amber_gasters(page)
  spotting.expect_settlers_with_needles(page)
  spotting.expect_three_kinds_of_tree(page)
  spotting.expect_red_toadstools(page)
  spotting.expect_ferns_bilberries_and_stones(page)
  spotting.expect_ants_up_the_trunks(page)
  spotting.expect_shadows(page)
}

test "a few minutes on, the first mound is a mossy ruin among faint old roads" {
  set_time_limit(16m)
  var page = viewing.open()
  page.hold_still()
  page.watch_for(10s, speed: "Fastest")
  page.world.run_for(120)
  page.redraw()
  expect not page.tab.texts(css(".sign")).has("Needle Hill")
  expect page.tally()[3] != "0"

  // The ruin is greener than thatch, and its shadow darkens the bare earth around it.
  ruin = page.world.habitat.sites[0].at
  radius = site.radius_of(page.world.habitat.colony.mounds[0])
  expect page.colors_around(ruin, radius * 0.4, steps: 8).count(color => color.g > color.r) >= 4
  expect brightness(page.color_at(ruin + vec2(0, radius * 0.72)))
    < brightness(page.color_at(ruin + vec2(0, radius * 1.5))) - 10

  roads = page.world.habitat.roads
  ground = page.open_ground()
  busy = page.average_brightness(ground.filter(at => roads.patch_at(at).traffic > 1.5))
  faint = page.average_brightness(
    ground.filter(at => roads.patch_at(at).traffic < 0.02 and roads.patch_at(at).wear > 0.6)
  )
  untrodden = page.average_brightness(ground.filter(at => roads.patch_at(at).wear == 0))
  expect untrodden + 10 < faint < busy - 10

  // Old roads tend to be in sunny places, so they're also compared with the ground right beside
  // them.
  aside = vec2(14, 0)
  verged = ground.filter(at => {
    (road, verge) = (roads.patch_at(at), roads.patch_at(at + aside))
    road.traffic < 0.02 and road.wear > 0.6 and verge.wear < 0.1
  })

  expect page.average_brightness(verged)
    > page.average_brightness(verged.map(at => at + aside)) + 25
}

test "a seedling appears where it's planted" {
  set_time_limit(16m)
  page = viewing.open()
  at = page.open_ground().last_where(
    at => page.outcome_of(:seedling, at) is :use_tool(_)
      and page.is_in_window(at + vec2(0, 150))
      and page.is_in_plain_view(at - vec2(0, 45))
  ) else panic("there's no room")
  page.redraw()
  before = page.colors_around(at - vec2(0, 45), 4, steps: 8)
  page.use_tool("Plant", at)
  page.redraw()
  after = page.colors_around(at - vec2(0, 45), 4, steps: 8)
  expect List
      .filled_by(8, k => (after[k].r - before[k].r).abs() + (after[k].g - before[k].g).abs())
      .count(change => change > 10)
    >= 6
}

fn beads_on(page: Viewing, crown: Vec2) -> Int {
  List
    .filled_by(100, k => page.color_at(crown + vec2(F32(k % 10) - 5, F32(k / 10) - 5) * 2))
    .count(color => color.r > 160)
}

test "a felled tree's crown is gone, and an encouraged one glitters" {
  set_time_limit(16m)
  page = viewing.open()
  page.hold_still()
  spruce = spotting.tree_in_view(page, :spruce)
  crown = spruce.at - vec2(0, spruce.height() * 0.6)
  page.redraw()
  expect beads_on(page, crown) == 0

  page.use_tool("Aphids", crown)
  page.redraw()
  expect beads_on(page, crown) > 0

  page.use_tool("Fell", crown)
  page.watch_for(1250ms, speed: "Fastest")
  page.redraw()
  expect spotting.crown_colors(page, spruce).count(spotting.is_spruce_green) <= 1

  page.use_tool("Fell", spruce.at)
  expect page.tab.is_visible("There's no tree there to fell.")
}

fn is_orange_near(page: Viewing, at: Vec2) -> Bool {
  List
    .filled_by(25, k => page.color_at(at + vec2(F32(k % 5) - 2, F32(k / 5) - 2) * 2.5))
    .any(color => color.r > color.g + 30)
}

test "a clearing is outlined under the pointer, and then lights up the ground" {
  set_time_limit(16m)
  page = viewing.open()
  page.hold_still()
  center = page.camera.to_land(830, 420)
  inside = page.open_ground().filter(at => distance(at, center) < 110)
  rim = List
    .filled_by(24, k => center + direction(F32(k) * 0.26) * forest.clearing_radius)
    .filter(at => page.is_in_plain_view(at))
  page.tab.click("Clearing")
  page.point_at(center)
  page.redraw()
  (shaded, haze) = (page.average_brightness(inside), spotting.haze_beyond(page, center, 12))
  expect rim.size >= 4 and rim.all(at => brightness(page.color_at(at)) > 150)

  page.use_tool("Clearing", center)
  page.watch_for(12s)
  page.redraw()
  expect page.average_brightness(inside) > shaded + 30
  expect spotting.haze_beyond(page, center, 12) > haze + 8
  spotting.expect_logs(page, center, 12)
  spotting.expect_grass(page, center)

  flowers = plants.sow().filter(plant => plant.kind == :flower and distance(plant.at, center) < 100)
  expect flowers.count(plant => page.color_at(plant.at + vec2(0.2, -0.4) * plant.radius).b > 170)
    >= 8

  butterflies =
    air.fliers().filter(flier => flier.seed < 0.5 and distance(flier.haunt, center) < 120)
  expect butterflies.any(flier => is_orange_near(page, flier.place(12)))
}

test "night falls, and fireflies come out" {
  set_time_limit(16m)
  page = viewing.open()
  page.hold_still()
  page.redraw()
  by_day = page.average_brightness(page.open_ground())
  page.watch_for(170s)
  page.redraw()
  expect page.average_brightness(page.open_ground()) < by_day * 2 / 3

  // They blink, so only some are lit.
  places = air.fliers().map(flier => flier.place(85)).filter(at => page.is_in_window(at))
  expect places.count(at => page.color_at(at).g > 150) >= 5
}
