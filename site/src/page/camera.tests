import random
import ../life/colony
import ../life/props
import ../life/world { World }
import ./settlement { Home, spread_of }

test "the opening view is centered, undistorted, and maps back to the same pixels" {
  camera = Camera.new(vec2(1200, 700), 900, 400)
  expect land.distance(camera.to_land(450, 200), vec2(1200, 700)) < 0.1
  size = camera.in_view().size
  expect (size.x / size.y).is_near(2.25, 0.001)
  (x, y) = camera.to_window(camera.to_land(100, 300))
  expect x.is_near(100, 0.01) and y.is_near(300, 0.01)
}

test "the view stops at the edge of the land" {
  camera = Camera.new(vec2(10, 10), 900, 400)
  expect camera.in_view().top_left.length() < 0.01
}

// Two mounds, of which the first has most of the ants.
fn between(top_left: Vec2, bottom_right: Vec2) -> Spread {
  Spread(
    [Home { at: top_left, residents: 300 }, Home { at: bottom_right, residents: 100 }],
    top_left,
  )
}

test "drifting closes a share of the gap" {
  var camera = Camera.new(vec2(1000, 700), 900, 400)
  camera.drift_toward(between(vec2(1390, 890), vec2(1410, 910)), 0.25)
  expect land.distance(camera.to_land(450, 200), vec2(1100, 750)) < 0.1
}

test "the camera draws back from a settlement that has outgrown the window" {
  var camera = Camera.new(vec2(1200, 750), 960, 600)
  expect camera.in_view().top_left.y > 370
  camera.drift_toward(between(vec2(900, 370), vec2(1500, 1130)), 1)
  expect camera.in_view().top_left.y.is_near(220, 1)
}

// Follows for one of the forest's seconds, as the page would at four frames a second.
fn follow_for_a_second(edit camera: Camera, spread: Spread) {
  for _ in 0..4 { camera.follow(spread, 0.25) }
}

// Follows the world for a while, and returns the number of seconds in which no mound was in view.
fn seconds_lost(edit world: World, width: Int, height: Int, seconds: Int) -> Int {
  var camera = Camera.new(world.center(), width, height), lost = 0
  for _ in 0..seconds {
    world.run_for(1)
    follow_for_a_second(edit camera, spread_of(world))

    var is_any_in_view = false
    for id, place in world.habitat.sites {
      (x, y) = camera.to_window(place.at)
      is_in_view = 0 < x < F64(width) and 0 < y < F64(height)
      if is_in_view and world.habitat.is_lived_in(id) { is_any_in_view = true }
    }

    if not is_any_in_view { lost += 1 }
  }

  lost
}

// Encourages the tree that's nearest to a place.
fn lure_to(edit world: World, goal: Vec2) {
  world.use_tool(:encourage(props.nearest_tree(world, goal)))
}

test "on a phone, the camera stays with the colony when settlers leave for a distant tree" {
  var world = World.established(1)
  lure_to(edit world, vec2(2200, 800))
  expect seconds_lost(edit world, 390, 800, 60) == 0
}

test "the camera keeps a mound in view in a window of any shape, wherever settlers go" {
  set_time_limit(2m)
  var world = World.established(each(1, 2))
  lure_to(edit world, each(vec2(2300, 200), vec2(2300, 1400), vec2(100, 200)))
  (width, height) = each((320, 900), (390, 800), (844, 390), (1920, 500), (1440, 900))
  expect seconds_lost(edit world, width, height, 90) == 0
}

// The residents of the mounds whose middles are in a view.
fn residents_in(homes: [Home], view: Camera2d) -> Int {
  var residents = 0
  for home in homes {
    within = home.at - view.top_left
    if 0 <= within.x <= view.size.x and 0 <= within.y <= view.size.y { residents += home.residents }
  }

  residents
}

// Any view can slide right and down until it has a mound on each of its other two edges.
fn is_under_half(homes: [Home], view: Camera2d) -> Bool {
  homes.any(left => homes.any(top => {
    other = Camera2d { ..view, top_left: vec2(left.at.x, top.at.y) }
    residents_in(homes, other) > residents_in(homes, view) * 2
  }))
}

// This is read from the books, and not from what the camera is told.
fn homes_in(world: World) -> List<Home> {
  List.filled_by(world.habitat.sites.size, id => Home {
    at: world.habitat.sites[id].at,
    residents: world.habitat.colony.mounds[id].residents,
  })
}

const windows = [(390, 800), (844, 390), (1280, 800), (320, 900), (1920, 500)]

test "the camera glides, and never shows under half of the ants that it could for over 20 seconds" {
  set_time_limit(10m)
  var world = World.established(each(1..=6))
  var cameras = windows.map(((width, height)) => Camera.new(world.center(), width, height))
  var seconds_short = List.filled(windows.size, 0)
  while world.age() < 2400 {
    world.run_for(1)
    for k, edit camera in cameras {
      before = camera.in_view()
      follow_for_a_second(edit camera, spread_of(world))
      view = camera.in_view()
      expect land.distance(view.top_left, before.top_left) < 300

      seconds_short[k] = if is_under_half(homes_in(world), view) { seconds_short[k] + 1 } else { 0 }
      expect seconds_short[k] <= 20
    }
  }
}

fn random_place(edit rng: random.Rng) -> Vec2 {
  vec2(land.random_between(edit rng, 70, 2330), land.random_between(edit rng, 170, 1400))
}

test "the limit holds for any colony, wherever the viewer left the camera, and it comes to rest" {
  set_time_limit(10m)
  var rng = random.new(each(1..=5))
  for _ in 0..100 {
    count = 1 + rng.below(if rng.chance(0.9) { 6 } else { colony.most_mounds })
    var homes = List<Home>()
    for _ in 0..count {
      homes.push(Home { at: random_place(edit rng), residents: 1 + rng.below(500) })
    }

    spread = Spread(homes, random_place(edit rng))
    (width, height) = windows[rng.below(windows.size)]
    var camera = Camera.new(random_place(edit rng), width, height), seconds_short = 0
    camera.move(Motion { x: 0, y: 0, scale: F64(land.random_between(edit rng, 0.5, 4.5)) })
    for _ in 0..60 {
      follow_for_a_second(edit camera, spread)
      seconds_short = if is_under_half(homes, camera.in_view()) { seconds_short + 1 } else { 0 }
      expect seconds_short <= 20
    }

    before = camera.in_view()
    follow_for_a_second(edit camera, spread)
    expect seconds_short == 0 and land.distance(camera.in_view().top_left, before.top_left) < 1
  }
}

test "the camera doesn't swing between two groups that take turns to be a little bigger" {
  (west, east) = (vec2(600, 800), vec2(each(1130, 1200, 1500, 2200), 800))
  var camera = Camera.new(west.mix(east, 0.5), 390, 800), settled = Vec2.zero()
  for second in 0..300 {
    lead = if second / 15 % 2 == 0 { 40 } else { -40 }
    homes = [Home { at: west, residents: 500 + lead }, Home { at: east, residents: 500 - lead }]
    follow_for_a_second(edit camera, Spread(homes, if lead > 0 { west } else { east }))
    if second == 50 { settled = camera.in_view().top_left }
    if second > 50 { expect land.distance(camera.in_view().top_left, settled) < 2 }
  }
}

// Each view is its left, its top and its width, taken every four minutes.
test "a colony that fits in the window is framed as recorded" {
  set_time_limit(2m)
  var world = World.established(1), camera = Camera.new(world.center(), 1280, 800)
  var views = List<Text>()
  while world.age() < 1200 {
    world.run_for(1)
    follow_for_a_second(edit camera, spread_of(world))
    Camera2d { top_left, size } = camera.in_view()
    if world.age() % 240 == 0 {
      views.push([top_left.x, top_left.y, size.x].map(units => units.to_fixed(0)).join(" "))
    }
  }

  expect views == ["0 412 1436", "0 322 1710", "291 256 1778", "355 256 1778", "472 139 1778"]
}
