import ../life/world { World }

test "the opening view is centered, undistorted, and maps back to the same pixels" {
  camera = Camera.new(vec2(1200, 700), 900, 400)
  expect land.distance(camera.to_land(450, 200), vec2(1200, 700)) < 0.1
  size = camera.in_view().size
  expect (size.x / size.y).is_near(2.25, 0.001)
  (x, y) = camera.to_window(camera.to_land(100, 300))
  expect x.is_near(100, 0.01) and y.is_near(300, 0.01)
}

test "the view stops at the edge of the land" {
  camera = Camera.new(vec2(10, 10), 900, 400)
  expect camera.in_view().top_left.length() < 0.01
}

// Two mounds, of which the first has most of the ants.
fn between(top_left: Vec2, bottom_right: Vec2) -> Spread {
  Spread { top_left, bottom_right, heart: top_left }
}

test "drifting closes a share of the gap" {
  var camera = Camera.new(vec2(1000, 700), 900, 400)
  camera.drift_toward(between(vec2(1390, 890), vec2(1410, 910)), 0.25)
  expect land.distance(camera.to_land(450, 200), vec2(1100, 750)) < 0.1
}

test "the camera draws back from a settlement that has outgrown the window" {
  var camera = Camera.new(vec2(1200, 750), 960, 600)
  expect camera.in_view().top_left.y > 370
  camera.drift_toward(between(vec2(900, 370), vec2(1500, 1130)), 1)
  expect camera.in_view().top_left.y.is_near(220, 1)
}

// Follows the world for a while, and returns the number of seconds in which no mound was in view.
fn seconds_lost(edit world: World, width: Int, height: Int, seconds: Int) -> Int {
  var camera = Camera.new(world.center(), width, height), lost = 0
  for _ in 0..seconds {
    world.run_for(1)
    camera.drift_toward(world.spread(), 0.14)

    var is_any_in_view = false
    for id, place in world.habitat.sites {
      (x, y) = camera.to_window(place.at)
      is_in_view = 0 < x < F64(width) and 0 < y < F64(height)
      if is_in_view and world.habitat.is_lived_in(id) { is_any_in_view = true }
    }

    if not is_any_in_view { lost += 1 }
  }

  lost
}

// Encourages the tree that's nearest to a place.
fn lure_to(edit world: World, goal: Vec2) {
  trees = world.habitat.forest.trees
  at = trees.min_by(tree => land.distance(tree.at, goal))?.at else panic("no trees")
  expect world.use_tool(:aphids, at) is not none
}

test "on a phone, the camera stays with the colony when settlers leave for a distant tree" {
  var world = World.established(1)
  lure_to(edit world, vec2(2200, 800))
  expect seconds_lost(edit world, 390, 800, 60) == 0
}

test "the camera keeps a mound in view in a window of any shape, wherever settlers go" {
  set_time_limit(2m)
  var world = World.established(each(1, 2))
  lure_to(edit world, each(vec2(2300, 200), vec2(2300, 1400), vec2(100, 200)))
  (width, height) = each((320, 900), (390, 800), (844, 390), (1920, 500), (1440, 900))
  expect seconds_lost(edit world, width, height, 90) == 0
}

// Follows for one of the forest's seconds, as the page would at four frames a second.
fn follow(edit camera: Camera, spread: Spread) {
  for _ in 0..4 { camera.drift_toward(spread, 0.25 * 0.15) }
}

// The residents of the mounds whose middles are in a view.
fn residents_in(world: World, view: Camera2d) -> Int {
  var residents = 0
  for id, place in world.habitat.sites {
    within = place.at - view.top_left
    if 0 <= within.x <= view.size.x and 0 <= within.y <= view.size.y {
      residents += world.habitat.colony.mounds[id].residents
    }
  }

  residents
}

// The most that a view of this size could hold. Any view can slide right and down until it has a
// mound on each of its other two edges.
fn most_residents_in(world: World, size: Vec2) -> Int {
  places = world.habitat.sites.map(place => place.at)
  var most = 0
  for left in places {
    for top in places {
      most = max(most, residents_in(world, Camera2d { top_left: vec2(left.x, top.y), size }))
    }
  }

  most
}

test "the camera glides, and never shows under half of the ants that it could for over 20 seconds" {
  set_time_limit(10m)
  var world = World.established(each(1..=6))
  windows = [(390, 800), (844, 390), (1280, 800), (320, 900), (1920, 500)]
  var cameras = windows.map(((width, height)) => Camera.new(world.center(), width, height))
  var seconds_short = List.filled(windows.size, 0)
  while world.age() < 2400 {
    world.run_for(1)
    for k, edit camera in cameras {
      before = camera.in_view()
      follow(edit camera, world.spread())
      view = camera.in_view()
      expect land.distance(view.top_left, before.top_left) < 300

      is_short = residents_in(world, view) * 2 < most_residents_in(world, view.size)
      seconds_short[k] = if is_short { seconds_short[k] + 1 } else { 0 }
      expect seconds_short[k] <= 20
    }
  }
}
