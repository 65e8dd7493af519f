test "the opening view is centered, undistorted, and maps back to the same pixels" {
  camera = Camera.new(vec2(1200, 700), 900, 400)
  expect land.distance(camera.to_land(450, 200), vec2(1200, 700)) < 0.1
  size = camera.in_view().size
  expect (size.x / size.y).is_near(2.25, 0.001)
  (x, y) = camera.to_window(camera.to_land(100, 300))
  expect x.is_near(100, 0.01) and y.is_near(300, 0.01)
}

test "the view stops at the edge of the land" {
  camera = Camera.new(vec2(10, 10), 900, 400)
  expect camera.in_view().top_left.length() < 0.01
}

test "drifting closes a share of the gap" {
  var camera = Camera.new(vec2(1000, 700), 900, 400)
  camera.drift_toward(vec2(1390, 890), vec2(1410, 910), 0.25)
  expect land.distance(camera.to_land(450, 200), vec2(1100, 750)) < 0.1
}

test "the camera draws back from a settlement that has outgrown the window" {
  var camera = Camera.new(vec2(1200, 750), 960, 600)
  expect camera.in_view().top_left.y > 370
  camera.drift_toward(vec2(900, 370), vec2(1500, 1130), 1)
  expect camera.in_view().top_left.y.is_near(220, 1)
}
