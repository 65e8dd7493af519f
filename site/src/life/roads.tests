// Sends three ants a second along the line from (100, 303) to (400, 303).
fn march(edit roads: Roads, seconds: Int) {
  for _ in 0..seconds {
    for x in 100..400 by 4 { roads.tread(vec2(F32(x), 303), 0.3) }
    roads.weather(1)
  }
}

test "a road loses its scent within a minute, but shows faintly for many more" {
  var roads = Roads.new()
  march(edit roads, 30)
  expect roads.patch_at(vec2(200, 303)).wear > 0.8 and roads.patch_at(vec2(200, 330)).wear == 0

  for _ in 0..60 { roads.weather(1) }
  expect roads.patch_at(vec2(200, 303)).traffic < 0.05

  for _ in 0..120 { roads.weather(5) }
  expect 0.1 < roads.patch_at(vec2(200, 303)).wear < 0.4
}

test "one ant's passing wears no road" {
  var roads = Roads.new()
  roads.tread(vec2(200, 303), 0.2)
  roads.weather(1)
  expect roads.patch_at(vec2(200, 303)).wear == 0
}

test "an ant beside a busy road veers toward it, whichever way she's going" {
  var busy = Roads.new()
  quiet = Roads.new()
  march(edit busy, 10)
  at = vec2(250, 311)
  for heading in [vec2(1, 0), vec2(-1, 0)] {
    goal = at + heading * 200
    expect busy.steer(at, heading, goal).y < quiet.steer(at, heading, goal).y - 0.2
  }
}

test "the edge of the land is no trouble" {
  var roads = Roads.new()
  roads.tread(vec2(-50, 9000), 1)
  expect roads.patch_at(vec2(0, 1499)).traffic == 1
}
