// The claims about where an ant is standing go by this too, so it needs a check of its own.
test "a distance is a straight line, and the same both ways" {
  expect distance(vec2(10, 20), vec2(13, 16)) == 5 and distance(vec2(13, 16), vec2(10, 20)) == 5
}
