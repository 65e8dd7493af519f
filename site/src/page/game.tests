test "the world keeps to the chosen pace whatever the frame rate, and stands still while paused" {
  speed = each(0, 1, 4, 12)
  frames_a_second = each(4, 64)
  var game = Game { world: World.new(1) }
  for _ in 0..frames_a_second * 5 { game.advance(1 / F32(frames_a_second), speed) }

  // A little more, so that rounding can't leave the last step undone.
  game.advance(0.001, speed)
  expect game.world.steps == speed * 50
}
