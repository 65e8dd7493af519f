fn brightness(time: F32) -> F32 { Sky.new(time, 1).light(1).g }

test "the page opens in full daylight, and the night is short but never black" {
  seconds = List.filled_by(240, k => F32(k))
  expect Sky.new(0, 1).night == 0
  expect 20 < seconds.count(time => Sky.new(time, 1).night > 0.5) < 60
  expect seconds.all(time => brightness(time) > brightness(0) / 5)
}

test "neither the light nor the shadows ever jump" {
  for tenth in 0..5000 {
    (now, next) = (F32(tenth) / 10, F32(tenth + 1) / 10)
    expect (brightness(next) - brightness(now)).abs() < 0.03
    expect (Sky.new(next, 1).shadow - Sky.new(now, 1).shadow).length() < 0.01
  }
}
