import shading { direction }
import ../life/colony
import ../life/habitat { Habitat }

test "a tap finds a mound wherever its thatch is drawn, and not on the ground well clear of it" (
  headcount: colony.Headcount,
  angle: u8,
) {
  habitat = Habitat.new(1, vec2(600, 600), headcount)
  dome = domes_of(habitat)[0]
  outward = direction(F32(angle) / 256 * 6.283)
  for percent in 0..200 {
    at = dome.at + outward * (dome.radius * F32(percent) / 100)
    is_thatch = dome.color_at(at, Sky.new(0, 0.1))?.a == 1
    if is_thatch { expect habitat.mound_under(at) == 0 }
    if percent < 50 { expect is_thatch }
    if percent > 130 { expect habitat.mound_under(at) is none }
  }
}
