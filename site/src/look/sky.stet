// The light that everything is drawn in, through a long summer day and a short night. The time of
// day is only for the viewer, and the ants take no notice of it.
import math { pi }
import shading { Rgb, Vec2, direction, fract, rgb, smoothstep, vec2 }

pub const day_seconds: F32 = 240
const daylight_share: F32 = 0.82
const opening_hour: F32 = 0.2

// At night `sun` is the moon. `shadow` is how far along the ground a shadow falls for each unit of
// height, and `pixel` is the width of one of the screen's pixels on the ground.
pub data Sky { time: F32, night: F32, sun: Rgb, ambient: Rgb, shadow: Vec2, pixel: F32 }

pub fn Sky.new(time: F32, pixel: F32) -> Sky {
  orbit = direction(sun_angle(fract(time / day_seconds + opening_hour)))
  (day, night) = (smoothstep(0.1, 0.65, orbit.y), smoothstep(0.12, -0.4, orbit.y))
  Sky {
    time,
    night,
    sun: rgb(1.9, 0.85, 0.3).mix(rgb(1.3, 1.08, 0.68), day).mix(rgb(0.14, 0.26, 0.6), night),
    ambient: rgb(0.3, 0.28, 0.48).mix(rgb(0.3, 0.42, 0.56), day).mix(rgb(0.07, 0.12, 0.32), night),
    shadow: vec2(orbit.x * 0.9, 0.4),
    pixel,
  }
}

// The sun goes halfway round by day, and hurries through the other half by night.
fn sun_angle(hour: F32) -> F32 {
  if hour < daylight_share { return hour / daylight_share * pi }
  (1 + (hour - daylight_share) / (1 - daylight_share)) * pi
}

// The light on something that gets this share of the sun.
pub fn Sky.light(self, exposure: F32) -> Rgb { @ambient + @sun * exposure }

// How much of a pixel is inside a shape, given how far outside its edge the pixel's center is.
pub fn Sky.coverage(self, outside: F32) -> F32 { smoothstep(@pixel * 0.7, @pixel * -0.7, outside) }
