// The light that everything is drawn in.
import shading { Rgb, Vec2, rgb, smoothstep, vec2 }

// `shadow` is how far along the ground a shadow falls for each unit of height. `pixel` is the width
// of one of the screen's pixels on the ground.
pub data Sky { time: F32, sun: Rgb, ambient: Rgb, shadow: Vec2, pixel: F32 }

pub fn Sky.new(time: F32, pixel: F32) -> Sky {
  Sky {
    time,
    sun: rgb(1.25, 1.05, 0.68),
    ambient: rgb(0.3, 0.42, 0.56),
    shadow: vec2(0.6, 0.35),
    pixel,
  }
}

// The light on something that gets this share of the sun.
pub fn Sky.light(self, exposure: F32) -> Rgb { @ambient + @sun * exposure }

// How much of a pixel is inside a shape, given how far outside its edge the pixel's center is.
pub fn Sky.coverage(self, outside: F32) -> F32 { smoothstep(@pixel * 0.7, @pixel * -0.7, outside) }
