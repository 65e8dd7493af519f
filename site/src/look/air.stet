// What's in the air: sunbeams over clearings, butterflies by day and fireflies by night. None of it
// has any state, since the time alone says where each one is.
import gpu
import graphics { RenderPass }
import shading { Quad, Rgba, Vec2, direction, noise, saturate, sin, smoothstep, srgb, vec2 }
import ../life/forest { Clearing, clearing_radius }
import ../life/land
import ./maps { Maps }
import ./shapes { dice, to_oval }
import ./sky { Sky }

// Each flier wanders around its `haunt`.
pub data Flier { haunt: Vec2, seed: F32 }

pub fn fliers() -> List<Flier> {
  List.filled_by(420, k => Flier {
    haunt: dice(k + 90_000).xy() * land.extent,
    seed: dice(k + 90_000).z,
  })
}

pub fn Flier.place(self, time: F32) -> Vec2 {
  phase = time * (0.25 + @seed * 0.2) + @seed * 90
  @haunt
    + vec2(sin(phase) + sin(phase * 2.7) * 0.3, sin(phase * 1.3 + 1) * 0.7 + sin(phase * 6.1) * 0.1)
      * 45
}

pub fn draw(
  edit pass: RenderPass,
  swarm: gpu.Buffer<Flier>,
  clearings: [Clearing],
  maps: Maps,
  sky: Sky,
) {
  pass.draw_quads(
    swarm,
    :alpha,
    flier => flier.butterfly_quad(maps, sky),
    (pixel, flier) => flier.butterfly(pixel.uv * 2 - vec2(1, 1), sky),
  )
  pass.draw_quads(
    swarm,
    :add,
    flier => Quad.square(flier.place(sky.time * 0.5), 16 * sky.night),
    (pixel, flier) => flier.firefly(pixel.uv * 2 - vec2(1, 1), sky),
  )
  pass.draw_quads(
    gpu.Buffer.of(clearings),
    :add,
    clearing => beam_quad(clearing, sky),
    (pixel, clearing) => beam(pixel.uv, sky).with_alpha(clearing.openness()),
  )
}

// Butterflies keep to open ground, and go to roost at dusk.
fn Flier.butterfly_quad(self, maps: Maps, sky: Sky) -> Quad {
  size = 8 * smoothstep(0.66, 0.8, maps.openness(@haunt)) * (1 - sky.night)
  forward = (@place(sky.time + 0.3) - @place(sky.time)).normalize_or_zero() * size
  spread = 0.3 + sin(sky.time * 7 + @seed * 50).abs() * 0.7
  Quad { center: @place(sky.time), across: forward, down: forward.perpendicular() * spread }
}

fn Flier.butterfly(self, at: Vec2, sky: Sky) -> Rgba {
  side = vec2(at.x, at.y.abs())
  fore = to_oval((side - vec2(0.25, 0.5)).rotate(direction(-1)), vec2(0.5, 0.32))
  hind = to_oval(side - vec2(-0.3, 0.34), vec2(0.33, 0.33))
  wings = min(fore, hind)
  bright = if @seed < 0.5 {
    srgb(0xff7a1c)
  } else if @seed < 0.8 {
    srgb(0x5aa8ff)
  } else {
    srgb(0xfffbe0)
  }

  pattern = smoothstep(-0.03, -0.12, wings) * smoothstep(0.03, 0.12, side.y)
  (srgb(0x2a1c14).mix(bright, pattern) * sky.light(1)).with_alpha(sky.coverage(wings * 8))
}

fn Flier.firefly(self, at: Vec2, sky: Sky) -> Rgba {
  blink = smoothstep(0.2, 1, sin(sky.time * (0.7 + @seed) + @seed * 70))
  glow = smoothstep(0.14, 0.04, at.length()) * 2.5 + saturate(1 - at.length()).powi(3) * 0.4
  (srgb(0xb8ff70) * glow).with_alpha(blink * sky.night)
}

// The shafts slant down from the side that shadows fall away from.
fn beam_quad(clearing: Clearing, sky: Sky) -> Quad {
  down = vec2(sky.shadow.x * 170, 250)
  Quad { center: clearing.at - down * 0.5, across: vec2(clearing_radius * 1.15, 0), down }
}

fn beam(uv: Vec2, sky: Sky) -> shading.Rgb {
  shafts = noise(vec2(uv.x * 9, sky.time * 0.12)) * noise(vec2(uv.x * 23, sky.time * 0.2 + 7))
  edges =
    smoothstep(0.5, 0.2, (uv.x - 0.5).abs()) * smoothstep(0, 0.5, uv.y) * smoothstep(1, 0.6, uv.y)
  sky.sun * (shafts * edges * 0.3)
}
