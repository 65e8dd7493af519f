// The forest floor: needles under the trees, moss between them, grass in the sun, and the roads.
import shading { Rgb, Vec2, noise, smoothstep, srgb, vec2 }
import ./maps { Maps }
import ./shapes { dice_at, mottle, needle_at, within_cell }
import ./sky { Sky }

const dark_moss = srgb(0x30512f)
const bright_moss = srgb(0x5f8039)
const lichen = srgb(0x93a583)
const dark_litter = srgb(0x55452c)
const pale_litter = srgb(0x8c6c3e)
const grass = srgb(0x6f9438)
const dry_grass = srgb(0x9aa84c)
const old_road = srgb(0x9a9468)
const busy_road = srgb(0xd0ae7c)

pub fn color_at(at: Vec2, maps: Maps, sky: Sky) -> Rgb {
  (broad, fine) = (mottle(at / 110), mottle(at / 7))
  openness = maps.openness(at) + (fine - 0.5) * 0.12
  floor = undergrowth(at, openness, broad, fine)
  littered = with_needles(floor, at, smoothstep(0.6, 0.15, openness), sky)
  with_roads(littered, at, fine, maps) * grain(at, sky)
}

// Flecks of sun slip through the leaves and wander with the wind, and clouds drift over.
pub fn exposure_at(at: Vec2, maps: Maps, sky: Sky) -> F32 {
  sway = vec2(shading.sin(sky.time * 0.8 - at.x * 0.006) * 0.12, 0)
  flecks = smoothstep(0.6, 0.78, noise(at * vec2(0.045, 0.07) + sway) * 0.6 + noise(at / 90) * 0.4)
  clouds = smoothstep(0.25, 0.6, noise(at / 620 - vec2(0.02, 0.007) * sky.time))
  maps.exposure(at + sway * 20) * (1 + flecks * (1 - maps.openness(at)) * 0.9)
    * (0.75 + clouds * 0.25)
}

fn undergrowth(at: Vec2, openness: F32, broad: F32, fine: F32) -> Rgb {
  cushions = mottle(at / 26)
  moss = dark_moss
    .mix(bright_moss, smoothstep(0.2, 0.85, cushions * 0.55 + broad * 0.45))
    .mix(lichen, smoothstep(0.72, 0.8, broad * 0.7 + fine * 0.15 + cushions * 0.15) * 0.6)
  litter = dark_litter.mix(pale_litter, fine * 0.5 + cushions * 0.2)
  blades = noise(at * vec2(0.7, 0.2))
  meadow = (grass * (0.55 + cushions * 0.7)).mix(dry_grass, broad * blades * 1.2)
  litter
      .mix(moss, smoothstep(0.03, 0.2, openness + (cushions - 0.5) * 0.25 + (broad - 0.5) * 0.3))
      .mix(meadow, smoothstep(0.5, 0.9, openness))
    * (0.82 + fine * 0.24 + noise(at * 0.8) * 0.12)
}

// Grit and the tips of moss, which give the ground some bite from close up.
fn grain(at: Vec2, sky: Sky) -> F32 {
  cell = at.rotate(vec2(0.36, 0.21))
  roll = dice_at(cell)
  speck = smoothstep(0.34, 0.2, (within_cell(cell) + (roll.xy() - vec2(0.5, 0.5)) * 0.4).length())
  1 + speck * (roll.z - 0.5) * 0.7 * smoothstep(1.8, 0.4, sky.pixel)
}

// Needles that are too small to see would only shimmer, so they fade as the viewer draws back.
fn with_needles(floor: Rgb, at: Vec2, density: F32, sky: Sky) -> Rgb {
  var color = floor
  for turn in [vec2(0.1, 0.05), vec2(-0.04, 0.115)] {
    (covered, shade) = needle_at(at.rotate(turn), sky.pixel * 0.08)
    needle = dark_litter.mix(pale_litter * 1.5, shade)
    color = color.mix(needle, covered * (0.1 + density * 0.7) * smoothstep(3, 0.5, sky.pixel))
  }

  color
}

// A road in use is swept down to pale earth. One that's been given up lingers as a gray-green
// trace.
fn with_roads(floor: Rgb, at: Vec2, fine: F32, maps: Maps) -> Rgb {
  var wear: F32 = 0, traffic: F32 = 0
  for offset in [vec2(3, 1), vec2(-1, 3), vec2(-3, -1), vec2(1, -3)] {
    wear += maps.wear(at + offset) / 4
    traffic += maps.traffic(at + offset) / 4
  }

  ragged = (fine - 0.5) * 0.25
  trace = smoothstep(0.02, 0.7, wear * (1 + ragged * 2)) * 0.55
  swept = smoothstep(0.25, 0.6, wear + ragged) * smoothstep(0.04, 0.4, traffic)
  floor.mix(old_road, trace).mix(busy_road * (0.8 + fine * 0.3), swept * 0.85)
}
