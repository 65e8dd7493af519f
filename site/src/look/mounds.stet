// Mounds: domes of needles that seethe with ants, and slump and grow mossy once they're abandoned.
import gpu
import graphics { RenderPass }
import shading { Quad, Rgb, Rgba, Vec2, black, saturate, smoothstep, sqrt, srgb, vec2, vec3 }
import ../life/habitat { Habitat }
import ../life/site
import ./shapes { dice_at, mottle, needle_at, to_oval, within_cell }
import ./sky { Sky }

const dark_thatch = srgb(0x5e3820)
const pale_thatch = srgb(0xc98f52)
const moss = srgb(0x66803a)

// A mound's base is a circle that's seen at a slant.
const slant: F32 = 0.62

// `rise` is its height over its radius. `bustle` and `decay` run from 0.0 to 1.0.
pub data Dome { at: Vec2, radius: F32, rise: F32, bustle: F32, decay: F32 }

pub fn domes_of(habitat: Habitat) -> List<Dome> {
  var domes = List<Dome>()
  for id, mound in habitat.colony.mounds {
    if mound.needles == 0 and mound.residents == 0 { continue }
    place = habitat.sites[id]
    decay = if place.plan == :deserted { smoothstep(0, 40, place.settled_for) } else { 0 }
    bustle = saturate(F32(mound.residents) / 300)
    domes.push(Dome {
      at: place.at,
      radius: site.radius_of(mound),
      rise: 1.15 - decay * 0.45,
      bustle,
      decay,
    })
  }

  domes.sorted_by(dome => dome.at.y)
}

pub fn draw(edit pass: RenderPass, domes: [Dome], sky: Sky) {
  pass.draw_quads(
    gpu.Buffer.of(domes),
    :premultiplied,
    dome => Quad.square(dome.at, dome.radius * 2.3),
    (pixel, dome) => dome.color_at(pixel.position_2d(), sky),
  )
}

fn Dome.color_at(self, at: Vec2, sky: Sky) -> Rgba? {
  offset = (at - @at) / @radius
  shadow = smoothstep(0.25, -0.2, to_oval(offset - sky.shadow * 0.35, vec2(1.35, 0.78))) * 0.7

  // The top half of the outline is a dome that tapers, and the bottom half is the edge of its base.
  taper = 0.88 + offset.y.powi(2) * 0.2 - min(offset.y, 0) * 0.25
  on_dome = vec2(offset.x * taper, offset.y / (if offset.y < 0 { @rise } else { slant }))
  outside = (on_dome.length() - 1) * @radius + (mottle(at / 3) - 0.5) * 4
  covered = sky.coverage(outside)
  if covered == 0 {
    return if shadow == 0 { none } else { black.with_alpha(shadow) }
  }

  color = @thatch(at, offset, sky) * @daylight(on_dome, sky)
  (color * covered).with_alpha(max(covered, shadow))
}

fn Dome.thatch(self, at: Vec2, offset: Vec2, sky: Sky) -> Rgb {
  var color = dark_thatch.mix(pale_thatch, 0.15 + mottle(at / 4) * 0.5)
  for turn in [vec2(0.15, 0.07), vec2(-0.06, 0.17), vec2(0.13, -0.14)] {
    (covered, shade) = needle_at(at.rotate(turn), 0.02 + sky.pixel * 0.08)
    color = color.mix(dark_thatch.mix(pale_thatch * 1.5, shade), covered * 0.8)
  }

  overgrown = smoothstep(0.75, 0.45, mottle(at / 9) + 0.7 - @decay * 0.75)
  faded = color.mix(srgb(0x7d7058), @decay * 0.5).mix(moss, overgrown * 0.85)
  faded * (1 - @doors(offset) * 0.85) * (1 - @crowd(at, offset, sky) * 0.8)
}

fn Dome.doors(self, offset: Vec2) -> F32 {
  at = offset * (@radius / 13) + @at
  roll = dice_at(at)
  hole = to_oval(within_cell(at) + vec2(roll.x - 0.5, roll.y - 0.5) * 0.5, vec2(0.17, 0.12))
  smoothstep(0.04, -0.04, hole) * smoothstep(0.45, 0.5, roll.z) * (1 - @decay)
}

// The ants who are indoors show as specks that mill about on the summit.
fn Dome.crowd(self, at: Vec2, offset: Vec2, sky: Sky) -> F32 {
  cell = (at - @at) / 4.5 + vec2(50, 50)
  roll = dice_at(cell)
  step = shading.direction(sky.time * (roll.x - 0.5) * 9 + roll.y * 6.28)
  speck = to_oval((within_cell(cell) - step * 0.2).rotate(vec2(step.x, -step.y)), vec2(0.13, 0.3))
  is_out =
    smoothstep(0, 0.05, sqrt(@bustle) * 1.3 - (offset + vec2(0, 0.5)).length() - roll.z * 0.6)
  sky.coverage(speck * 4.5) * is_out * smoothstep(0, 0.02, @bustle)
}

fn Dome.daylight(self, on_dome: Vec2, sky: Sky) -> Rgb {
  normal = vec3(on_dome.x, on_dome.y, sqrt(saturate(1 - on_dome.length_squared())))
  sunward = vec3(-sky.shadow.x, -0.65, 0.6).normalize_or_zero()
  sky.light(saturate(normal.dot(sunward)) * 1.15) * (0.6 + normal.z * 0.4)
}
