// The undergrowth. Every plant that could ever grow is sown at the start, and the maps decide which
// ones show: ferns and toadstools in the shade, grass and flowers in the sun, and none on a road.
import gpu
import graphics { RenderPass }
import shading {
  Quad, Rgb, Rgba, Vec2, black, cos, direction, fract, noise, saturate, sin, smoothstep, srgb, vec2,
}
import ../life/land
import ./maps { Maps }
import ./shapes { dice, dice_at, mottle, over, to_oval, to_segment, within_cell }
import ./sky { Sky }

// A plant is at full size where the ground's openness is between `least_sun` and `most_sun`.
// `share` is how many of every hundred seeds are of that kind.
pub table Kind | radius: F32 | least_sun: F32 | most_sun: F32 | share: Int {
  fern         | 30.0        | 0.0            | 0.3           | 7
  bilberry     | 16.0        | 0.2            | 0.5           | 14
  toadstool    | 8.0         | 0.0            | 0.22          | 3
  stone        | 13.0        | 0.0            | 1.0           | 2
  grass        | 13.0        | 0.5            | 1.0           | 34
  flower       | 12.0        | 0.76           | 1.0           | 40
}

pub data Plant { kind: Kind, at: Vec2, radius: F32, least_sun: F32, most_sun: F32, seed: F32 }

const seed_count = 9000

pub fn sow() -> List<Plant> {
  kinds = Kind.all.flat_map(kind => List.filled(kind.share, kind))
  var plants = List<Plant>()
  for k in 0..seed_count {
    (roll, kind) = (dice(k), kinds[k % kinds.size])
    at = roll.xy() * land.extent

    // Plants of the shade grow in thickets, with bare ground between them.
    if kind is :fern | :bilberry and noise(at / 130 + vec2(kind.radius, 0)) < 0.5 { continue }
    radius = kind.radius * (0.6 + roll.z * 0.7)
    plants.push(Plant {
      kind,
      at,
      radius,
      least_sun: kind.least_sun,
      most_sun: kind.most_sun,
      seed: fract(roll.z * 91),
    })
  }

  plants.sorted_by(plant => plant.at.y)
}

pub fn draw(edit pass: RenderPass, plants: gpu.Buffer<Plant>, maps: Maps, sky: Sky) {
  pass.draw_quads(
    plants,
    :premultiplied,
    plant => Quad.square(plant.at, plant.radius * plant.vigor(maps)),
    (pixel, plant) => {
      light = sky.light(maps.exposure(pixel.position_2d()))
      color = plant.color_at(pixel.uv * 2 - vec2(1, 1), sky)
      (color.rgb() * light).with_alpha(color.a)
    },
  )
}

// How large it is just now, from 0.0 to 1.0.
fn Plant.vigor(self, maps: Maps) -> F32 {
  if @kind == :stone { return 1 }
  sun = maps.openness(@at)
  wear = max(maps.wear(@at), max(maps.wear(@at + vec2(7, 7)), maps.wear(@at - vec2(7, 7))))
  smoothstep(@least_sun - 0.12, @least_sun, sun) * smoothstep(@most_sun + 0.12, @most_sun, sun)
    * smoothstep(0.45, 0.2, wear)
}

// `at` runs from (-1, -1) to (1, 1) across the plant.
fn Plant.color_at(self, at: Vec2, sky: Sky) -> Rgba {
  breeze = sin(sky.time * 1.3 - @at.x * 0.02 + @seed * 3) * 0.07
  bent = at - vec2(breeze * (0.6 - at.y), 0)
  match @kind {
    :fern => @fern(bent, sky)
    :bilberry => @bilberry(at, sky)
    :toadstool => @toadstool(at, sky)
    :stone => @stone(at, sky)
    :grass => @blades(bent, sky)
    :flower => @flower(bent, sky)
  }
}

fn Plant.inside(self, distance: F32, sky: Sky) -> F32 { sky.coverage(distance * @radius) }

fn shadow(at: Vec2, radii: Vec2, darkness: F32) -> Rgba {
  black.with_alpha(smoothstep(1, 0.3, (at / radii).length()) * darkness)
}

// A rosette of curling fronds, each a comb of leaflets that narrows to its tip.
fn Plant.fern(self, at: Vec2, sky: Sky) -> Rgba {
  flat = at * vec2(1, 1.3)
  turns = (flat.y.atan2(flat.x + 0.0001) + flat.length_squared() * shading.sign(@seed - 0.5) * 0.6)
      / 6.2832 * 10
    + @seed
  length = 0.85 + sin(shading.floor(turns) * 1.885 + @seed * 9) * 0.13
  along = flat.length() / length
  across = (fract(turns) - 0.5).abs() * flat.length() * 0.63
  comb = cos((along - across * 0.5) * 60) * 0.42 + 0.58
  width = min(along * 0.3, (1 - along) * 0.42) * comb
  green = srgb(0x2f6a34).mix(srgb(0x8fc254), saturate(along * 0.8 + @seed * 0.3 - across * 2))
  over(shadow(at - vec2(0.05, 0.1), vec2(0.9, 0.75), 0.5), green, @inside(across - width, sky))
}

fn Plant.bilberry(self, at: Vec2, sky: Sky) -> Rgba {
  var color = shadow(at - vec2(0.05, 0.25), vec2(0.95, 0.65), 0.45)
  for turn in [vec2(2.6, 1.3), vec2(-1.1, 2.9), vec2(2.3, -2.2)] {
    cell = at.rotate(turn) + vec2(@seed * 70, 9)
    (offset, roll) = (within_cell(cell), dice_at(cell))
    center = at - offset.rotate(vec2(turn.x, -turn.y)) / turn.length_squared()
    if (center * vec2(1, 1.4)).length() > 0.8 { continue }
    leaf = srgb(0x35683a).mix(srgb(0x86b455), saturate(roll.y * 0.6 + 0.2 - center.y * 0.7))
    color = if roll.z < 0.12 {
      over(color, srgb(0x4a58b0), @inside((offset.length() - 0.26) / 3, sky))
    } else {
      over(
        color,
        leaf,
        @inside(to_oval(offset.rotate(direction(roll.x * 3)), vec2(0.48, 0.3)) / 3, sky),
      )
    }
  }

  color
}

fn Plant.toadstool(self, at: Vec2, sky: Sky) -> Rgba {
  stalk = to_segment(at, vec2(0, 0.55), vec2(0, -0.1)) - 0.16
  cap = max(to_oval(at, vec2(0.7, 0.72)), at.y - 0.12 + at.x * at.x * 0.25)
  spots = smoothstep(0.26, 0.18, within_cell(at.rotate(vec2(2.6, 1.4))).length())
  skin = if @seed < 0.55 { srgb(0xd23420).mix(srgb(0xfff0dc), spots) } else { srgb(0xb8803c) }
  color =
    over(shadow(at - vec2(0.15, 0.65), vec2(0.8, 0.35), 0.5), srgb(0xe8dcc0), @inside(stalk, sky))
  over(color, skin * (0.85 - at.y * 0.6), @inside(cap, sky))
}

fn Plant.stone(self, at: Vec2, sky: Sky) -> Rgba {
  lumps = mottle(at * 1.6 + vec2(@seed * 50, 0))
  outside = vec2(at.x, max(-at.y * 1.25, at.y * 1.9)).length() - 0.55 - lumps * 0.35
  rock = srgb(0x8b8d84).mix(srgb(0x7f9a48), smoothstep(0.5, 0.6, lumps - at.y * 0.25))
  rounded = rock * (0.6 + lumps * 0.4 - at.y * 0.7 - at.x * sky.shadow.x * 0.5)
  over(shadow(at - vec2(0, 0.25), vec2(1, 0.55), 0.8), rounded, @inside(outside, sky))
}

fn Plant.blades(self, at: Vec2, sky: Sky) -> Rgba {
  rise = max(0.7 - at.y, 0.01)
  fan = at.x / (rise * rise * 0.35 + rise * 0.15 + 0.15) * 2.2
  length = 1.5 - fan.abs() * 0.2 - fract(shading.round(fan) * 0.37 + @seed) * 0.5
  outside = max(
    (fan - shading.round(fan)).abs() * rise * 0.25 - (1 - rise / length) * 0.08,
    max(fan.abs() - 2.5, at.y - 0.7),
  )
  green = srgb(0x3f702a).mix(srgb(0xb5cf62), saturate(rise * 0.6 + @seed * 0.2))
  over(shading.transparent, green, @inside(outside, sky))
}

fn Plant.flower(self, at: Vec2, sky: Sky) -> Rgba {
  head = (at - vec2(0, -0.4)) * vec2(1, 1.2)
  petals = head.length() - 0.3 - cos(head.y.atan2(head.x + 0.0001) * 5 + @seed * 30) * 0.09
  stem = to_segment(at, vec2(0, -0.4), vec2(@seed * 0.3 - 0.15, 0.7)) - 0.04
  var color =
    over(shadow(at - vec2(0.2, 0.7), vec2(0.5, 0.25), 0.3), srgb(0x47782c), @inside(stem, sky))
  color = over(color, @petal_color(), @inside(petals, sky))
  over(color, srgb(0xf5b820), @inside(head.length() - 0.1, sky))
}

// Flowers of a color grow in drifts.
fn Plant.petal_color(self) -> Rgb {
  drift = noise(@at / 70) * 0.7 + @seed * 0.3
  if drift < 0.42 { srgb(0xfaf6ee) } else if drift < 0.58 { srgb(0xe670c0) } else { srgb(0x8f8cf5) }
}
