// Ants, with a red waist between a dark head and a dark gaster. One who is carrying honeydew is
// swollen with it, and glows like amber.
import gpu
import graphics { RenderPass }
import shading { Quad, Rgba, Vec2, sin, smoothstep, srgb, vec2 }
import ../life/colony { Load, MoundId }
import ../life/worker { Worker }
import ../life/world { World, step_seconds }
import ./shapes { over, to_oval, to_segment }
import ./sky { Sky }

const dark_shell = srgb(0x1c1210)
const red_shell = srgb(0xa8381a)
const amber = srgb(0xffa012)
const marking = srgb(0x48b8ff)
const dry_needle = srgb(0xf0d9a0)
const green_needle = srgb(0xbdf0c8)

// `stride` is the angle that her legs have reached in their cycle.
pub data Figure {
  at: Vec2,
  heading: Vec2,
  size: F32,
  stride: F32,
  load: Load,
  is_settler: Bool,
  is_marked: Bool,
}

// The ants who are out of doors, either on the ground or up the trees.
pub data Figures { walking: List<Figure> = [], climbing: List<Figure> = [] }

// Each ant is drawn `progress` of the way through her last step. The chosen mound's are marked.
pub fn figures_of(world: World, progress: F32, chosen: MoundId? = none) -> Figures {
  var figures = Figures {}
  seconds = (F32(world.steps % 1000) + progress) * step_seconds
  for ant, worker in world.workers {
    if worker.task is :indoors(_) { continue }
    entry = world.habitat.colony.ants[ant]
    figure = Figure {
      at: worker.seen_at() - worker.last_step * (1 - progress) + lane_of(worker),
      heading: worker.heading,
      size: (0.85 + worker.quirk * 0.3)
        * doorway_scale(worker.at, world.habitat.sites[entry.home].at),
      stride: seconds * 26 + worker.quirk * 60,
      load: entry.load,
      is_settler: worker.task == :settling,
      is_marked: entry.home == chosen,
    }

    if worker.height > 0 { figures.climbing.push(figure) } else { figures.walking.push(figure) }
  }

  figures
}

// On the ground ants keep to the right, so that both streams of a road can be seen.
fn lane_of(worker: Worker) -> Vec2 {
  worker.heading.perpendicular()
    * (shading.fract(worker.quirk * 53) * 5 * smoothstep(8, 0, worker.height))
}

// An ant shrinks as she nears the middle of her mound, as if going down a hole.
fn doorway_scale(at: Vec2, home: Vec2) -> F32 { smoothstep(2, 18, (at - home).length()) }

pub fn draw(edit pass: RenderPass, figures: [Figure], sky: Sky) {
  // From far away ants are drawn larger than life, or they'd vanish.
  boost = shading.clamp(sky.pixel * 0.85, 1, 1.5)
  pass.draw_quads(
    gpu.Buffer.of(figures),
    :premultiplied,
    figure => figure.quad(boost),
    (pixel, figure) => figure.color_at((pixel.uv * 2 - vec2(1, 1)) * reach, sky),
  )
}

// Her shape is drawn in a square that goes this far each way from her waist, with x forward.
const reach: F32 = 9

fn Figure.quad(self, boost: F32) -> Quad {
  forward = @heading * (reach * @size * boost)
  Quad { center: @at, across: forward, down: forward.perpendicular() }
}

fn Figure.color_at(self, at: Vec2, sky: Sky) -> Rgba {
  light = sky.light(0.7)
  is_full = @load == :food
  gaster_size = if is_full { vec2(2.5, 1.9) } else { vec2(1.9, 1.4) }
  gaster = to_oval(at + vec2(1 + gaster_size.x, 0), gaster_size)

  // A highlight that filled a whole pixel would turn her gray, so it shows only from close up.
  gloss = smoothstep(1.1, 0, (at + vec2(2.6, 0.4)).length()) * smoothstep(1.2, 0.4, sky.pixel)
  gaster_color = if is_full {
    amber * (1.3 + gloss * 2.5)
  } else {
    (dark_shell + shading.gray(gloss * 0.1)) * light
  }

  var color = shading.black.with_alpha(smoothstep(2, -1, to_oval(at, vec2(4.5, 1.4))) * 0.25)
  if @is_marked {
    color = over(color, marking * 1.5, smoothstep(1.5, -1, to_oval(at, vec2(6.5, 4))) * 0.85)
  }

  color =
    over(color, dark_shell * light, sky.coverage(@to_legs(at)) * smoothstep(2.2, 0.3, sky.pixel))
  color = over(color, red_shell * light, sky.coverage(to_oval(at - vec2(0.3, 0), vec2(1.7, 0.85))))
  color = over(
    color,
    dark_shell.mix(red_shell, 0.2) * light,
    sky.coverage(to_oval(at - vec2(2.8, 0), vec2(1.2, 1.05))),
  )
  color = over(color, gaster_color, sky.coverage(gaster))
  if is_full {
    color += (
      amber * (smoothstep(5.5, 0, (at + vec2(3.5, 0)).length()).powi(2) * sky.night)
    ).with_alpha(0)
  }

  if @load != :needle { return color }

  needle = if @is_settler { green_needle * (1.6 - sky.night) } else { dry_needle * light }
  over(color, needle, sky.coverage(to_segment(at, vec2(1.5, -6), vec2(6.5, 5.5)) - 0.45))
}

// The distance to her legs and feelers. She walks on three legs at a time.
fn Figure.to_legs(self, at: Vec2) -> F32 {
  swing = sin(@stride) * shading.sign(at.y) * 0.9
  side = vec2(at.x, at.y.abs())
  front = to_limb(side, vec2(1, 0.4), vec2(2.1 + swing * 0.5, 1.9), vec2(3.4 + swing, 2.7))
  middle = to_limb(side, vec2(0.3, 0.4), vec2(0.3 - swing * 0.5, 2.1), vec2(-0.5 - swing, 3.6))
  hind = to_limb(side, vec2(-0.4, 0.4), vec2(-1.8 + swing * 0.5, 2.2), vec2(-4 + swing, 3.3))
  feeler = to_limb(side, vec2(3.5, 0.4), vec2(4.2, 1.4), vec2(5.8, 1.3 + swing * 0.5))
  min(min(front, middle), min(hind, feeler)) - 0.16
}

fn to_limb(at: Vec2, hip: Vec2, knee: Vec2, foot: Vec2) -> F32 {
  min(to_segment(at, hip, knee), to_segment(at, knee, foot))
}
