// Pictures of the whole land, which shaders look things up in.
import gpu
import graphics { Frame, RenderPass, Sampler, Texture }
import shading { Camera2d, Quad, Vec2, exp, rgba, smoothstep, transparent }
import ../life/forest { Forest, clearing_radius, shade_radius }
import ../life/land
import ../life/roads { Roads }
import ./tree_shapes { Piece }
import ./trees

// In `roads`, red is traffic and green is wear. In `cover`, red is shadows, green is the canopy and
// blue is clearings.
pub data Maps { roads: Texture, cover: Texture }

pub fn Maps.traffic(self, at: Vec2) -> F32 { @roads.sample(at / land.extent).r }

pub fn Maps.wear(self, at: Vec2) -> F32 { @roads.sample(at / land.extent).g }

// How open the ground is to the sun over a whole day, as `Forest.sunlight` has it.
pub fn Maps.openness(self, at: Vec2) -> F32 {
  cover = @cover.sample(at / land.extent)
  max(exp(cover.g * -1.5) * 0.75, min(cover.b, 1))
}

// How much of the sun is on the ground just now.
pub fn Maps.exposure(self, at: Vec2) -> F32 {
  (1 - @cover.sample(at / land.extent).r * 0.92) * (0.3 + @openness(at) * 0.95)
}

pub fn texture_of_roads(network: Roads) -> Texture {
  pixels = network.patches.map(
    patch => byte_of(patch.traffic / (patch.traffic + 1.5)) | (byte_of(patch.wear) << 8)
  )
  graphics.create_texture(pixels, roads.columns, Sampler {
    repeats: false,
    srgb: false,
    mipmaps: false,
  })
}

fn byte_of(share: F32) -> u32 { u32((share * 255).to_int_clamped(0, 255)) }

// A round patch that fades out between two radii.
data Blot { at: Vec2, inner: F32, outer: F32, canopy: F32 = 0, clearing: F32 = 0 }

pub fn texture_of_cover(edit frame: Frame, woods: Forest, shadows: [Piece]) -> Texture {
  frame.render_to_texture(960, 600, transparent, (edit pass) => {
    pass.camera = Camera2d { top_left: Vec2.zero(), size: land.extent }
    draw_blots(edit pass, woods)
    trees.draw_shadows(edit pass, shadows)
  })
}

fn draw_blots(edit pass: RenderPass, woods: Forest) {
  canopy =
    woods.trees.map(tree => Blot { at: tree.at, inner: 0, outer: shade_radius, canopy: tree.shade })
  clearings = woods.clearings.map(open => Blot {
    at: open.at,
    inner: clearing_radius * 0.7,
    outer: clearing_radius * 1.2,
    clearing: open.openness(),
  })

  pass.draw_quads(
    gpu.Buffer.of(canopy + clearings),
    :add,
    blot => Quad.square(blot.at, blot.outer),
    (pixel, blot) => {
      nearness = smoothstep(blot.outer, blot.inner, land.distance(pixel.position_2d(), blot.at))
      rgba(0, blot.canopy, blot.clearing, nearness)
    },
  )
}
