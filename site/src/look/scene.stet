// Draws the world, from the ground up.
import browser
import gpu
import graphics { Frame, RenderPass, Texture }
import shading { Camera2d, Rgb, Vec2, black, exp, transparent, vec2 }
import ../life/colony { MoundId }
import ../life/world { World }
import ./air { Flier }
import ./ants
import ./ground
import ./maps { Maps }
import ./mounds
import ./plants { Plant }
import ./rings { Ring }
import ./sky { Sky }
import ./trees

// The roads change slowly and are costly to send to the GPU, so they're sent only this often.
const seconds_between_uploads: F32 = 0.25

// What the viewer sees of the world, and when. `time` is in the viewer's seconds, so the wind
// doesn't race when the ants are sped up.
pub data Shot {
  camera: Camera2d,
  time: F32,
  step_progress: F32,
  rings: List<Ring>,
  chosen: MoundId?,
}

// What's kept on the GPU from frame to frame. It can all be made again from the world.
pub type Scene {
  roads: Texture,
  undergrowth: gpu.Buffer<Plant>,
  swarm: gpu.Buffer<Flier>,
  uploaded_at: F32 = 0,
}

pub fn Scene.new(world: World) -> Scene {
  Scene {
    roads: maps.texture_of_roads(world.habitat.roads),
    undergrowth: gpu.Buffer.of(plants.sow()),
    swarm: gpu.Buffer.of(air.fliers()),
  }
}

pub fn Scene.draw(edit self, canvas: HTMLCanvasElement, world: World, shot: Shot) {
  if (shot.time - @uploaded_at).abs() > seconds_between_uploads {
    (@roads, @uploaded_at) = (maps.texture_of_roads(world.habitat.roads), shot.time)
  }

  var frame = Frame.new(canvas)
  sky = Sky.new(shot.time, shot.camera.size.y / F32(frame.height))
  domes = mounds.domes_of(world.habitat)
  woods = trees.woods_of(world.habitat.forest, sky, world.forest_age(shot.step_progress))
  figures = ants.figures_of(world, shot.step_progress, shot.chosen)
  land_maps = Maps {
    roads: @roads,
    cover: maps.texture_of_cover(edit frame, world.habitat.forest, woods.shadows),
  }

  picture = frame.render_to_texture(frame.width, frame.height, transparent, (edit pass) => {
    pass.camera = shot.camera
    draw_floor(edit pass, land_maps, sky)
    plants.draw(edit pass, @undergrowth, land_maps, sky)
    rings.draw(edit pass, shot.rings, sky)
    mounds.draw(edit pass, domes, sky)
    ants.draw(edit pass, figures.walking, sky)
    trees.draw(edit pass, woods.trunks, sky)
    ants.draw(edit pass, figures.climbing, sky)
    trees.draw(edit pass, woods.crowns, sky)
    air.draw(edit pass, @swarm, world.habitat.forest.clearings, land_maps, sky)
  })

  frame.render_to_screen(black, (edit pass) => {
    pass.fill(pixel => develop(pixel.sample(picture, pixel.uv).rgb(), pixel.uv))
  })
}

fn draw_floor(edit pass: RenderPass, land_maps: Maps, sky: Sky) {
  pass.fill(pixel => {
    at = pixel.position_2d()
    ground.color_at(at, land_maps, sky) * sky.light(ground.exposure_at(at, land_maps, sky))
  })
}

// Darkens the corners, and lets bright colors roll off gently instead of clipping.
fn develop(light: Rgb, uv: Vec2) -> Rgb {
  vignette = 1.1 - (uv - vec2(0.5, 0.5)).length_squared() * 0.9
  (light * vignette).map(amount => (1 - exp(max(amount, 0) * -1.7)).pow(1.15))
}
