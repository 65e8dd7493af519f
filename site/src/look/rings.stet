// Rings on the ground, which show where a tool will act and where one just has.
import gpu
import graphics { RenderPass }
import shading { Quad, Rgb, Vec2, smoothstep }
import ./sky { Sky }

pub data Ring { at: Vec2, radius: F32, color: Rgb, strength: F32 = 1 }

// The ring as it is partway through spreading and fading away.
pub fn Ring.spread(self, progress: F32) -> Ring {
  Ring { ..self, radius: @radius + progress * 60, strength: smoothstep(1, 0, progress) }
}

pub fn draw(edit pass: RenderPass, rings: [Ring], sky: Sky) {
  pass.draw_quads(
    gpu.Buffer.of(rings),
    :alpha,
    ring => Quad.square(ring.at, ring.radius + sky.pixel * 4 + 2),
    (pixel, ring) => {
      outside = (pixel.position_2d() - ring.at).length() - ring.radius
      line = sky.coverage(outside.abs() - max(sky.pixel, 0.8))
      wash = smoothstep(-25, 0, outside) * sky.coverage(outside) * 0.12
      (ring.color * 1.6).with_alpha(max(line, wash) * ring.strength)
    },
  )
}
