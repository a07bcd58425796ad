// Thin rings that point things out.
import gpu
import graphics { RenderPass }
import shading { Quad, Rgb, Vec2, abs }
import ./lens { Lens }

pub data Ring { center: Vec2, radius: F32, color: Rgb }

pub fn draw(edit pass: RenderPass, rings: [Ring], lens: Lens) {
  pass.draw_quads(
    gpu.Buffer.of(rings),
    :alpha,
    ring => Quad.square(ring.center, ring.radius + 2 * lens.pixel),
    (pixel, ring) => {
      distance = abs((pixel.position_2d() - ring.center).length() - ring.radius)
      ring.color.with_alpha(lens.line_coverage(distance, 0.8 * lens.pixel))
    },
  )
}
