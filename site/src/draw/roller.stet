// Draws the wooden roller that the lace hangs from, and that winds up the oldest of it.
import gpu
import graphics { RenderPass }
import math { pi }
import shading { Quad, Rgba, Vec2, abs, cos, exp, noise, saturate, smoothstep, sqrt, vec2, white }
import ../rules/edge { column_count }
import ./colors { boxwood, walnut, yarn_color }
import ./lens { Lens }

const middle = F32(column_count - 1) / 2
const half_length = middle + 8
const rod_radius: F32 = 3.5
const knob_radius: F32 = 5.5
const thickest_roll: F32 = 4

pub fn draw(edit pass: RenderPass, lens: Lens) {
  pass.draw_quads(
    gpu.Buffer.of([vec2(middle, lens.roller_y - 2)]),
    :alpha,
    center => Quad.stroke(center - vec2(half_length, 0), center + vec2(half_length, 0), 10),
    (pixel, center) => color_at(pixel.position_2d() - center, lens),
  )
}

fn color_at(place: Vec2, lens: Lens) -> Rgba {
  past_end = abs(place.x) - half_length
  knob = sqrt(max(knob_radius * knob_radius - past_end * past_end, 0))
  wound = if abs(place.x) < middle + 1 { lens.roller_y } else { 0 }
  rod = if past_end < 0 { rod_radius + thickest_roll * wound / (wound + 150) } else { 0 }
  radius = max(knob, rod)

  down = (place.y / max(radius, 0.01)).clamp(-1, 1)
  turned = place.y + lens.roller_y
  wood = walnut.mix(boxwood, 0.6 * noise(vec2(place.x * 0.04, turned * 1.5)))
    + white * (0.25 * exp(-14 * (down + 0.4).powi(2)))
  mesh = cos(place.x * pi) * cos(turned * pi) * smoothstep(0.8, 0.3, lens.pixel)
  roll = yarn_color(:linen) * (0.76 + 0.14 * mesh + 0.16 * noise(vec2(place.x, turned) * 0.12))
  light = 0.42 + 0.55 * sqrt(saturate(1 - down * down)) - 0.18 * down
  (wood.mix(roll, smoothstep(0, 40, wound)) * light).with_alpha(
    lens.line_coverage(abs(place.y), radius)
  )
}
