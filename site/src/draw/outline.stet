// Draws the frame round a piece that's being chosen, and shades all that's outside it.
import graphics { RenderPass }
import shading { Vec2, abs, black }
import ../drape { draped, undraped }
import ../frame { Frame }
import ./colors { as_light, brass }
import ./lens { Lens }
import ./rings { Ring }

const line_pixels: F32 = 1.5

// The frame is measured on the flat lace, so its sides follow the folds.
pub fn draw(edit pass: RenderPass, frame: Frame, lens: Lens) {
  (area, gold) = (frame.area(), as_light(brass))
  pass.fill_with_alpha(:premultiplied, pixel => {
    from_middle = undraped(pixel.position_2d(), lens.beat) - area.top_left - area.size / 2
    beyond = from_middle.abs() - area.size / 2
    outside = max(beyond.x, beyond.y)
    shade = black.with_alpha(0.75 * lens.coverage(outside))
    shade.mix(gold.opaque(), lens.line_coverage(abs(outside), line_pixels * lens.pixel))
  })

  // One corner alone would be too small to see.
  if area.size == Vec2.zero() {
    ring = Ring { center: draped(area.top_left, lens.beat), radius: 9 * lens.pixel, color: gold }
    rings.draw(edit pass, [ring], lens)
  }
}
