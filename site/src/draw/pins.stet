// Draws the brass pins that hold the newest rows. Each is pulled out once its lace is firm.
import gpu
import graphics { RenderPass }
import shading { Quad, Rgba, Vec2, exp, vec2, white }
import ../curve { growth, in_pitches }
import ../lace { Lace }
import ../pattern/shapes { distance_to_segment }
import ../rules/measure { pitch }
import ./colors { brass }
import ./lens { Lens }

const beats_in_place: F32 = 6
const head_radius: F32 = 0.27

// `lifted` is 0 for a pin that's pushed home, and 1 for one that's out of sight.
data Sprite { point: Vec2, lifted: F32 }

pub fn draw(edit pass: RenderPass, lace: Lace, lens: Lens) {
  pass.draw_quads(
    gpu.Buffer.of(pins_in_place(lace, lens.beat)),
    :alpha,
    sprite => Quad.stroke(sprite.point, sprite.head(), head_radius + lens.pixel),
    (pixel, sprite) => sprite.color_at(pixel.position_2d(), lens),
  )
}

fn pins_in_place(lace: Lace, beat: F32) -> List<Sprite> {
  var sprites = List<Sprite>()
  for panel in reverse lace.panels {
    var is_recent = false
    for turn in panel.turns {
      began = F32(turn.beat)
      pulled = growth(began + beats_in_place, beat)
      if pulled == 1 { continue }
      is_recent = true
      if not turn.holds_thread { continue }
      point = in_pitches(turn.knot.at) - vec2(F32(turn.knot.gape) / pitch, 0)
      sprites.push(Sprite { point, lifted: 1 - growth(began, beat) + pulled })
    }

    if not is_recent { break }
  }

  sprites
}

// Pins lean back, away from the bobbins.
fn Sprite.head(self) -> Vec2 { @point + vec2(-0.12, -0.5) * (1 + 3 * @lifted) }

fn Sprite.color_at(self, place: Vec2, lens: Lens) -> Rgba {
  from_head = place - @head()
  covered = max(
    lens.coverage(head_radius - from_head.length()),
    lens.line_coverage(distance_to_segment(place, @head(), @point), 0.05),
  )
  glint = exp(-(from_head + 0.08).length_squared() * 24)
  color = brass * (0.72 + 0.4 * glint) + white * (0.45 * glint.powi(4))
  color.with_alpha(covered * (1 - @lifted))
}
