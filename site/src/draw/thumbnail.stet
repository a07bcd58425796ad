// Draws a piece's small picture. That's stored with the piece, so it's drawn with a pen, which
// can't be lost halfway as a GPU can.
import browser
import shading { Rgb }
import ../curve { Curve }
import ../piece { Piece }
import ../rules/bobbin { Yarn }
import ./colors { as_light, velvet, yarn_color }

const most_width: F32 = 480
const most_height: F32 = 320

// Returns a PNG.
pub fn of(piece: Piece) -> List<u8> {
  area = piece.frame.mount()
  scale = min(most_width / area.size.x, most_height / area.size.y)
  size = (area.size * scale).to_f64()
  canvas = OffscreenCanvas(size.x.round(), size.y.round())
  pen = canvas.get_context("2d", will_read_frequently: true) else panic("a new canvas has a pen")
  pen.fill_style = css_color(velvet)
  pen.fill_rect(0, 0, canvas.width, canvas.height)

  steps = (scale / 2).to_int_clamped(2, 9)
  var yarn: Yarn? = none
  for turn in piece.turns {
    for laid in turn.strands {
      strand = laid else continue
      curve = Curve.of(turn, strand)
      if strand.span.yarn != yarn {
        yarn = strand.span.yarn
        pen.stroke_style = css_color(yarn_color(strand.span.yarn))
      }

      pen.line_width = F64(2 * curve.girth * scale)
      pen.begin_path()
      for k in 0..=steps {
        point = ((curve.at(F32(k) / F32(steps)).xy() - area.top_left) * scale).to_f64()
        pen.line_to(point.x, point.y)
      }

      pen.stroke()
    }
  }

  (await (await canvas.convert_to_blob()).array_buffer()).list()
}

fn css_color(color: Rgb) -> Text {
  light = as_light(color)
  "color(srgb-linear {light.r} {light.g} {light.b})"
}
