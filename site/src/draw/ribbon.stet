// A strand is drawn as a ribbon of triangles, which is shaded to look like thread.
import shading { Rgb, Rgba, Vec4, abs, mix, random, saturate, sin, smoothstep, sqrt, vec4 }
import ../curve { Curve }
import ../lace { Turn }
import ../rules/pillow { Strand }
import ./colors { yarn_color }
import ./lens { Lens }

pub data Ribbon { curve: Curve, color: Rgb, least_girth: F32 = 0, began: F32 }

pub fn Ribbon.of(turn: Turn, strand: Strand) -> Ribbon {
  Ribbon {
    curve: Curve.of(turn, strand),
    color: yarn_color(strand.span.yarn) * (0.93 + 0.07 * random(strand.span.thread)),
    began: F32(turn.beat),
  }
}

// A point on a ribbon, which is `aside` from its middle and `down` from its start.
pub data Fiber { color: Rgb, down: F32, aside: F32, girth: F32, height: F32 }

type Segments = Int where 3 <= it <= 24

// Many ribbons as one strip of triangles, which GPUs draw far faster than as many small instances.
// A ribbon's first and last corners are doubled, so the triangles between ribbons have no area.
pub data Strip { segments: Segments }

pub fn Strip.for_lens(lens: Lens) -> Strip {
  Strip { segments: 3 * (0.14 / lens.pixel).to_int_clamped(1, 8) }
}

pub fn Strip.for_print() -> Strip { Strip { segments: 12 } }

pub fn Strip.vertices_each(self) -> u32 { u32(2 * @segments + 4) }

pub fn Strip.vertex(self, ribbons: [Ribbon], vertex: Size, lens: Lens) -> (Vec4, Fiber)? {
  number = u32.wrap(vertex)
  ribbon = try ribbons.get(number / @vertices_each())
  if not lens.shows(ribbon.curve.to) { return none }
  corner = (number % @vertices_each()).clamp(1, @vertices_each() - 2) - 1
  ribbon.corner(corner, @segments, lens)
}

// Corners go down a ribbon two by two, one on each side.
fn Ribbon.corner(self, corner: u32, segments: Segments, lens: Lens) -> (Vec4, Fiber) {
  // Each end overshoots a little, so that there's no chink where two ribbons meet at an angle.
  along = F32(corner / 2) / F32(segments) * 1.01 - 0.005
  point = @curve.at(along)
  heading = (@curve.at(along + 0.02) - point).xy().normalize_or_zero()
  girth = max(@curve.girth_at(along), @least_girth)
  aside = (girth + lens.pixel * 0.5) * (F32(corner % 2) * 2 - 1)
  grown = @curve.from.mix(point.xy(), lens.growth(@began))
  fold = lens.fold_at(grown)
  clip = lens.view.project(grown + fold.shift + heading.perpendicular() * aside)
  (
    vec4(clip.x, clip.y, 0.5 - 0.25 * point.z, 1),
    Fiber {
      color: @color * fold.light,
      down: point.y - @curve.from.y,
      aside,
      girth,
      height: point.z,
    },
  )
}

pub fn Fiber.shade(self, lens: Lens) -> Rgba {
  across = @aside / @girth
  roundness = 0.5 + 0.55 * sqrt(saturate(1 - across * across))
  plies = 1 + 0.05 * sin(@down * 26 + across * 4) * smoothstep(1.5, 4, @girth / lens.pixel)
  detail = smoothstep(0.4, 1.6, @girth / lens.pixel)
  light = mix(0.97, roundness * plies * (0.9 + 0.13 * @height), detail)

  // A tightly twisted thread shades itself.
  tightness = mix(0.82, 1, smoothstep(0.07, 0.2, @girth))
  (@color * (light * tightness)).with_alpha(lens.line_coverage(abs(@aside), @girth))
}
