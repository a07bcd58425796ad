// The velvet of the pillow. Ahead of the working edge it shows what's to come: the friezes in
// tailor's chalk, the visitor's paint, and a hole for each pin.
import gpu
import shading { Rgb, Vec2, fract, noise, rgb, smoothstep, vec2 }
import ../pattern/friezes
import ../pattern/mark { Ground, Mark }
import ../pattern/sketch { Paint, paint_at }
import ../rules/edge { pair_count }
import ../world { World }
import ./colors { brass, chalk, velvet }
import ./lens { Lens }

// `version` tells which state of the sketch `paint` has.
pub type Backdrop {
  paint: gpu.Buffer<Paint>,
  version: (Size, Size),
  first_row: F32,
  edge_rows: gpu.Buffer<F32>,
}

pub fn Backdrop.new(world: World) -> Backdrop {
  Backdrop {
    paint: gpu.Buffer.of(world.sketch.cells),
    version: (world.sketch.stroke_count, world.sketch.first_row),
    first_row: F32(world.sketch.first_row),
    edge_rows: edge_rows(world),
  }
}

pub fn Backdrop.update(edit self, world: World) {
  if @version == (world.sketch.stroke_count, world.sketch.first_row) {
    @edge_rows = edge_rows(world)
  } else {
    self = Backdrop(world)
  }
}

fn edge_rows(world: World) -> gpu.Buffer<F32> {
  gpu.Buffer.of(world.maker.pillow.edge.rows.map(row => F32(F64(row))))
}

pub fn cloth_at(place: Vec2) -> Rgb {
  velvet * (0.86 + 0.2 * noise(place * 0.03) + 0.09 * noise(place * 2.3))
}

pub fn Backdrop.color_at(self, place: Vec2, has_friezes: Bool, lens: Lens) -> Rgb {
  cloth = cloth_at(place)
  showing = @pattern_strength(place)
  if showing == 0 { return cloth }

  paint = paint_at(@paint.items(), @first_row, place)
  var mark = friezes.mark_at(place, has_friezes)
  paint.add_to(edit mark)
  drawn = if paint.depth() > -1 { painted(cloth, mark, lens) } else { chalked(cloth, mark, lens) }
  cloth.mix(drawn * (1 - 0.6 * pinhole(place, lens)), showing)
}

// The pattern fades out under the lace.
fn Backdrop.pattern_strength(self, place: Vec2) -> F32 {
  if not (-1 < place.x < pair_count - 1) { return 0 }
  edge = @edge_rows.items().get((place.x + 1).to_int_clamped(0, pair_count - 1)) else return 0
  smoothstep(-3, 3, place.y - edge)
}

table chalk_dust(ground: Ground) -> F32 {
  :open  => -0.05
  :net   => 0.02
  :veil  => 0.07
  :dense => 0.16
}

fn chalked(cloth: Rgb, mark: Mark, lens: Lens) -> Rgb {
  cloth.mix(chalk, chalk_dust(mark.ground) + 0.36 * lens.line_coverage(mark.outline, 0.16))
}

table paint_color(ground: Ground) -> Rgb? {
  :open  => rgb(0.02, 0.25, 0.3)
  :net   => none
  :veil  => rgb(0.5, 0.3, 0.42)
  :dense => rgb(0.8, 0.62, 0.36)
}

fn painted(cloth: Rgb, mark: Mark, lens: Lens) -> Rgb {
  (paint_color(mark.ground) else cloth).mix(brass, lens.line_coverage(mark.outline, 0.2))
}

// Pins are at the corners of a grid that's turned through 45 degrees.
fn pinhole(place: Vec2, lens: Lens) -> F32 {
  in_cell = (vec2(place.x + place.y, place.x - place.y) / 2 + 0.5).map(fract) - 0.5
  lens.coverage(0.15 - in_cell.length() * 1.414) * smoothstep(0.4, 0.1, lens.pixel)
}
