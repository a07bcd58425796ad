// What the visitor has painted ahead of the working edge.
import shading { Vec2, fract, vec2 }
import ../rules/edge { column_count }
import ./mark { Mark }
import ./shapes { distance_to_segment }

// An eyelet needs room, so the open brush is the widest.
pub table Brush | radius: F32 {
  dense         | 3
  veil          | 6
  open          | 10
}

// How deep a place is inside each brush's paint. Keeping depths, and not just which paint is there,
// lets an outline run smoothly between the pins.
pub data Paint { dense: F32, veil: F32, open: F32 }
pub Paint is vector

// Paint is felt this far outside its edge.
const reach: F32 = 13
const bare = Paint { dense: -reach, veil: -reach, open: -reach }

// The pattern underneath gives way to a margin of plain net, so that a sketch stands out.
const margin: F32 = 9

pub fn Paint.add_to(self, edit mark: Mark) {
  mark.add_shape(@depth() + margin, :net)
  mark.add_shape(@open, :open)
  mark.add_shape(@veil, :veil)
  mark.add_shape(@dense, :dense)
}

pub fn Paint.depth(self) -> F32 { max(@dense, max(@veil, @open)) }

// New paint joins its own kind, and covers the others.
fn Paint.under(self, brush: Brush, depth: F32) -> Paint {
  Paint {
    dense: if brush == :dense { max(@dense, depth) } else { min(@dense, -depth) },
    veil: if brush == :veil { max(@veil, depth) } else { min(@veil, -depth) },
    open: if brush == :open { max(@open, depth) } else { min(@open, -depth) },
  }
}

// A phone that shows the whole width of the lace sees some 700 rows ahead.
const most_rows = 1024

// `cells` has the rows from `first_row` to the last that's been painted, since they all have to be
// sent to the GPU. `stroke_count` and `first_row` between them change whenever it does.
pub type Sketch {
  pub readonly cells: List<Paint> = [],
  pub readonly first_row: Size = 0,
  pub readonly stroke_count: Size = 0,
}
  // It holds whole rows, and never more than 1,024 of them.
  claim @cells.size % column_count == 0 and @cells.size <= 1024 * column_count

pub fn Sketch.new() -> Sketch { Sketch {} }

// The lowest that a brush can go, and leave all of its paint.
pub fn Sketch.bottom(self) -> F64 {
  F64(@first_row + most_rows - 1) - F64(Brush.open.radius + reach)
}

pub fn Sketch.stroke(edit self, brush: Brush, from: Vec2, to: Vec2) {
  (low, high) = (from.min(to) - (brush.radius + reach), from.max(to) + (brush.radius + reach + 1))
  end_row = high.y.to_int_clamped(@first_row, @first_row + most_rows)
  @cells.grow_by(max((end_row - @first_row) * column_count - @cells.size, 0), bare)
  for row in low.y.to_int_clamped(@first_row, end_row)..end_row {
    for column in low.x.to_int_clamped(0, column_count)..high.x.to_int_clamped(0, column_count) {
      depth = brush.radius - distance_to_segment(vec2(F32(column), F32(row)), from, to)
      edit cell = @cells[(row - @first_row) * column_count + column]
      cell = cell.under(brush, depth)
    }
  }

  @stroke_count += 1
}

// Forgets the rows above this one.
pub fn Sketch.advance_to(edit self, row: Int) {
  if row <= @first_row { return }
  @cells.remove_range(0, min((row - @first_row) * column_count, @cells.size))
  @first_row = row
}

pub fn Sketch.at(self, place: Vec2) -> Paint { paint_at(@cells, F32(F64(@first_row)), place) }

// This takes a Sketch's parts, so that a shader can call it too.
pub fn paint_at(cells: [Paint], first_row: F32, place: Vec2) -> Paint {
  if place.y < first_row { return bare }
  within = place - vec2(0, first_row)
  (right, down) = (fract(within.x), fract(within.y))
  upper = cell_at(cells, within) * (1 - right) + cell_at(cells, within + vec2(1, 0)) * right
  lower = cell_at(cells, within + vec2(0, 1)) * (1 - right) + cell_at(cells, within + 1) * right
  upper * (1 - down) + lower * down
}

fn cell_at(cells: [Paint], within: Vec2) -> Paint {
  row = within.y.to_int_clamped(0, most_rows)
  cells.get(row * column_count + within.x.to_int_clamped(0, column_count - 1)) else bare
}
