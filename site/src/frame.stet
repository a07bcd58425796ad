// The rectangle of finished lace that a visitor picks out to keep.
import shading { Camera2d, Vec2, vec2 }
import ./lacemaker { Lacemaker }
import ./rules/measure { Spot, millimeter, pitch }

// These are in pitches, which are 2 mm.
const full_width = 500
const tallest = 200
const least_side = 10
const border: F32 = 6

// Its sides are on columns and rows of pins, as the lace lies flat.
pub data Frame { left: Size, top: Size, right: Size, bottom: Size }
  where left <= right <= full_width and top <= bottom <= top + tallest

pub data Corner { column: Int, row: Int }

pub fn Corner.nearest(place: Vec2) -> Corner {
  Corner { column: place.x.round().to_int_clamped(), row: place.y.round().to_int_clamped() }
}

// The frame that reaches from `anchor` as far toward `far` as it may.
pub fn Frame.between(anchor: Corner, far: Corner, maker: Lacemaker) -> Frame {
  claim result.is_on_finished_lace(maker)

  // Corners that break no rule are taken as they are.
  spec left = min(anchor.column, far.column)
  spec right = max(anchor.column, far.column)
  spec top = min(anchor.row, far.row)
  spec bottom = max(anchor.row, far.row)
  claim if 0 <= left and right <= 500 { (result.left, result.right) == (left, right) }
  claim if maker.lace.top <= top * pitch
      and bottom - top <= 200
      and every row in maker.pillow.edge.rows { bottom <= row } {
    (result.top, result.bottom) == (top, bottom)
  }

  (highest, lowest) = (maker.lace.top.ceil_div(pitch), maker.first_open_row())
  (x, far_x) = (anchor.column.clamp(0, full_width), far.column.clamp(0, full_width))
  y = anchor.row.clamp(highest, lowest)
  far_y = far.row.clamp(max(highest, y - tallest), min(lowest, y + tallest))
  Frame { left: min(x, far_x), top: min(y, far_y), right: max(x, far_x), bottom: max(y, far_y) }
}

// Whether it's below the roller, and above every row that some pair has yet to work.
pub spec fn Frame.is_on_finished_lace(self, maker: Lacemaker) -> Bool {
  maker.lace.top <= @top * pitch and every row in maker.pillow.edge.rows { @bottom <= row }
}

pub fn Frame.can_be_kept(self) -> Bool {
  claim result == (@millimeters().0 >= 20 and @millimeters().1 >= 20)

  @right - @left >= least_side and @bottom - @top >= least_side
}

pub fn Frame.holds(self, spot: Spot) -> Bool {
  // The left and top sides are in, and the others are out. A side at 0 or 1,000 mm takes all that's
  // beyond it too.
  spec column = spot.x.floor_div(pitch)
  claim result
    == (@left < @right
      and (@left <= column or @left == 0)
      and (column < @right or @right == 500)
      and @top <= spot.y.floor_div(pitch) < @bottom)

  // A pin that's been pushed past a hem counts as standing on it.
  x = spot.x.clamp(0, full_width * pitch - 1)
  @left * pitch <= x < @right * pitch and @top * pitch <= spot.y < @bottom * pitch
}

pub proof fn frames_that_meet_share_no_pin(first: Frame, second: Frame, spot: Spot) {
  claim if first.right == second.left or first.bottom == second.top {
    not (first.holds(spot) and second.holds(spot))
  }
}

// However far a hem has been pushed out, and wherever the curtain is divided.
pub proof fn frames_that_span_the_curtain_leave_no_pin_out(frame: Frame, divide: Size, spot: Spot) {
  claim if (frame.left, frame.right) == (0, 500) {
    frame.holds(spot) == (frame.top * pitch <= spot.y < frame.bottom * pitch)
  }

  claim if frame.left <= divide <= frame.right and frame.holds(spot) {
    Frame { ..frame, right: divide }.holds(spot) or Frame { ..frame, left: divide }.holds(spot)
  }
}

pub fn Frame.area(self) -> Camera2d {
  Camera2d {
    top_left: vec2(F32(@left), F32(@top)),
    size: vec2(F32(@right - @left), F32(@bottom - @top)),
  }
}

// The velvet that a piece is shown on, which is 12 mm wider all round.
pub fn Frame.mount(self) -> Camera2d {
  Camera2d { top_left: @area().top_left - border, size: @area().size + 2 * border }
}

// Its width and height.
pub fn Frame.millimeters(self) -> (Int, Int) {
  claim 0 <= result.0 <= 1000 and 0 <= result.1 <= 400

  ((@right - @left) * (pitch / millimeter), (@bottom - @top) * (pitch / millimeter))
}

pub fn Frame.size_text(self) -> Text {
  (width, height) = @millimeters()
  "{width.with_commas()} by {height} mm"
}

// The frame that's up, if there is one. `first_tap` is a corner that's waiting for its opposite.
pub type Framing { pub readonly frame: Frame? = none, pub readonly first_tap: Corner? = none }

pub fn Framing.new() -> Framing { Framing {} }

pub spec fn Framing.is_on_finished_lace(self, maker: Lacemaker) -> Bool {
  if @frame is some(frame) { frame.is_on_finished_lace(maker) }
}

pub fn Framing.drag(edit self, anchor: Corner, far: Corner, maker: Lacemaker) {
  @frame = Frame.between(anchor, far, maker)
  @first_tap = none
}

pub fn Framing.tap(edit self, corner: Corner, maker: Lacemaker) {
  @frame = Frame.between(@first_tap else corner, corner, maker)
  @first_tap = if @first_tap is none { corner } else { none }
}
