// What every shader knows about the frame that it's drawing.
import shading { Camera2d, Vec2, saturate }
import ../curve { growth }
import ../drape { Fold, fold_at }

// `pixel` is the width of one of the picture's pixels, in pitches. The working edge is at `beat`.
// Lace that `is_flat` has been taken off the pillow, so it's finished, and has no folds.
pub data Lens {
  view: Camera2d,
  pixel: F32,
  beat: F32,
  roller_y: F32,
  seconds: F32,
  is_flat: Bool = false,
}

pub fn Lens.fold_at(self, place: Vec2) -> Fold {
  if @is_flat { Fold { shift: Vec2.zero(), light: 1 } } else { fold_at(place, @beat) }
}

pub fn Lens.growth(self, began: F32) -> F32 {
  if @is_flat { 1 } else { growth(began, @beat) }
}

// Nothing is drawn farther than this from the place where it belongs.
pub const margin: F32 = 6

// Whether a piece of lace is near the window, and hasn't been rolled up.
pub fn Lens.shows(self, place: Vec2) -> Bool {
  beyond = (place - @view.top_left - @view.size / 2).abs() - @view.size / 2
  max(beyond.x, beyond.y) < margin and place.y > @roller_y - 2
}

// How much of a pixel is covered by a shape that it's this deep inside.
pub fn Lens.coverage(self, depth: F32) -> F32 { saturate(depth / @pixel + 0.5) }

// The same for a pixel that's this far from the middle of a line, which may be thinner than it is.
pub fn Lens.line_coverage(self, distance: F32, radius: F32) -> F32 {
  @coverage(radius - distance) - @coverage(-radius - distance)
}
