// The pattern that the lace follows when it's left to itself: friezes without end, with a row of
// eyelets between each and the next.
import shading { Vec2, abs, floor, random, vec2 }
import ./mark { Mark }
import ./motifs
import ./shapes { repeated }

// These put the middle of each frieze, and of each border, on a row of eyelets.
pub const frieze_rows: F32 = 108
pub const first_middle = vec2(249, 61)

const hem_distance: F32 = 243

pub fn mark_at(place: Vec2) -> Mark {
  from_first = place - first_middle
  number = floor(from_first.y / frieze_rows + 0.5).to_int_clamped(0, 1_000_000)
  within = vec2(from_first.x, repeated(from_first.y, frieze_rows))
  var mark = motifs.roses(within, random(number))

  from_border = frieze_rows / 2 - abs(within.y)
  mark.add_shape(5.5 - from_border, :dense)
  mark.add_shape(4.4 - from_border, :open)
  mark.add_shape(abs(within.x) - hem_distance, :dense)
  mark
}
