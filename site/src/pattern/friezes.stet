// The pattern that the lace follows when it's left to itself: friezes without end, with a row of
// eyelets between each and the next.
import shading { Vec2, abs, floor, modulo, random, vec2 }
import ./mark { Mark }
import ./motifs
import ./shapes { repeated }

// These put the middle of each frieze, and of each border, on a row of eyelets.
const frieze_rows: F32 = 108
const first_middle = vec2(249, 61)

const hem_distance: F32 = 243

// Without friezes there's just plain net between the hems.
pub fn mark_at(place: Vec2, has_friezes: Bool = true) -> Mark {
  var mark = if has_friezes { frieze_at(place) } else { Mark {} }
  mark.add_shape(abs(place.x - first_middle.x) - hem_distance, :dense)
  mark
}

fn frieze_at(place: Vec2) -> Mark {
  from_first = place - first_middle
  number = u16(modulo(floor(from_first.y / frieze_rows + 0.5), 6000).to_int_clamped(0, 5999))
  within = vec2(from_first.x, repeated(from_first.y, frieze_rows))
  var mark = motif_at(within, number)

  from_border = frieze_rows / 2 - abs(within.y)
  mark.add_shape(5.5 - from_border, :dense)
  mark.add_shape(4.4 - from_border, :open)
  mark
}

fn motif_at(place: Vec2, number: u16) -> Mark {
  variety = random(number)
  match number % 6 {
    0 => motifs.roses(place, variety)
    1 => motifs.butterflies(place, variety)
    2 => motifs.stars(place, variety)
    3 => motifs.vine(place, variety)
    4 => motifs.peacocks(place, variety)
    else => motifs.fans(place, variety)
  }
}
