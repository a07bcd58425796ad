// The motifs of the friezes. A place is measured from the middle of its frieze, and `variety`, from
// 0 to 1, makes one showing of a motif differ from the next.
import math { tau }
import shading { Vec2, abs, cos, floor, sin, sqrt, vec2 }
import ./mark { Ground, Mark }
import ./shapes { aimed, around, disk, leaf, petal, repeated }

// Each motif's repeat is a multiple of the eyelets', so that every copy is worked alike.
pub fn roses(place: Vec2, variety: F32) -> Mark {
  repeat: F32 = 120
  from_rose = vec2(abs(repeated(place.x, repeat)), place.y)
  from_sprig = vec2(repeat / 2 - from_rose.x, abs(place.y))
  var mark = Mark {}
  add_leaf(edit mark, aimed(from_sprig, vec2(5, 8), 0.9), 38, 17)
  add_leaf(edit mark, aimed(from_sprig, vec2(0, 16), tau / 4), 25, 10)
  add_daisy(edit mark, from_sprig, 15, 6)
  add_rose(edit mark, from_rose, 5 + floor(variety * 4))
  mark
}

fn add_rose(edit mark: Mark, place: Vec2, petals: F32) {
  outer = around(place, petals)
  mark.add_shape(leaf(around(place, petals, 0.5), 42, 15), :dense)
  mark.add_shape(petal(outer, 39, 8 + 100 / petals), :veil)
  inner = petal(around(place, petals, 0.5), 25, 1 + 70 / petals)
  mark.add_patch(inner + 3, :net)
  mark.add_shape(inner, :dense)
  mark.add_shape(disk(place, 11.5), :open)
}

fn add_daisy(edit mark: Mark, place: Vec2, radius: F32, petals: F32) {
  bloom = petal(around(place, petals), radius, radius * 2.8 / petals)
  mark.add_patch(bloom + 2.5, :net)
  mark.add_shape(bloom, :dense)
  mark.add_shape(disk(place, 3.6), :open)
}

// One side of a leaf is lighter than the other, as if it were folded along its vein.
fn add_leaf(edit mark: Mark, place: Vec2, length: F32, width: F32) {
  bent = vec2(place.x, place.y + sin(place.x / length * tau) * length * 0.035)
  depth = leaf(bent, length, width)
  mark.add_shape(depth, if bent.y > 0 { :dense } else { :veil })
  mark.add_patch(min(depth - 2, 0.9 - abs(bent.y)), :net)
}
