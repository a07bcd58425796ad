// The motifs of the friezes. A place is measured from the middle of its frieze, and `variety`, from
// 0 to 1, makes one showing of a motif differ from the next.
import math { tau }
import shading { Vec2, abs, cos, floor, sign, sin, sqrt, vec2 }
import ./mark { Mark }
import ./shapes { aimed, around, disk, distance_to_segment, leaf, petal, repeated }

// Each motif's repeat is a multiple of the eyelets', so that every copy is worked alike.
pub fn roses(place: Vec2, variety: F32) -> Mark {
  repeat: F32 = 120
  from_rose = vec2(abs(repeated(place.x, repeat)), place.y)
  from_sprig = vec2(repeat / 2 - from_rose.x, abs(place.y))
  var mark = Mark {}
  add_leaf(edit mark, aimed(from_sprig, vec2(5, 8), 0.9), 38, 17)
  add_leaf(edit mark, aimed(from_sprig, vec2(0, 16), tau / 4), 25, 10)
  add_daisy(edit mark, from_sprig, 15, 6)
  add_rose(edit mark, from_rose, 5 + floor(variety * 4))
  mark
}

pub fn butterflies(place: Vec2, variety: F32) -> Mark {
  from_body = vec2(abs(repeated(place.x, 160)), place.y)
  from_posy = vec2(80 - from_body.x, abs(place.y))
  var mark = Mark {}
  add_leaf(edit mark, aimed(from_posy, vec2(1, 14), 1.05), 31, 13)
  add_daisy(edit mark, from_posy, 18, 8)
  add_wing(edit mark, aimed(from_body, vec2(0, 0), 0.85 + variety * 0.2), 45, 27)
  add_wing(edit mark, aimed(from_body, vec2(0, 1), -0.58), 64, 34 + variety * 5)
  if from_body.x < 15 and place.y < -14 { mark.add_line(abs(disk(from_body - vec2(30, -14), 29))) }
  mark.add_shape(disk(from_body - vec2(15, -39), 2.5), :dense)

  body =
    max(leaf(aimed(from_body, vec2(0, -16), tau / 4), 46, 9), disk(from_body + vec2(0, 15), 4.5))
  mark.add_patch(body + 2, :net)
  mark.add_shape(body, :dense)
  mark
}

fn add_wing(edit mark: Mark, place: Vec2, length: F32, width: F32) {
  depth = petal(place, length, width)
  mark.add_patch(depth + 2.5, :net)
  mark.add_shape(depth, :dense)
  mark.add_patch(depth - 3.5, :veil)
  mark.add_shape(disk(place - vec2(length - width / 2, 0), width / 2 - 5), :open)
}

// The stem winds over one flower and under the next, so every other copy is upside down.
pub fn vine(place: Vec2, variety: F32) -> Mark {
  wave = place.x * tau / 160
  from_middle = vec2(repeated(place.x, 80), place.y * sign(cos(wave)))
  var mark = Mark {}
  add_leaf(edit mark, aimed(from_middle, vec2(3, -29), -0.4), 35, 14)
  add_leaf(edit mark, aimed(from_middle, vec2(-27, -14), -1.75), 31, 15)
  mark.add_shape(1.8 - abs(place.y + 28 * cos(wave)) / sqrt(1 + (1.1 * sin(wave)).powi(2)), :dense)

  from_flower = from_middle - vec2(0, 12)
  petals = 8 + 2 * floor(variety * 3)
  mark.add_line(distance_to_segment(from_middle, vec2(-10, -26), vec2(0, 0)))
  mark.add_shape(leaf(around(from_flower, petals, 0.5), 32, 13), :veil)
  add_daisy(edit mark, from_flower, 23, petals)
  mark.add_shape(disk(from_flower, 8), :open)
  mark
}

pub fn peacocks(place: Vec2, variety: F32) -> Mark {
  from_feet = vec2(repeated(place.x, 160), place.y - 32)
  feather = around(from_feet, 20 + 4 * floor(variety * 2))
  var mark = Mark { ground: :open }
  mark.add_shape(petal(feather, 76, 21), :veil)
  mark.add_shape(petal(feather - vec2(50, 0), 22, 12.5), :dense)
  mark.add_patch(disk(feather - vec2(65.5, 0), 3.2), :net)
  mark.add_shape(disk(from_feet + vec2(0, 8), 36), :net)
  add_bird(edit mark, from_feet)
  mark
}

// The bird faces left.
fn add_bird(edit mark: Mark, place: Vec2) {
  straightened = vec2(place.x - 2.5 * sin(place.y * 0.2 + 5.2), place.y)
  neck = petal(aimed(straightened, vec2(-8, -38), tau / 4), 39, 9)
  head = max(disk(place - vec2(-8, -26), 3.4), leaf(aimed(place, vec2(-8, -26), 2.7), 9, 2))
  crest = petal(aimed(place, vec2(-7.5, -28), -1.15), 10, 4.5)
  body = petal(aimed(place, vec2(28, 9), 3.5), 44, 17)
  mark.add_line(distance_to_segment(place, vec2(-3, 3), vec2(-5, 17)))
  mark.add_line(distance_to_segment(place, vec2(2, 3), vec2(4, 17)))
  mark.add_shape(max(max(min(neck, place.y + 26), body), max(head, crest)), :dense)
  mark.add_patch(leaf(aimed(place, vec2(-6, -3), 0.35), 24, 9), :veil)
}

// A trellis of cloth, as in torchon lace, with a star in each of its diamonds.
pub fn stars(place: Vec2, variety: F32) -> Mark {
  from_star = vec2(repeated(place.x, 96), place.y).abs()
  inside = (48 - from_star.x - from_star.y) / sqrt(2)
  points = 8 + 4 * floor(variety * 2)
  var mark = Mark { ground: :open }
  mark.add_shape(inside + 2, :dense)
  mark.add_shape(inside - 2, :net)
  mark.add_shape(leaf(around(from_star, 4), 40, 15), :veil)

  star = leaf(around(from_star, points, 0.5) - vec2(4, 0), 24, 60 / points)
  mark.add_patch(star + 2, :net)
  mark.add_shape(star, :dense)
  add_daisy(edit mark, from_star - 48, 17, 8)
  mark
}

// Two rows of fans, which overlap like scales.
pub fn fans(place: Vec2, variety: F32) -> Mark {
  ribs = 20 + 4 * floor(variety * 2)
  var mark = Mark {}
  add_fan(edit mark, vec2(repeated(place.x + 48, 96), place.y), ribs)
  add_fan(edit mark, vec2(repeated(place.x, 96), place.y - 48), ribs)
  mark
}

fn add_fan(edit mark: Mark, place: Vec2, ribs: F32) {
  rib = around(place, ribs)
  mark.add_shape(petal(rib, 47, 16), :net)
  mark.add_shape(petal(rib, 42, 130 / ribs), :dense)
  mark.add_shape(disk(place, 24), :veil)
  mark.add_shape(disk(place, 18), :open)
}

fn add_rose(edit mark: Mark, place: Vec2, petals: F32) {
  outer = around(place, petals)
  mark.add_shape(leaf(around(place, petals, 0.5), 42, 15), :dense)
  mark.add_shape(petal(outer, 39, 8 + 100 / petals), :veil)
  inner = petal(around(place, petals, 0.5), 25, 1 + 70 / petals)
  mark.add_patch(inner + 3, :net)
  mark.add_shape(inner, :dense)
  mark.add_shape(disk(place, 11.5), :open)
}

fn add_daisy(edit mark: Mark, place: Vec2, radius: F32, petals: F32) {
  bloom = petal(around(place, petals), radius, radius * 2.8 / petals)
  mark.add_patch(bloom + 2.5, :net)
  mark.add_shape(bloom, :dense)
  mark.add_shape(disk(place, 3.6), :open)
}

// One side of a leaf is lighter than the other, as if it were folded along its vein.
fn add_leaf(edit mark: Mark, place: Vec2, length: F32, width: F32) {
  bent = vec2(place.x, place.y + sin(place.x / length * tau) * length * 0.035)
  depth = leaf(bent, length, width)
  mark.add_shape(depth, if bent.y > 0 { :dense } else { :veil })
  mark.add_patch(min(depth - 2, 0.9 - abs(bent.y)), :net)
}
