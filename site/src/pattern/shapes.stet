// The shapes that motifs are made of. Each gives the depth of a place inside it.
import math { tau }
import shading { Vec2, abs, direction, modulo, saturate, vec2 }

pub fn disk(place: Vec2, radius: F32) -> F32 { radius - place.length() }

// A pointed leaf, which runs along the x axis from the origin. Its sides are arcs of a circle.
pub fn leaf(place: Vec2, length: F32, width: F32) -> F32 {
  radius = (length * length + width * width) / (4 * width)
  disk(vec2(place.x - length / 2, abs(place.y) + radius - width / 2), radius)
}

// A petal, which widens along the x axis from a point at the origin to a round end.
pub fn petal(place: Vec2, length: F32, width: F32) -> F32 {
  radius = width / 2
  to_center = length - radius
  sine = radius / to_center
  side = vec2(max(1 - sine * sine, 0).sqrt(), sine)
  mirrored = vec2(place.x, abs(place.y))
  along = mirrored.dot(side)
  if along < 0 { return disk(place, 0) }
  if along > to_center * side.x { return disk(place - vec2(to_center, 0), radius) }
  mirrored.cross(side)
}

// The place as it's seen by a shape that starts at `origin` and points along `angle`.
pub fn aimed(place: Vec2, origin: Vec2, angle: F32) -> Vec2 {
  (place - origin).rotate(direction(-angle))
}

// Repeats whatever lies along the x axis `count` times round the origin. One copy points up, or
// with a `turn` of 0.5, one gap does.
pub fn around(place: Vec2, count: F32, turn: F32 = 0) -> Vec2 {
  angle = (place.x + 0.0001).atan2(-place.y)
  direction(repeated(angle + turn * tau / count, tau / count)) * place.length()
}

// The distance, to either side, from the nearest multiple of `period`.
pub fn repeated(x: F32, period: F32) -> F32 { modulo(x + period / 2, period) - period / 2 }

// How far along a segment its nearest point to this place is, from 0 to 1.
pub fn nearest_on_segment(place: Vec2, from: Vec2, to: Vec2) -> F32 {
  saturate((place - from).dot(to - from) / max((to - from).length_squared(), 0.000001))
}

pub fn distance_to_segment(place: Vec2, from: Vec2, to: Vec2) -> F32 {
  (place - from.mix(to, nearest_on_segment(place, from, to))).length()
}
