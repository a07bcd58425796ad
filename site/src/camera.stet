// Which part of the lace is in the window. Places are in pitches, and the window is in CSS pixels.
import shading { Camera2d, Vec2, vec2 }
import ./rules/edge { column_count }

const middle = F64(column_count - 1) / 2.0

// (`x`, `y`) is the place at the middle of the window, and `scale` is the pixels in a pitch.
pub type Camera { x: F64 = middle, y: F64, pub readonly scale: F64, width: F64, height: F64 }

// Starts close enough to make out the net, with the working edge just below the middle.
pub fn Camera.new(width: F64, height: F64, edge_y: F64) -> Camera {
  scale = max(height / 190.0, 3.0)
  Camera { y: edge_y - 0.04 * height / scale, scale, width, height }
}

pub fn Camera.resize(edit self, width: F64, height: F64) { (@width, @height) = (width, height) }

pub fn Camera.follow_edge(edit self, moved: F64) { @y += moved }

pub fn Camera.view(self) -> Camera2d {
  Camera2d {
    top_left: @place_under(0.0, 0.0),
    size: vec2(F32(@width / @scale), F32(@height / @scale)),
  }
}

pub fn Camera.place_under(self, x: F64, y: F64) -> Vec2 {
  vec2(F32(@x + (x - @width / 2.0) / @scale), F32(@y + (y - @height / 2.0) / @scale))
}
