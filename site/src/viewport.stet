// Which part of the lace is in the window. Places are in pitches, and the window is in CSS pixels.
// The curtain and an opened piece each have a camera, which sets the limits.
import shading { Camera2d, Vec2, vec2 }
import extra/gestures { Motion }

const closest_scale = 40.0

// (`x`, `y`) is the place at the middle of the window, and `scale` is the pixels in a pitch.
pub data Viewport { x: F64, y: F64, scale: F64, width: F64, height: F64 }

// Pans and zooms, so that what was under the gesture stays under it.
pub fn Viewport.follow(edit self, motion: Motion, farthest_scale: F64) {
  (right, down) = (motion.x - @width / 2.0, motion.y - @height / 2.0)
  scale = (@scale * motion.scale).clamp(farthest_scale, max(farthest_scale, closest_scale))
  @x += (right - motion.dx) / @scale - right / scale
  @y += (down - motion.dy) / @scale - down / scale
  @scale = scale
}

// The motion that zooms about the middle of the window.
pub fn Viewport.zoom_by(self, factor: F64) -> Motion {
  Motion { x: @width / 2.0, y: @height / 2.0, scale: factor }
}

pub fn Viewport.can_zoom_in(self) -> Bool { @scale < closest_scale }

pub fn Viewport.half_height(self) -> F64 { @height / @scale / 2.0 }

pub fn Viewport.area(self) -> Camera2d {
  Camera2d {
    top_left: @place_under(0.0, 0.0),
    size: vec2(F32(@width / @scale), F32(@height / @scale)),
  }
}

pub fn Viewport.place_under(self, x: F64, y: F64) -> Vec2 {
  vec2(F32(@x + (x - @width / 2.0) / @scale), F32(@y + (y - @height / 2.0) / @scale))
}
