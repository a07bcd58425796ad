// Which part of the lace is in the window. Places are in pitches, and the window is in CSS pixels.
import shading { Camera2d, Vec2, vec2 }
import extra/gestures { Motion }
import ./rules/edge { column_count }

const middle = F64(column_count - 1) / 2.0
const widest_view = F64(column_count + 40)
const closest_scale = 40.0

// The edge's scallops and notches reach about this far above its lowest points.
const edge_depth = 20.0

// (`x`, `y`) is the place at the middle of the window, and `scale` is the pixels in a pitch.
// `subject` is all that there is to look at, unless that's the curtain.
pub type Camera {
  x: F64 = middle,
  y: F64,
  pub readonly scale: F64,
  width: F64,
  height: F64,
  subject: Camera2d? = none,
}

// Starts close enough to make out the net, with the working edge just below the middle.
pub fn Camera.new(width: F64, height: F64, edge_y: F64) -> Camera {
  scale = max(height / 190.0, 3.0)
  var camera = Camera { y: edge_y, scale, width, height }
  camera.go_to_edge(edge_y)
  camera
}

// Starts with the whole subject just fitting the window.
pub fn Camera.fitted(subject: Camera2d, width: F64, height: F64) -> Camera {
  center = (subject.top_left + subject.size / 2).to_f64()
  var camera = Camera { x: center.x, y: center.y, scale: 0.0, width, height, subject }
  camera.scale = camera.farthest_scale()
  camera
}

pub fn Camera.go_to_edge(edit self, edge_y: F64) { @y = edge_y - 0.04 * @height / @scale }

pub fn Camera.sees_edge(self, edge_y: F64) -> Bool { (edge_y - @y).abs() < @half_height() }

pub fn Camera.half_height(self) -> F64 { @height / @scale / 2.0 }

pub fn Camera.resize(edit self, width: F64, height: F64) {
  if @subject is some(subject) and not @can_zoom_out() {
    self = Camera.fitted(subject, width, height)
  } else {
    (@width, @height) = (width, height)
  }
}

// Keeps up with the working edge, unless the visitor has left it to look at older lace.
pub fn Camera.follow_edge(edit self, edge_y: F64, moved: F64) {
  if edge_y < @y + @half_height() + edge_depth { @y += moved }
}

// Pans and zooms, so that what was under the gesture stays under it.
pub fn Camera.follow(edit self, motion: Motion) {
  (right, down) = (motion.x - @width / 2.0, motion.y - @height / 2.0)
  scale = (@scale * motion.scale).clamp(@farthest_scale(), max(@farthest_scale(), closest_scale))
  @x += (right - motion.dx) / @scale - right / scale
  @y += (down - motion.dy) / @scale - down / scale
  @scale = scale
  if @subject is some(subject) { @keep_over(subject, motion) }
}

// The middle of the window can go anywhere on the subject, and no farther. Zooming all the way out
// puts it back, except in a pinch, whose fingers hold the subject.
fn Camera.keep_over(edit self, subject: Camera2d, motion: Motion) {
  (least, most) = (subject.top_left.to_f64(), (subject.top_left + subject.size).to_f64())
  (@x, @y) = (@x.clamp(least.x, most.x), @y.clamp(least.y, most.y))
  if motion.scale < 1.0 and motion.pointer_count == 0 and @scale == @farthest_scale() {
    self = Camera.fitted(subject, @width, @height)
  }
}

pub fn Camera.zoom(edit self, factor: F64) {
  @follow(Motion { x: @width / 2.0, y: @height / 2.0, scale: factor })
}

pub fn Camera.can_zoom_in(self) -> Bool { @scale < closest_scale }

pub fn Camera.can_zoom_out(self) -> Bool {
  match @subject {
    some(subject) => self != Camera.fitted(subject, @width, @height)
    none => @scale > @farthest_scale()
  }
}

fn Camera.farthest_scale(self) -> F64 {
  match @subject {
    some(subject) => min(@width / F64(subject.size.x), @height / F64(subject.size.y))
    none => min(@width / widest_view, 3.0)
  }
}

// Stops the lace from being dragged out of sight. The keyboard taps the middle of the window, so
// that can go as far as a hem, unless most of the lace's width is in view.
pub fn Camera.keep_between(edit self, top: F64, bottom: F64) {
  slack = (widest_view - @width / @scale).clamp(0.0, middle + 1.0)
  @x = @x.clamp(middle - slack, middle + slack)
  @y = min(max(@y, top + 0.35 * @height / @scale), bottom)
}

pub fn Camera.view(self) -> Camera2d {
  Camera2d {
    top_left: @place_under(0.0, 0.0),
    size: vec2(F32(@width / @scale), F32(@height / @scale)),
  }
}

pub fn Camera.place_under(self, x: F64, y: F64) -> Vec2 {
  vec2(F32(@x + (x - @width / 2.0) / @scale), F32(@y + (y - @height / 2.0) / @scale))
}
