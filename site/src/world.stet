// Everything that moves, and what a visitor can do to it. None of it needs a GPU.
import shading { Vec2 }
import extra/gestures { Motion }
import ./camera { Camera }
import ./fringe { Fringe }
import ./lacemaker { Lacemaker }
import ./pattern/friezes
import ./rules/measure { pitch }

const beats_per_second = 2.5
const full_speed_scale = 7.0
const farthest_ahead = 100.0

// A visitor arrives to find this much already made.
const head_start = 128

// A point in the window, in CSS pixels.
pub data Point { x: F64, y: F64 }

pub type Input = hover(Point?) | move(Motion) | zoom(F64)

pub type World {
  pub readonly maker: Lacemaker,
  pub readonly fringe: Fringe,
  pub readonly camera: Camera,
  pub readonly seconds: F64 = 0.0,
  pointer: Point? = none,
}

// The window's size is in CSS pixels.
pub fn World.new(width: F64, height: F64) -> World {
  var maker = Lacemaker()
  for _ in 0..head_start { maker.advance(1.0, friezes.mark_at) }
  World { camera: Camera(width, height, maker.beat), fringe: Fringe(maker), maker }
}

pub fn World.resize(edit self, width: F64, height: F64) { @camera.resize(width, height) }

pub fn World.handle(edit self, input: Input) {
  match input {
    :hover(point) => @pointer = point
    :move(motion) => @camera.follow(motion)
    :zoom(factor) => @camera.zoom(factor)
  }
}

pub fn World.step(edit self, seconds: F64) {
  // The work slows down for someone who leans in, or it would rush past too fast to follow.
  beats = seconds * beats_per_second * min(full_speed_scale / @camera.scale, 1.0).pow(0.75)
  @seconds += seconds
  @maker.advance(beats, friezes.mark_at)
  @fringe.step(@maker, F32(seconds), @hand())
  @camera.follow_edge(@maker.beat, beats)
  @camera.keep_between(F64(@maker.lace.top) / pitch, @maker.beat + farthest_ahead)
}

// The place on the pillow that's under the pointer.
pub fn World.hand(self) -> Vec2? { @pointer.map(point => @camera.place_under(point.x, point.y)) }
