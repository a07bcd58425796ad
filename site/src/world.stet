// Everything that moves, and what a visitor can do to it. None of it needs a GPU.
import extra/gestures { Motion }
import ./camera { Camera }
import ./lacemaker { Lacemaker }
import ./pattern/friezes
import ./rules/measure { pitch }

const beats_per_second = 2.5
const full_speed_scale = 7.0
const farthest_ahead = 100.0

// A visitor arrives to find this much already made.
const head_start = 128

// Positions are in the window's pixels.
pub type Input = move(Motion) | zoom(F64)

pub type World {
  pub readonly maker: Lacemaker,
  pub readonly camera: Camera,
  pub readonly seconds: F64 = 0.0,
}

// The window's size is in CSS pixels.
pub fn World.new(width: F64, height: F64) -> World {
  var maker = Lacemaker()
  for _ in 0..head_start { maker.advance(1.0, friezes.mark_at) }
  World { camera: Camera(width, height, maker.beat), maker }
}

pub fn World.resize(edit self, width: F64, height: F64) { @camera.resize(width, height) }

pub fn World.handle(edit self, input: Input) {
  match input {
    :move(motion) => @camera.follow(motion)
    :zoom(factor) => @camera.zoom(factor)
  }
}

pub fn World.step(edit self, seconds: F64) {
  // The work slows down for someone who leans in, or it would rush past too fast to follow.
  beats = seconds * beats_per_second * min(full_speed_scale / @camera.scale, 1.0).pow(0.75)
  @seconds += seconds
  @maker.advance(beats, friezes.mark_at)
  @camera.follow_edge(@maker.beat, beats)
  @camera.keep_between(F64(@maker.lace.top) / pitch, @maker.beat + farthest_ahead)
}
